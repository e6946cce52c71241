// Looking after the book: its name, its copies, and starting another.
import browser
import icons { Icon }
import json
import messages
import router
import uploads
import widgets/toasts
import ../book/mending { Mended }
import ../book/names
import ../desk
import ../forms/form_dialog { FormDialog }
import ../forms/new_book_form { NewBookForm }
import ../layout { Layout }
import ../parts/rescue { RescueButton }

table Say                                     | text: Literal? {
  title                                       | `The book`
  subtitle                                    | `It’s kept in this browser, on this device, and is sent nowhere.`
  village                                     | `Village’s name`
  copies                                      | `Copies`
  copies_hint                                 | `Clearing this browser’s data erases the book. Download a copy after each workday, and use one to hand the book to the next secretary.`
  download                                    | `Download a copy`
  open                                        | `Open a copy`
  unreadable                                  | `That file isn’t a copy of a workday book, or it’s damaged. Nothing has changed.`
  open_question(village: Text)                | `Open the book of {village}?`
  open_detail(households: Int, workdays: Int) | `It has {households, plural, one {# household} other {# households}} and {workdays, plural, one {# workday} other {# workdays}}, and takes the place of the book that’s open now.`
  open_accept                                 | `Open the book`
  set_aside                                   | `This browser has set aside an earlier book that it couldn’t read. If that’s put right, it can be opened as a copy.`
  another                                     | `Another book`
  another_hint                                | `This browser holds one book at a time.`
  start                                       | `Start a new book`
}

Say is translated

fn download() {
  Files.download(File([json.encode(desk.book)], "faenas-{desk.today}.json"))
}

pub view KeepingScreen() at "/book" in Layout {
  var is_starting = false

  <title>{say(:title)}</title>
  <header><hgroup><h1>{say(:title)}</h1><p>{say(:subtitle)}</p></hgroup></header>
  <label class="village">
    {say(:village)}
    <input
      value={desk.book.village}
      on.change={if not value.is_blank() { desk.rename(names.tidy(value)) }}
    />
  </label>
  <section>
    <h2>{say(:copies)}</h2>
    <p>{say(:copies_hint)}</p>
    <div class="row">
      <button class="primary" on.click={download()}>
        <Icon name={icons.download}/>{say(:download)}
      </button>
      <OpenCopy/>
    </div>
    // While the example is shown, a banner offers this on every screen.
    if desk.has_unread_book and not desk.is_example {
      <p>{say(:set_aside)}</p>
      <div><RescueButton/></div>
    }
  </section>
  <section>
    <h2>{say(:another)}</h2>
    <p>{say(:another_hint)}</p>
    <div><button on.click={@is_starting = true}>{say(:start)}</button></div>
  </section>
  if @is_starting { <NewBookForm on.close={@is_starting = false}/> }
}

view OpenCopy() {
  // The book that has been read from a file, until the secretary says whether to open it.
  var offered: Mended? = none

  action read_copy(file: File) {
    restart if running

    text = await Files.read_text(file)
    @offered = desk.read_copy(text else "")
    if @offered is none { toasts.show(say(:unreadable), kind: :error, duration: 10s) }
  }

  <uploads.FileButton
    accept=".json"
    multiple={false}
    on.files={for file in value { read_copy(file) }}
  >
    <Icon name={icons.folder_open}/>{say(:open)}
  </uploads.FileButton>
  if @offered is some(offered) {
    <FormDialog
      title={say(:open_question(offered.book.village))}
      accept={say(:open_accept)}
      problem={none}
      on.accept={
        desk.open(offered)
        router.push("/")
      }
      on.close={@offered = none}
    >
      <p>{say(:open_detail(offered.book.households.size, offered.book.workdays.size))}</p>
    </FormDialog>
  }
}
