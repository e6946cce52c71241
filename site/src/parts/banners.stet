// What has to be said on every screen about the book itself.
import messages
import time { Date }
import ../desk
import ../forms/new_book_form { NewBookForm }
import ./rescue { RescueButton }

table Say                              | text: Literal? {
  example                              | `A made-up village’s faenas, or days of shared work. Try anything you like.`
  start                                | `Start your own book`
  unreadable                           | `The book that’s saved in this browser can’t be read, so the example is shown in its place. Download it before you change anything.`
  not_saved                            | `This browser couldn’t save your last change. Download a copy of the book before you close the page.`
  keeping                              | `Go to the copies`
  taken_off(name: Text, date: Date, holder: Text) | `{name} was counted for two households on {date, date, long}, so the mark for {holder} was taken off that roll.`
  numbered(name: Text)                 | `Two holders had the same name, so the later one is now {name}. Check whether they’re one person.`
  wrong_clock(today: Date, roll: Date) | `This device’s date may be wrong. It says {today, date, long}, but the book has a marked roll on {roll, date, long}.`
  open_roll                            | `Open that roll`
  later_settlement(today: Date, holder: Text, date: Date) | `This device’s date may be wrong. It says {today, date, long}, but the book has a settlement for {holder} on {date, date, long}.`
  open_household                       | `Open that household`
  noted                                | `Noted`
}

Say is translated

pub view Banners() {
  var is_starting = false

  if desk.has_save_failed {
    <p class="banner danger" role="alert">
      <span>{say(:not_saved)}</span>
      <a class="button small" href="/book">{say(:keeping)}</a>
    </p>
  }
  if desk.is_example and desk.has_unread_book {
    <p class="banner danger" role="alert">
      <span>{say(:unreadable)}</span>
      <RescueButton class="small"/>
    </p>
  } else if desk.is_example {
    <p class="banner">
      <span>{say(:example)}</span>
      <button class="small" on.click={@is_starting = true}>{say(:start)}</button>
    </p>
  }
  <ClockBanner/>
  <MendedBanner/>
  if @is_starting { <NewBookForm on.close={@is_starting = false}/> }
}

view ClockBanner() {
  if desk.book.dated_after(desk.today) is some(sign) {
    <p class="banner danger" role="alert">
      match sign {
        :roll(date) => {
          <span>{say(:wrong_clock(desk.today, date))}</span>
          <a class="button small" href="/workdays/{date}">{say(:open_roll)}</a>
        }
        :settlement(date, id) => {
          <span>{say(:later_settlement(desk.today, desk.book.holder_of(id), date))}</span>
          <a class="button small" href="/households/{id}">{say(:open_household)}</a>
        }
      }
    </p>
  }
}

view MendedBanner() {
  live sentences = desk.numbered.map(name => say(:numbered(name))) + desk.taken_off.map(
    mark => say(:taken_off(mark.substitute, mark.date, desk.book.holder_of(mark.sender)))
  )

  if not @sentences.is_empty() {
    <p class="banner danger" role="alert">
      <span>{@sentences.join(" ")}</span>
      <button class="small" on.click={desk.forget_mending()}>{say(:noted)}</button>
    </p>
  }
}
