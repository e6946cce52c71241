// Starts a village's own book.
import messages
import router
import time { Date, Year }
import ../book/book { Book }
import ../book/charter { Charter }
import ../book/household { Details }
import ../book/mending { Mended }
import ../book/names
import ../desk
import ./form_dialog { FormDialog }
import ./rules_fields { BadDraft, RulesDraft, RulesFields }

table Say                 | text: Literal? {
  title                   | `Start a new book`
  accept                  | `Start the book`
  village                 | `Village`
  first_year              | `First year`
  past_hint               | `Check these rules with care. They’ll be fixed for the years that are already over.`
  holders                 | `Holders’ names, one on each line`
  holders_hint            | `They owe from January of the first year. Dates of birth, offices and older debts go on each household’s page.`
  replaces(village: Text) | `This takes the place of the book of {village}. Download a copy of that first.`
  needs_village           | `Give the village’s name.`
  repeated(name: Text)    | `{name} is on the list twice. Add a second surname or a nickname to tell them apart.`
}

Say is translated

const years_back = 30

fn build(village: Str, first_year: Year, draft: RulesDraft, holders: Str) -> Book {
  if village.is_blank() { fail BadDraft { problem: say(:needs_village) } }
  var started = Book(names.tidy(village), Charter(first_year, draft.rules()))
  for line in holders.lines() {
    holder = names.tidy(line)

    // Only a blank line is skipped, and not every one that `names.shows_nothing`.
    if holder.is_blank() { continue }
    _ = started.register(Details {
      holder,
      joined: Date { year: first_year, month: 1, day: 1 },
    }) catch _ {
      fail BadDraft { problem: say(:repeated(holder)) }
    }
  }

  started
}

pub view NewBookForm(on.close) {
  var village = ""
  var first_year = desk.today.year
  var draft = RulesDraft { days_per_year: 12, excused_age: 65, fine: 0, rest_days: 7, price: none }
  var holders = ""
  var problem: Text? = none

  fn submit() {
    started = build(@village, @first_year, @draft, @holders) catch bad {
      @problem = bad.problem
      return
    }

    desk.open(Mended { book: started })
    router.push("/")
    on.close()
  }

  <FormDialog
    title={say(:title)}
    accept={say(:accept)}
    problem={@problem}
    on.accept={submit()}
    on.close={on.close()}
  >
    if not desk.is_example {
      <p class="alert warning">{say(:replaces(desk.book.village))}</p>
    }
    <div class="pair">
      <label>{say(:village)} <input value={edit @village}/></label>
      <label>
        {say(:first_year)}
        <select value={edit @first_year}>
          for year in reverse desk.today.year - years_back..=desk.today.year {
            <option value="{year}">"{year}"</option>
          }
        </select>
      </label>
    </div>
    <RulesFields draft={edit @draft}/>
    if @first_year < desk.today.year { <p class="muted">{say(:past_hint)}</p> }
    <label>{say(:holders)} <textarea rows="4" value={edit @holders}></textarea></label>
    <small class="muted">{say(:holders_hint)}</small>
  </FormDialog>
}
