// Asks who came in a household's place.
import locale
import messages
import text_search
import time { Date }
import widgets/combobox
import ../book/household { HouseholdId }
import ../book/refusal { Refusal }
import ../book/workday { AlreadyCounted, Mark }
import ../desk
import ../refusals
import ./form_dialog { FormDialog }

table Say             | text: Literal? {
  title(holder: Text) | `Who came for {holder}?`
  name                | `Substitute’s name`
  hint(holder: Text)  | `The day is credited to {holder}, and to no other household.`
  accept              | `Credit the day`
  needs_name          | `Give the substitute’s name.`
}

Say is translated

const max_suggestions = 6

// Offering the names that the book knows keeps one person from being entered under two.
pub fn suggestions(holder: Str, typed: Str) -> List<Text> {
  var found = desk.book.known_workers()
    .filter(name => { name != holder and text_search.contains(name, typed) })

  locale.sort_by(edit found, name => name)
  found.truncate(max_suggestions)
  found
}

fn usual_name(id: HouseholdId) -> Text {
  desk.book.usual_substitute_name(desk.book.households[id].details) else ""
}

pub view SubstituteForm(date: Date, id: HouseholdId, shown: Mark?, on.close) {
  // `shown` follows the book, which another tab may change while this is open.
  var seen = copy shown
  var seen_usual = usual_name(id)
  var name = usual_name(id)
  var problem: Text? = none

  fn submit() {
    // Only a blank name is refused, and not every one that `names.shows_nothing`.
    if @name.is_blank() {
      @problem = say(:needs_name)
      return
    }

    desk.mark_by_name(date, id, @seen, @seen_usual, @name) catch failure {
      @problem = match failure {
        Refusal(refusal) => refusals.explain(refusal)
        AlreadyCounted(counted) => refusals.explain_counted(counted, desk.book.worker_named(@name))
      }

      return
    }

    on.close()
  }

  holder = desk.book.holder_of(id)

  <FormDialog
    title={say(:title(holder))}
    accept={say(:accept)}
    problem={@problem}
    on.accept={submit()}
    on.close={on.close()}
  >
    <p class="muted">{say(:hint(holder))}</p>
    <combobox.Combobox
      aria-label={say(:name)}
      placeholder={say(:name)}
      text={@name}
      options={suggestions(holder, @name)}
      on.input={@name = value}
      on.pick={@name = value}
    >
      view row(known) { {known} }
    </combobox.Combobox>
  </FormDialog>
}
