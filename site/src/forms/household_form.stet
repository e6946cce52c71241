// Registers a household, or corrects what the register says of one.
import messages
import time { Date }
import widgets/combobox
import widgets/toasts
import ../book/household { Details, HouseholdId, Opening }
import ../book/names
import ../book/workday { Worker }
import ../desk
import ../refusals
import ./form_dialog { FormDialog }
import ./substitute_form

table Say           | text: Literal? {
  add_title         | `Add a household`
  edit_title        | `Edit the household`
  save              | `Save`
  holder            | `Holder’s name`
  barrio            | `Barrio`
  born              | `Date of birth`
  usual_substitute  | `Usual substitute, if any`
  joined            | `Member from`
  left              | `Last day as a member`
  left_hint         | `If the land passes to a new holder, give this one a last day and add the new one.`
  opening           | `Days from an older book`
  direction         | `Behind or ahead`
  behind            | `behind`
  ahead             | `ahead`
  needs_joined      | `Give the date from which the household is a member.`
  left_too_soon     | `The last day can’t come before the first.`
  born_too_late     | `The date of birth can’t be in the future.`
  bad_opening       | `The days from an older book have to be a whole number from 0 to 9999.`
  added(name: Text) | `{name} is in the register.`
}

Say is translated

type Direction = behind | ahead

// With no `id`, the household is a new one.
pub view HouseholdForm(id: HouseholdId?, details: Details, on.close) {
  // `details` follows the book, which another tab may change while this is open.
  var seen = copy details
  var holder = copy details.holder
  var barrio = copy details.barrio
  var born = details.born
  var seen_substitute = desk.book.usual_substitute_name(details) else ""
  var substitute = desk.book.usual_substitute_name(details) else ""
  var joined: Date? = details.joined
  var left = details.left
  var days: Int? = details.opening.abs()
  var direction: Direction = if details.opening < 0 { :ahead } else { :behind }
  var problem: Text? = none

  fn submit() {
    first_day = @joined else return refuse(:needs_joined)
    if (@left else first_day) < first_day { return refuse(:left_too_soon) }
    if (@born else desk.today) > desk.today { return refuse(:born_too_late) }
    opening = signed(@days else 0, @direction) else return refuse(:bad_opening)

    save(id, @seen, Details {
      holder: names.tidy(@holder),
      barrio: names.tidy(@barrio),
      born: @born,
      joined: first_day,
      left: @left,
      opening,
      usual_substitute: usual_substitute(),
    }) catch refusal {
      @problem = refusals.explain(refusal)
      return
    }

    on.close()
  }

  // A name that's left alone means the same person, even if another tab has since corrected it.
  fn usual_substitute() -> Worker? {
    if @substitute == @seen_substitute { return @seen.usual_substitute }

    // A field that looks empty means none, even if it isn't blank.
    if names.shows_nothing(@substitute) { return none }

    // The book finds whether that's a holder's name, once the one in this form has been saved.
    :named(names.tidy(@substitute))
  }

  fn refuse(why: Say) { @problem = say(why) }

  <FormDialog
    title={if id is none { say(:add_title) } else { say(:edit_title) }}
    accept={say(:save)}
    problem={@problem}
    on.accept={submit()}
    on.close={on.close()}
  >
    <label>{say(:holder)} <input autofocus autocomplete="off" value={edit @holder}/></label>
    <div class="pair">
      <label>{say(:barrio)} <input value={edit @barrio}/></label>
      <label>{say(:born)} <input type="date" value={edit @born}/></label>
    </div>
    <label>
      {say(:usual_substitute)}
      <combobox.Combobox
        aria-label={say(:usual_substitute)}
        text={@substitute}
        options={substitute_form.suggestions(@seen.holder, @substitute)}
        no_options=""
        on.input={@substitute = value}
        on.pick={@substitute = value}
      >
        view row(known) { {known} }
      </combobox.Combobox>
    </label>
    <div class="pair">
      <label>{say(:joined)} <input type="date" value={edit @joined}/></label>
      <label>{say(:left)} <input type="date" value={edit @left}/></label>
    </div>
    if id is not none { <small class="muted">{say(:left_hint)}</small> }
    <div class="pair">
      <label>{say(:opening)} <input inputmode="numeric" value={edit @days}/></label>
      <select aria-label={say(:direction)} value={edit @direction}>
        <option value="behind">{say(:behind)}</option>
        <option value="ahead">{say(:ahead)}</option>
      </select>
    </div>
  </FormDialog>
}

fn signed(days: Int, direction: Direction) -> Opening? {
  if days < 0 { return none }
  Opening.of(if direction == :ahead { -days } else { days })
}

fn save(id: HouseholdId?, seen: Details, details: Details) {
  if id is some(known) { return desk.revise(known, seen, details) }
  desk.register(details)
  toasts.show(say(:added(details.holder)), kind: :success)
}
