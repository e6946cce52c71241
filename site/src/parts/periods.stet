// A household's offices, other exemptions and times away.
import icons { Icon }
import messages
import time { Date }
import ../book/household { HouseholdId, Period }
import ../desk
import ../forms/period_form { PeriodForm }
import ../refusals
import ../words
import ./standing { ReasonBadge }

table Say                          | text: Literal? {
  title                            | `Offices, exemptions and time away`
  add                              | `Record one`
  none_yet                         | `None is recorded. Age needs no entry here if the register has a date of birth.`
  between(from: Date, until: Date) | `{from, date, long} to {until, date, long}`
  since(from: Date)                | `From {from, date, long}, with no last day yet`
  change(period: Text)             | `Edit “{period}”`
  remove(period: Text)             | `Remove “{period}”`
}

Say is translated

type Form = adding | editing(Period)

fn dates_of(period: Period) -> Text {
  if period.until is some(until) {
    say(:between(period.from, until))
  } else {
    say(:since(period.from))
  }
}

pub view Periods(id: HouseholdId, periods: List<Period>) {
  var form: Form? = none

  fn remove(period: Period) {
    desk.replace_period(id, period, none) catch refusal { refusals.announce(refusal) }
  }

  <section>
    <header>
      <h2>{say(:title)}</h2>
      <button on.click={@form = :adding}><Icon name={icons.plus}/>{say(:add)}</button>
    </header>
    if periods.is_empty() {
      <p class="muted">{say(:none_yet)}</p>
    } else {
      <ul class="list periods" tabindex="-1">
        // A removal draws every row anew, since Stet drops a second tap only on another control.
        for at, period in periods key (periods.size, at) {
          name = "{words.reason(period.reason)}: {dates_of(period)}"
          <li>
            <div>
              <span><ReasonBadge reason={period.reason}/>" {period.note} "</span>
              <small>{dates_of(period)}</small>
            </div>
            <button
              class="ghost icon"
              aria-label={say(:change(name))}
              on.click={@form = :editing(period)}
            >
              <Icon name={icons.pencil}/>
            </button>
            <button class="ghost icon" aria-label={say(:remove(name))} on.click={remove(period)}>
              <Icon name={icons.trash}/>
            </button>
          </li>
        }
      </ul>
    }
    if @form is some(form) {
      editing = if form is :editing(period) { some(period) } else { none }
      <PeriodForm id={id} editing={editing} on.close={@form = none}/>
    }
  </section>
}
