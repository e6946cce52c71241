// A household's years, each drawn as a band of twelve months with a bead for every day.
import locale
import messages
import time { Date, Month }
import ../book/charter { months }
import ../book/household { HouseholdId }
import ../book/ledger { Entry, Statement }
import ../desk
import ./standing { StandingText }

table Say                        | text: Literal? {
  figures(owed: Int, given: Int) | `Owed {owed}, gave {given}`
  settled(days: Int)             | `settled {days}`
  show_year(year: Text)          | `Show the dates behind {year}`
  due                            | `Day owed`
  came                           | `Came`
  sent                           | `Sent a substitute`
  missed                         | `Missed`
  paid                           | `Days paid for`
  forgiven                       | `Days forgiven`
  excused                        | `Excused`
  away                           | `Away`
}

Say is translated

type Bead = due | came | sent | missed

fn beads_for(id: HouseholdId, entry: Entry) -> List<Bead> {
  match entry.event {
    :due => List.filled(entry.owed, Bead.due)
    :missed => List.filled(1, Bead.missed) + List.filled(entry.owed, Bead.due)
    :worked(worker) => if worker == :holder(id) { [:came] } else { [:sent] }
    :waived(_) | :pardoned | :settled(_) => []
  }
}

pub view YearBands(id: HouseholdId, statements: List<Statement>, picked: Int, on.pick: Int) {
  <div class="bands">
    <div class="year heading" aria-hidden="true">
      <span class="band">
        for month in months {
          <span>
            <span class="wide-only">{locale.month_name(month, short: true)}</span>
            <span class="narrow-only">{locale.month_name(month).first_bytes(1)}</span>
          </span>
        }
      </span>
    </div>
    for statement in statements key statement.year {
      <button
        class="plain year"
        aria-label={say(:show_year("{statement.year}"))}
        aria-pressed={statement.year == picked}
        on.click={on.pick(statement.year)}
      >
        <b>"{statement.year}"</b>
        <span class="band">
          for month in months {
            <MonthCell id={id} statement={statement} month={month}/>
          }
        </span>
        <span class="figures">
          <StandingText behind={statement.behind()}/>
          " "
          <small>
            {say(:figures(statement.owed(), statement.given()))}
            if statement.settled() > 0 {
              ", "
              <span class="unbroken">{say(:settled(statement.settled()))}</span>
            }
          </small>
        </span>
      </button>
    }
  </div>
  <Legend/>
}

// A month is shaded by how things stood on its first day, which is when its days fall due.
view MonthCell(id: HouseholdId, statement: Statement, month: Month) {
  household = desk.book.households.get(id) else return
  first = Date { year: statement.year, month, day: 1 }
  is_counted = first <= desk.today and household.is_member_on(first)
  absence = household.absence_on(first, desk.book.charter.rules_for(first.year))
  entries = statement.entries.filter(entry => entry.date.month == month)
  beads = entries.flat_map(entry => beads_for(id, entry))

  <span
    class="month"
    class.uncounted={not is_counted}
    class.excused={is_counted and absence is some(reason) and reason.is_exemption}
    class.away={is_counted and absence == :away}
  >
    for at, bead in beads key at { <i class="bead bead-{bead.name}"></i> }
    // Years of days may be settled at once, so a settlement has one tag in place of beads.
    for at, entry in entries.filter(entry => entry.event is :settled(_)) key at {
      <i class="tag" class.forgiven={entry.forgiven() > 0}>"{entry.settled()}"</i>
    }
  </span>
}

view Legend() {
  <ul class="legend" aria-hidden="true">
    <li><i class="bead bead-due"></i>{say(:due)}</li>
    <li><i class="bead bead-came"></i>{say(:came)}</li>
    <li><i class="bead bead-sent"></i>{say(:sent)}</li>
    <li><i class="bead bead-missed"></i>{say(:missed)}</li>
    <li><i class="tag"></i>{say(:paid)}</li>
    <li><i class="tag forgiven"></i>{say(:forgiven)}</li>
    <li><i class="swatch excused"></i>{say(:excused)}</li>
    <li><i class="swatch away"></i>{say(:away)}</li>
  </ul>
}
