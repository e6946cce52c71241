// The whole village's figures for one year.
import time { Date, Year }
import ./book { Book }
import ./household { Household, HouseholdId }
import ./ledger { Statement }

pub data Line { key id: HouseholdId, statement: Statement }

// `lines` has the households that were members or were on a roll that year, in register order.
pub data Summary { year: Year, through: Date, lines: List<Line> }

// The years that have figures by today.
pub fn years(book: Book, today: Date) -> List<Year> {
  var years = List<Year>()
  for year in book.charter.first_year..=max(book.charter.first_year, today.year) {
    years.push(year)
  }

  years
}

// A year that's over is counted to its end, and the present one up to today.
pub fn last_day(year: Year, today: Date) -> Date {
  if year == today.year { today } else { Date { year, month: 12, day: 31 } }
}

pub fn of_year(book: Book, year: Year, today: Date) -> Summary {
  through = last_day(year, today)
  lines = book.households.filter_map((id, household) => {
    statement = try book.statements(id, through).last()
    is_listed = was_member_in(household, through) or not statement.entries.is_empty()
    if is_listed { some(Line { id, statement }) } else { none }
  })

  Summary { year, through, lines }
}

fn was_member_in(household: Household, through: Date) -> Bool {
  household.details.joined <= through and (household.details.left else through).year >= through.year
}

pub fn Summary.days_given(self) -> Int { @lines.sum(line => line.statement.given()) }

// One household's days ahead don't make up for another's days behind.
pub fn Summary.days_behind(self) -> Int { @lines.sum(line => max(0, line.statement.behind())) }

pub fn Summary.households_behind(self) -> Int { @lines.count(line => line.statement.behind() > 0) }

// The dates of the workdays at which someone has worked, in order.
pub fn Summary.dates_held(self, book: Book) -> List<Date> {
  book.workdays.keys()
    .filter(
      date => date.year == @year and date <= @through and book.workdays[date].days_given() > 0
    )
    .sorted()
}

// The dates, up to `through`, of rolls that are empty or have someone still to mark.
pub fn unfinished_rolls(book: Book, through: Date) -> List<Date> {
  book.workdays
    .filter((date, workday) => {
      date <= through and (workday.marks.is_empty() or not workday.awaited().is_empty())
    })
    .keys()
    .sorted()
}
