// The whole village's figures for one year.
import time { Date, Year }
import ./book { Book }
import ./household { Household, HouseholdId, is_member }
import ./ledger { Statement, behind_in, forgiven_in, given_in, is_right, paid_in, pesos_in }
import ./reckoning { behind, days_forgiven, days_given, days_paid, is_within, pesos_paid }

// Where a household stands in the register on the last day counted.
pub type Membership = not_yet | member | left(last_day: Date)

pub data Line { key id: HouseholdId, statement: Statement, membership: Membership }

// `lines` has those that were members, were on a roll or settled that year, in register order.
pub data Summary { year: Year, through: Date, lines: List<Line> }

// The years that have figures by today.
pub fn years(book: Book, today: Date) -> List<Year> {
  var years = List<Year>()
  for year in book.charter.first_year..=max(book.charter.first_year, today.year) {
    years.push(year)
  }

  years
}

// A year that's over is counted to its end, and the present one up to today.
pub fn last_day(year: Year, today: Date) -> Date {
  if year == today.year { today } else { Date { year, month: 12, day: 31 } }
}

pub fn of_year(book: Book, year: Year, today: Date) -> Summary {
  claim result.year == year
  claim result.through == if year == today.year { today } else { Date { year, month: 12, day: 31 } }
  claim every line in result.lines { is_true_line(line, book, result.through) }
  claim every id: HouseholdId {
    result.lines.count(line => line.id == id)
      == if belongs_in(id, book, result.through) { 1 } else { 0 }
  }

  // A household that has no line has given and settled nothing, so the totals lose no day or peso.
  claim if year >= book.charter.first_year {
    adds_up_credits(result.lines, book.households.keys(), book, result.through)
  }

  // The village is owed just what its members owe on the last day counted.
  claim if year >= book.charter.first_year {
    (everyone, last) = (book.households.keys(), result.through)
    result.days_behind() == everyone.sum(id => debt_as_member(id, book, last))
      and result.households_behind() == everyone.count(id => debt_as_member(id, book, last) > 0)
      and result.member_count() == everyone.count(id => is_member(book.households[id], last))
  }

  through = last_day(year, today)
  if year < book.charter.first_year { return Summary { year, through, lines: [] } }

  var lines = List<Line>()
  ids = book.households.keys()
  for at, id in ids {
    invariant every other: HouseholdId {
      lines.count(line => line.id == other)
        == if ids[..at].has(other) and belongs_in(other, book, through) { 1 } else { 0 }
    }

    invariant adds_up_credits(lines, ids[..at], book, through)
    invariant lines.sum(line => debt_in(line))
      == ids[..at].sum(done => debt_as_member(done, book, through))
    invariant lines.count(line => debt_in(line) > 0)
      == ids[..at].count(done => debt_as_member(done, book, through) > 0)
    invariant lines.count(line => line.membership == :member)
      == ids[..at].count(done => is_member(book.households[done], through))

    if line_for(id, book, through) is some(line) { lines.push(line) }
  }

  Summary { year, through, lines }
}

// The lines have all that these households gave, paid and were forgiven in the year so far, whether
// or not they're members.
spec fn adds_up_credits(lines: [Line], ids: [HouseholdId], book: Book, through: Date) -> Bool {
  year = through.year
  lines.sum(line => given_in(line.statement))
      == ids.sum(id => days_given(id, book.workdays, year, through))
    and lines.sum(line => paid_in(line.statement))
      == ids.sum(id => days_paid(book.households[id].settlements, year, through))
    and lines.sum(line => forgiven_in(line.statement))
      == ids.sum(id => days_forgiven(book.households[id].settlements, year, through))
    and lines.sum(line => pesos_in(line.statement))
      == ids.sum(id => pesos_paid(book.households[id].settlements, year, through))
}

spec fn debt_as_member(id: HouseholdId, book: Book, date: Date) -> Int {
  household = book.households[id]
  if not is_member(household, date) { return 0 }
  max(0, behind(id, household, book.charter, book.workdays, date))
}

fn line_for(id: HouseholdId, book: Book, through: Date) -> Line? {
  proved require book.households.has(id) and through.year >= book.charter.first_year
  claim (result is not none) == belongs_in(id, book, through)
  claim if result is some(line) { line.id == id and is_true_line(line, book, through) }
  claim days_given(id, book.workdays, through.year, through)
    == if result is some(line) { given_in(line.statement) } else { 0 }

  spec made = book.households[id].settlements
  spec year = through.year
  claim (
    days_paid(made, year, through),
    days_forgiven(made, year, through),
    pesos_paid(made, year, through),
  )
    == if result is some(line) {
      (paid_in(line.statement), forgiven_in(line.statement), pesos_in(line.statement))
    } else {
      (0, 0, 0)
    }

  statement = try book.statements(id, through).last()
  household = book.households[id]
  is_listed = was_member_in(household, through) or not statement.entries.is_empty()
  if is_listed {
    Line { id, statement, membership: membership_on(household, through) }
  } else {
    none
  }
}

fn membership_on(household: Household, date: Date) -> Membership {
  if date < household.details.joined { return :not_yet }
  if household.details.left is some(last) and last < date { :left(last) } else { :member }
}

// The line is that household's statement for that year, and ends at its true standing.
spec fn is_true_line(line: Line, book: Book, through: Date) -> Bool {
  (id, statement) = (line.id, line.statement)
  book.households.get(id) is some(household)
    and statement.year == through.year
    and is_right(statement, id, household, book.charter, book.workdays, through)
    and behind_in(statement) == behind(id, household, book.charter, book.workdays, through)
    and match line.membership {
      :not_yet => through < household.details.joined
      :member => is_member(household, through)
      :left(last) => household.details.left == last and last < through
    }
}

// In the year so far, the household has been a member, is marked on a roll, or has settled.
spec fn belongs_in(id: HouseholdId, book: Book, through: Date) -> Bool {
  household = book.households.get(id) else return false
  details = household.details
  has_left = details.left is some(last) and last.year < through.year
  is_marked = any date, workday in book.workdays {
    date.year == through.year and date <= through and workday.marks.has(id)
  }

  has_settled = any made in household.settlements { is_within(made, through.year, through) }
  through.year >= book.charter.first_year
    and ((details.joined <= through and not has_left) or is_marked or has_settled)
}

fn was_member_in(household: Household, through: Date) -> Bool {
  household.details.joined <= through and (household.details.left else through).year >= through.year
}

pub fn Summary.days_given(self) -> Int {
  claim result == @lines.sum(line => given_in(line.statement))

  @lines.sum(line => line.statement.given())
}

pub fn Summary.days_paid(self) -> Int {
  claim result == @lines.sum(line => paid_in(line.statement))

  @lines.sum(line => line.statement.paid())
}

pub fn Summary.days_forgiven(self) -> Int {
  claim result == @lines.sum(line => forgiven_in(line.statement))

  @lines.sum(line => line.statement.forgiven())
}

pub fn Summary.pesos(self) -> Int {
  claim result == @lines.sum(line => pesos_in(line.statement))

  @lines.sum(line => line.statement.pesos())
}

// Only a member's debt is counted, since an heir may have taken on that of a holder who has left.
// One household's days ahead don't make up for another's days behind.
spec fn debt_in(line: Line) -> Int {
  if line.membership == :member { max(0, behind_in(line.statement)) } else { 0 }
}

pub fn Summary.days_behind(self) -> Int {
  claim result == @lines.sum(line => debt_in(line))

  @lines.sum(line => if line.membership == :member { max(0, line.statement.behind()) } else { 0 })
}

pub fn Summary.households_behind(self) -> Int {
  claim result == @lines.count(line => debt_in(line) > 0)

  @lines.count(line => line.membership == :member and line.statement.behind() > 0)
}

pub fn Summary.member_count(self) -> Int { @lines.count(line => line.membership == :member) }

pub fn Summary.left_owing(self) -> List<Line> {
  @lines.filter(line => line.membership is :left(_) and line.statement.behind() > 0)
}

// The dates of the workdays at which someone has worked, in order.
pub fn Summary.dates_held(self, book: Book) -> List<Date> {
  claim every date: Date {
    result.has(date)
      == (date.year == @year
        and date <= @through
        and book.workdays.get(date) is some(workday)
        and any _, mark in workday.marks { mark is :came | :sent(_) })
  }

  book.workdays.keys()
    .filter(
      date => date.year == @year and date <= @through and book.workdays[date].days_given() > 0
    )
    .sorted()
}

// The dates, up to `through`, of rolls that are empty or have someone still to mark.
pub fn unfinished_rolls(book: Book, through: Date) -> List<Date> {
  claim every date: Date {
    result.has(date)
      == (date <= through
        and book.workdays.get(date) is some(workday)
        and (workday.marks.is_empty() or any id in workday.called { not workday.marks.has(id) }))
  }

  var dates = List<Date>()
  for date, workday in book.workdays {
    if date <= through and (workday.marks.is_empty() or not workday.awaited().is_empty()) {
      dates.push(date)
    }
  }

  dates.sorted()
}
