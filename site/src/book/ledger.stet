// A household's days owed, given and settled. Each figure is the sum of dated entries, so the dates
// that are read out in a dispute are the very ones that were counted.
import time { Date, Year }
import ./charter { Charter, Rules, months }
import ./household { Household, HouseholdId, Reason, is_exempt, is_member }
import ./reckoning {
  behind, behind_before, days_due, days_fined, days_forgiven, days_given, days_owed, days_paid,
  is_liable, is_within, pesos_paid,
}
import ./settlement { Settlement }
import ./workday { Mark, Workdays, Worker }

pub type Event =
  | due
  // Days would have fallen due, but for an exemption.
  | waived(Reason)
  | worked(Worker)
  | missed
  | pardoned
  | settled(Settlement)

type Days = Int where 0 <= it <= 5

pub data Entry { date: Date, event: Event, owed: Days = 0, given: Days = 0 }

pub fn Entry.fine(self) -> Int {
  if @event == :missed { @owed } else { 0 }
}

pub fn Entry.paid(self) -> Int {
  if @event is :settled(settlement) { settlement.paid() } else { 0 }
}

pub fn Entry.forgiven(self) -> Int {
  if @event is :settled(settlement) { settlement.forgiven() } else { 0 }
}

pub fn Entry.pesos(self) -> Int {
  if @event is :settled(settlement) { settlement.pesos() } else { 0 }
}

pub fn Entry.settled(self) -> Int { @paid() + @forgiven() }

// One household's year, with the days that it was behind when the year began.
pub data Statement { year: Year, carried: Int, entries: List<Entry> }

pub fn Statement.owed(self) -> Int {
  claim result == owed_in(self)

  @entries.sum(entry => entry.owed)
}

// These are among the days owed.
pub fn Statement.fines(self) -> Int {
  claim result == fines_in(self)

  @entries.sum(entry => entry.fine())
}

pub fn Statement.given(self) -> Int {
  claim result == given_in(self)

  @entries.sum(entry => entry.given)
}

pub fn Statement.paid(self) -> Int {
  claim result == paid_in(self)

  @entries.sum(entry => entry.paid())
}

pub fn Statement.forgiven(self) -> Int {
  claim result == forgiven_in(self)

  @entries.sum(entry => entry.forgiven())
}

pub fn Statement.pesos(self) -> Int {
  claim result == pesos_in(self)

  @entries.sum(entry => entry.pesos())
}

pub fn Statement.settled(self) -> Int {
  claim result == paid_in(self) + forgiven_in(self)

  @paid() + @forgiven()
}

pub fn Statement.settlements(self) -> List<Settlement> {
  @entries.filter_map(entry => if entry.event is :settled(made) { some(made) } else { none })
}

// This is negative for a household that's ahead.
pub fn Statement.behind(self) -> Int {
  claim result == behind_in(self)

  @carried + @owed() - @given() - @settled()
}

// What the claims mean by a statement's figures.
pub spec fn owed_in(statement: Statement) -> Int { statement.entries.sum(entry => entry.owed) }

spec fn fines_in(statement: Statement) -> Int { statement.entries.sum(entry => entry.fine()) }

pub spec fn given_in(statement: Statement) -> Int { statement.entries.sum(entry => entry.given) }

pub spec fn paid_in(statement: Statement) -> Int { statement.entries.sum(entry => entry.paid()) }

pub spec fn forgiven_in(statement: Statement) -> Int {
  statement.entries.sum(entry => entry.forgiven())
}

pub spec fn pesos_in(statement: Statement) -> Int { statement.entries.sum(entry => entry.pesos()) }

pub spec fn behind_in(statement: Statement) -> Int {
  statement.carried
    + owed_in(statement)
    - given_in(statement)
    - paid_in(statement)
    - forgiven_in(statement)
}

fn month_entry(household: Household, rules: Rules, date: Date) -> Entry? {
  owed = rules.days_due_in(date.month)
  if owed == 0 or not household.is_member_on(date) { return none }
  if household.exemption_on(date, rules) is some(reason) {
    return Entry { date, event: :waived(reason) }
  }

  Entry { date, event: :due, owed }
}

pub fn roll_entry(
  id: HouseholdId,
  household: Household,
  rules: Rules,
  date: Date,
  mark: Mark,
) -> Entry {
  claim result.date == date and is_for_mark(result, mark, id, household, rules)

  // Nobody is said to have been excused unless they were marked so, or were an exempt member.
  claim if result.event == :pardoned {
    mark == :pardoned or (is_member(household, date) and is_exempt(household, date, rules))
  }

  if mark.worker(id) is some(worker) { return Entry { date, event: :worked(worker), given: 1 } }
  if mark == :missed and not household.is_member_on(date) { return Entry { date, event: :missed } }
  if mark == :missed and household.exemption_on(date, rules) is none {
    Entry { date, event: :missed, owed: rules.fine }
  } else {
    Entry { date, event: :pardoned }
  }
}

fn month_entries(household: Household, rules: Rules, year: Year, through: Date) -> List<Entry> {
  claim result.sum(entry => entry.owed) == days_due(household, rules, year, through)
  claim result.sum(entry => entry.given) == 0
  claim settles_nothing(result)
  claim every entry in result { is_for_month(entry, household, rules) }
  claim every entry in result { is_fair(entry, household, rules, year, through) }

  var entries = List<Entry>()
  for month in months {
    date = Date { year, month, day: 1 }
    if date <= through and month_entry(household, rules, date) is some(entry) {
      entries.push(entry)
    }
  }

  entries
}

fn roll_entries(
  id: HouseholdId,
  household: Household,
  rules: Rules,
  workdays: Workdays,
  year: Year,
  through: Date,
) -> List<Entry> {
  claim result.sum(entry => entry.owed) == days_fined(id, household, rules, workdays, year, through)
  claim result.sum(entry => entry.given) == days_given(id, workdays, year, through)
  claim every entry in result { is_fair(entry, household, rules, year, through) }
  claim settles_nothing(result)
  claim every entry in result { is_for_roll(entry, id, household, rules, workdays) }
  claim has_every_roll(result, id, workdays, year, through)

  var entries = List<Entry>()
  for date, workday in workdays {
    if date.year == year and date <= through and workday.marks.get(id) is some(mark) {
      entries.push(roll_entry(id, household, rules, date, mark))
    }
  }

  entries
}

fn settlement_entries(settlements: [Settlement], year: Year, through: Date) -> List<Entry> {
  claim every entry in result { is_for_settlement(entry, settlements) }
  claim every entry in result { entry.date.year == year and entry.date <= through }
  claim has_every_settlement(result, settlements, year, through)

  var entries = List<Entry>()
  for settlement in settlements {
    if settlement.date.year == year and settlement.date <= through {
      entries.push(Entry { date: settlement.date, event: :settled(settlement) })
    }
  }

  entries
}

// The entries of one year up to and including `through`, in order of date.
fn year_entries(
  id: HouseholdId,
  household: Household,
  rules: Rules,
  workdays: Workdays,
  year: Year,
  through: Date,
) -> List<Entry> {
  claim result.sum(entry => entry.owed) == days_owed(id, household, rules, workdays, year, through)
  claim result.sum(entry => entry.fine())
    == days_fined(id, household, rules, workdays, year, through)
  claim result.sum(entry => entry.given) == days_given(id, workdays, year, through)
  claim every entry in result { is_fair(entry, household, rules, year, through) }
  claim are_true(result, id, household, rules, workdays)
  claim has_every_roll(result, id, workdays, year, through)
  claim has_every_settlement(result, household.settlements, year, through)

  var entries = month_entries(household, rules, year, through)
  entries += roll_entries(id, household, rules, workdays, year, through)
  entries += settlement_entries(household.settlements, year, through)
  entries.sort_by(entry => entry.date)
  entries
}

// A statement for each year from the book's first to that of `through`.
pub fn statements(
  id: HouseholdId,
  household: Household,
  charter: Charter,
  workdays: Workdays,
  through: Date,
) -> List<Statement> {
  claim result.size == max(0, through.year + 1 - charter.first_year)
  claim every at, statement in result {
    statement.year == charter.first_year + at
      and is_right(statement, id, household, charter, workdays, through)
  }

  var statements = List<Statement>(), carried: Int = household.details.opening
  for year in charter.first_year..=through.year {
    invariant statements.size == year - charter.first_year
    invariant carried == behind_before(id, household, charter, workdays, year, through)

    // Each year that has been added is right, and a later year leaves it alone.
    invariant every at, done in statements {
      done.year == charter.first_year + at
        and is_right(done, id, household, charter, workdays, through)
    }

    entries = year_entries(id, household, charter.rules_for(year), workdays, year, through)
    statement = Statement { year, carried, entries }
    carried = statement.behind()
    statements.push(statement)
  }

  statements
}

// How many days the household is behind at the end of the day `through`.
pub fn behind_on(
  id: HouseholdId,
  household: Household,
  charter: Charter,
  workdays: Workdays,
  through: Date,
) -> Int {
  claim result == behind(id, household, charter, workdays, through)

  statements(id, household, charter, workdays, through).last()?.behind()
    else household.details.opening
}

pub spec fn is_right(
  statement: Statement,
  id: HouseholdId,
  household: Household,
  charter: Charter,
  workdays: Workdays,
  through: Date,
) -> Bool {
  opaque

  (year, rules) = (statement.year, charter.governing(statement.year))
  statement.carried == behind_before(id, household, charter, workdays, year, through)
    and owed_in(statement) == days_owed(id, household, rules, workdays, year, through)
    and fines_in(statement) == days_fined(id, household, rules, workdays, year, through)
    and given_in(statement) == days_given(id, workdays, year, through)
    and are_true(statement.entries, id, household, rules, workdays)
    and has_every_roll(statement.entries, id, workdays, year, through)
    and has_every_settlement(statement.entries, household.settlements, year, through)
    and every entry in statement.entries { is_fair(entry, household, rules, year, through) }
}

// An entry is dated within its statement, and charges nothing on a day of exemption.
pub spec fn is_fair(
  entry: Entry,
  household: Household,
  rules: Rules,
  year: Year,
  through: Date,
) -> Bool {
  entry.date.year == year
    and entry.date <= through
    and (entry.owed == 0 or not is_exempt(household, entry.date, rules))
}

// The entries are in order of date, and each says what happened on its date.
spec fn are_true(
  entries: [Entry],
  id: HouseholdId,
  household: Household,
  rules: Rules,
  workdays: Workdays,
) -> Bool {
  (every at in 1..entries.size { entries[at - 1].date <= entries[at].date })
    and every entry in entries {
      is_for_month(entry, household, rules)
        or is_for_roll(entry, id, household, rules, workdays)
        or is_for_settlement(entry, household.settlements)
    }
}

spec fn is_for_month(entry: Entry, household: Household, rules: Rules) -> Bool {
  date = entry.date
  is_member(household, date)
    and date.day == 1
    and entry.given == 0
    and if is_exempt(household, date, rules) {
      entry.event is :waived(_) and entry.owed == 0
    } else {
      entry.event == :due and entry.owed == rules.days_due_in(date.month)
    }
}

spec fn is_for_roll(
  entry: Entry,
  id: HouseholdId,
  household: Household,
  rules: Rules,
  workdays: Workdays,
) -> Bool {
  workdays.get(entry.date) is some(workday)
    and workday.marks.get(id) is some(mark)
    and is_for_mark(entry, mark, id, household, rules)
}

pub spec fn is_for_mark(
  entry: Entry,
  mark: Mark,
  id: HouseholdId,
  household: Household,
  rules: Rules,
) -> Bool {
  date = entry.date
  entry == match mark {
    :came => Entry { date, event: :worked(:holder(id)), given: 1 }
    :sent(worker) => Entry { date, event: :worked(worker), given: 1 }
    :missed if is_liable(household, date, rules) => Entry { date, event: :missed, owed: rules.fine }
    :missed if not is_member(household, date) => Entry { date, event: :missed }
    :missed | :pardoned => Entry { date, event: :pardoned }
  }
}

// No roll of the year that marks the household is left out, even one that counts for nothing.
spec fn has_every_roll(
  entries: [Entry],
  id: HouseholdId,
  workdays: Workdays,
  year: Year,
  through: Date,
) -> Bool {
  every date, workday in workdays {
    if date.year == year and date <= through and workday.marks.has(id) {
      any entry in entries {
        entry.date == date and entry.event is :worked(_) | :missed | :pardoned
      }
    }
  }
}

spec fn is_for_settlement(entry: Entry, settlements: [Settlement]) -> Bool {
  entry.event is :settled(settlement)
    and settlements.has(settlement)
    and entry.date == settlement.date
    and entry.owed == 0
    and entry.given == 0
}

spec fn settles_nothing(entries: [Entry]) -> Bool {
  entries.sum(entry => entry.paid()) == 0
    and entries.sum(entry => entry.forgiven()) == 0
    and entries.sum(entry => entry.pesos()) == 0
}

// Each settlement of the year has an entry, and counts in full and once.
spec fn has_every_settlement(
  entries: [Entry],
  settlements: [Settlement],
  year: Year,
  through: Date,
) -> Bool {
  entries.sum(entry => entry.paid()) == days_paid(settlements, year, through)
    and entries.sum(entry => entry.forgiven()) == days_forgiven(settlements, year, through)
    and entries.sum(entry => entry.pesos()) == pesos_paid(settlements, year, through)
    and every settlement in settlements {
      if is_within(settlement, year, through) {
        any entry in entries { entry.event == :settled(settlement) }
      }
    }
}
