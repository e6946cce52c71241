// What a household's figures should be, and what follows from that. Nothing here runs. The ledger
// is proved to give these figures, so what's proved of them is true of the page's.
import time { Date, Year }
import ./charter { Charter, Rules, months }
import ./household { Household, HouseholdId, is_exempt, is_member }
import ./settlement { Settlement }
import ./workday { Mark, Workdays }

pub spec fn is_liable(household: Household, date: Date, rules: Rules) -> Bool {
  is_member(household, date) and not is_exempt(household, date, rules)
}

pub spec fn days_due(household: Household, rules: Rules, year: Year, through: Date) -> Int {
  months.sum(month => due_on(Date { year, month, day: 1 }, household, rules, through))
}

spec fn due_on(date: Date, household: Household, rules: Rules, through: Date) -> Int {
  if date <= through and is_liable(household, date, rules) {
    rules.days_due_in(date.month)
  } else {
    0
  }
}

pub spec fn days_fined(
  id: HouseholdId,
  household: Household,
  rules: Rules,
  workdays: Workdays,
  year: Year,
  through: Date,
) -> Int {
  workdays.entry_list().sum(day => {
    is_fined = day.value.marks.get(id) == some(Mark.missed) and is_liable(household, day.key, rules)
    if day.key.year == year and day.key <= through and is_fined { Int(rules.fine) } else { 0 }
  })
}

pub spec fn days_owed(
  id: HouseholdId,
  household: Household,
  rules: Rules,
  workdays: Workdays,
  year: Year,
  through: Date,
) -> Int {
  days_due(household, rules, year, through)
    + days_fined(id, household, rules, workdays, year, through)
}

pub spec fn days_given(id: HouseholdId, workdays: Workdays, year: Int, through: Date) -> Int {
  workdays.entry_list().count(day => {
    day.key.year == year
      and day.key <= through
      and day.value.marks.get(id) is some(:came | :sent(_))
  })
}

pub spec fn days_paid(settlements: [Settlement], year: Int, through: Date) -> Int {
  settlements.sum(made => {
    if is_within(made, year, through) and made.means is :payment(_, _) { Int(made.days) } else { 0 }
  })
}

pub spec fn days_forgiven(settlements: [Settlement], year: Int, through: Date) -> Int {
  settlements.sum(made => {
    if is_within(made, year, through) and made.means is :forgiveness(_) {
      Int(made.days)
    } else {
      0
    }
  })
}

// The rules have no part in this.
pub spec fn pesos_paid(settlements: [Settlement], year: Int, through: Date) -> Int {
  settlements.sum(made => {
    if is_within(made, year, through) and made.means is :payment(price, _) {
      Int(made.days) * price
    } else {
      0
    }
  })
}

pub spec fn is_within(settlement: Settlement, year: Int, through: Date) -> Bool {
  settlement.date.year == year and settlement.date <= through
}

// The days behind, counting the years before `year`, and nothing that's dated after `through`.
pub spec fn behind_before(
  id: HouseholdId,
  household: Household,
  charter: Charter,
  workdays: Workdays,
  year: Int,
  through: Date,
) -> Int {
  decreases year

  if year <= charter.first_year or year > 10_000 { return household.details.opening }
  behind_before(id, household, charter, workdays, year - 1, through)
    + days_owed(id, household, charter.governing(year - 1), workdays, year - 1, through)
    - days_given(id, workdays, year - 1, through)
    - days_paid(household.settlements, year - 1, through)
    - days_forgiven(household.settlements, year - 1, through)
}

pub spec fn behind(
  id: HouseholdId,
  household: Household,
  charter: Charter,
  workdays: Workdays,
  through: Date,
) -> Int {
  behind_before(id, household, charter, workdays, through.year + 1, through)
}

// A member with no exemption is asked for the assembly's quota, and not a day more or less.
pub proof fn a_full_year_owes_the_quota(household: Household, rules: Rules, year: Year) {
  require every date: Date { date.year != year or is_liable(household, date, rules) }

  claim days_due(household, rules, year, Date { year, month: 12, day: 31 }) == rules.days_per_year
}

// A household that's exempt on every day after `from`, up to `to`, falls no further behind.
pub proof fn nothing_builds_up_while_exempt(
  id: HouseholdId,
  household: Household,
  charter: Charter,
  workdays: Workdays,
  from: Date,
  to: Date,
) {
  require from <= to
  require is_exempt_between(household, charter, from, to)

  claim behind(id, household, charter, workdays, to)
    <= behind(id, household, charter, workdays, from)

  no_year_adds_debt(id, household, charter, workdays, from, to, to.year + 1)
}

pub spec fn is_exempt_between(
  household: Household,
  charter: Charter,
  from: Date,
  to: Date,
) -> Bool {
  every date: Date {
    if from < date <= to { is_exempt(household, date, charter.governing(date.year)) }
  }
}

proof fn no_year_adds_debt(
  id: HouseholdId,
  household: Household,
  charter: Charter,
  workdays: Workdays,
  from: Date,
  to: Date,
  year: Int,
) {
  require from <= to and year <= 10_000
  require is_exempt_between(household, charter, from, to)
  decreases year

  claim behind_before(id, household, charter, workdays, year, to)
    <= behind_before(id, household, charter, workdays, min(year, from.year + 1), from)

  if year > charter.first_year {
    no_year_adds_debt(id, household, charter, workdays, from, to, year - 1)
    rules = charter.governing(year - 1)
    prove days_due(household, rules, year - 1, to) <= days_due(household, rules, year - 1, from)
    prove days_fined(id, household, rules, workdays, year - 1, to)
      <= days_fined(id, household, rules, workdays, year - 1, from)
    prove days_given(id, workdays, year - 1, to) >= days_given(id, workdays, year - 1, from)
    prove if year - 1 > from.year {
      days_owed(id, household, rules, workdays, year - 1, from) == 0
    }
  }
}

// The standing on a date doesn't depend on a later year's rules, on an exemption that begins later,
// or on a usual substitute.
pub proof fn only_its_past_decides_a_standing(
  id: HouseholdId,
  was: Household,
  now: Household,
  before: Charter,
  after: Charter,
  workdays: Workdays,
  through: Date,
  year: Int,
) {
  require before.first_year == after.first_year
  require was.details.matches_but_for_substitute(now.details)
  require was.settlements == now.settlements
  require year <= through.year + 1
  require every other: Year {
    other > through.year or before.governing(other) == after.governing(other)
  }

  require every date: Date {
    rules = before.governing(date.year)
    date > through or is_exempt(was, date, rules) == is_exempt(now, date, rules)
  }

  decreases year

  claim behind_before(id, was, before, workdays, year, through)
    == behind_before(id, now, after, workdays, year, through)

  if year > before.first_year {
    only_its_past_decides_a_standing(id, was, now, before, after, workdays, through, year - 1)
    rules = before.governing(year - 1)
    prove days_due(was, rules, year - 1, through) == days_due(now, rules, year - 1, through)
    prove days_fined(id, was, rules, workdays, year - 1, through)
      == days_fined(id, now, rules, workdays, year - 1, through)
  }
}

// A new settlement takes its days off every standing from its date on, and off none before.
pub proof fn a_settlement_counts_from_its_date(
  id: HouseholdId,
  was: Household,
  now: Household,
  made: Settlement,
  charter: Charter,
  workdays: Workdays,
  through: Date,
  year: Int,
) {
  require now.details == was.details and now.periods == was.periods
  require now.settlements == was.settlements + [made]
  require made.date.year >= charter.first_year and year <= 10_000
  decreases year

  claim behind_before(id, now, charter, workdays, year, through)
    == behind_before(id, was, charter, workdays, year, through)
      - if made.date.year < year and made.date <= through { Int(made.days) } else { 0 }

  if year > charter.first_year {
    a_settlement_counts_from_its_date(id, was, now, made, charter, workdays, through, year - 1)
    rules = charter.governing(year - 1)
    prove days_due(was, rules, year - 1, through) == days_due(now, rules, year - 1, through)
    prove days_fined(id, was, rules, workdays, year - 1, through)
      == days_fined(id, now, rules, workdays, year - 1, through)
  }
}
