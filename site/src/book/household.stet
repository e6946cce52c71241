// A household of the register, and the dates on which it owes work or is excused.
import json { Json }
import time { Date, Year }
import ./charter { Rules }
import ./settlement { Settlement }
import ./workday { Worker }

pub type HouseholdId = Int where it >= 1

// The days that a household owed when it entered the book. They're negative if it was ahead.
pub type Opening = Int where -9999 <= it <= 9999

// Someone who is away can't be called, but goes on owing.
pub table Reason | is_exemption: Bool {
  office         | true
  age            | true
  illness        | true
  away           | false
}

pub Reason is Json

// A period includes both of its dates. With no `until`, it hasn't ended.
pub data Period is Json { reason: Reason, note: Text = "", from: Date, until: Date? = none }
  where from <= (until else from)

pub fn Period.covers(self, date: Date) -> Bool { @from <= date <= (@until else date) }

// The first and last of its days that fall from `first` through `last`, if any does.
pub fn Period.part_within(self, first: Date, last: Date) -> (Date, Date)? {
  claim every date: Date {
    (result is some((from, until)) and from <= date <= until)
      == (first <= date <= last and @covers(date))
  }

  claim if result is some((from, until)) { from <= until }

  (from, until) = (max(@from, first), min(@until else last, last))
  if from <= until { (from, until) } else { none }
}

// What the register says of a household. It's a member on the days that it joins and leaves.
pub data Details is Json {
  holder: Text,
  barrio: Text = "",
  born: Date? = none,
  joined: Date,
  left: Date? = none,
  opening: Opening = 0,
  usual_substitute: Worker? = none,
} where joined <= (left else joined)

// These differ in nothing, unless it's the usual substitute.
pub spec fn Details.matches_but_for_substitute(self, other: Details) -> Bool {
  self == Details { ..other, usual_substitute: @usual_substitute }
}

pub type Figure = carried | owed | given | settled | standing

// A figure that the household contests, so that the year's account gives the dates behind it.
pub data Dispute is Json { year: Year, figure: Figure, note: Text = "" }

pub spec fn are_apart(one: Dispute, other: Dispute) -> Bool {
  one.year != other.year or one.figure != other.figure
}

pub data Household is Json {
  details: Details,
  periods: List<Period> = [],
  disputes: List<Dispute> = [],
  // These are in the order that they were recorded, and two may be alike.
  settlements: List<Settlement> = [],
}

// No figure of any one year is disputed twice.
pub fn Household.has_distinct_disputes(self) -> Bool {
  every later in 0..@disputes.size {
    every earlier in 0..later {
      @disputes[earlier].year != @disputes[later].year
        or @disputes[earlier].figure != @disputes[later].figure
    }
  }
}

pub proof fn a_new_dispute_is_distinct(before: Household, after: Household, dispute: Dispute) {
  require before.has_distinct_disputes() and after.disputes == before.disputes + [dispute]
  require every other in before.disputes { are_apart(other, dispute) }

  claim after.has_distinct_disputes()
}

// The dispute over the same figure of the same year.
pub fn Household.dispute_like(self, dispute: Dispute) -> Dispute? {
  claim if result is some(found) { @disputes.has(found) and not are_apart(found, dispute) }
  claim if @has_distinct_disputes() {
    every other in @disputes { are_apart(other, dispute) or result == other }
  }

  @disputes.first_where(other => (other.year, other.figure) == (dispute.year, dispute.figure))
}

pub fn Household.settles_from(self, first_year: Year) -> Bool {
  @settlements.all(settlement => settlement.date.year >= first_year)
}

pub fn Household.last_settled_on(self) -> Date? {
  claim if result is some(last) {
    any settlement in @settlements { settlement.date == last }
  }

  claim every settlement in @settlements { result is some(last) and settlement.date <= last }

  @settlements.map(settlement => settlement.date).max()
}

pub fn Household.is_member_on(self, date: Date) -> Bool {
  @details.joined <= date <= (@details.left else date)
}

// Someone who was born on February 29 has their birthday on March 1 in other years.
pub fn age_on(born: Date, date: Date) -> Int {
  years = date.year - born.year
  if (date.month, date.day) < (born.month, born.day) { years - 1 } else { years }
}

fn birthday_in(born: Date, year: Year) -> Date {
  Date.of(year, born.month, born.day) else Date { year, month: 3, day: 1 }
}

// The birthday from which age excuses the holder, if it falls in this year.
pub fn Household.excusing_birthday(self, year: Year, rules: Rules) -> Date? {
  claim if result is some(birthday) {
    birthday.year == year
      and every date: Date { is_old_enough(self, date, rules) == (birthday <= date) }
  }

  claim (result is not none)
    == (@details.born is some(born) and rules.excused_age is some(age) and born.year + age == year)

  (born, age) = (try @details.born, try rules.excused_age)
  if born.year + age == year { birthday_in(born, year) } else { none }
}

pub fn Household.is_elder_on(self, date: Date, rules: Rules) -> Bool {
  @details.born is some(born) and rules.excused_age is some(age) and age_on(born, date) >= age
}

// If a change of this year's rules would take back a day on which a member was excused for age,
// this is the exemption that keeps their days.
pub fn Household.exemption_to_keep(self, was: Rules, now: Rules, today: Date) -> Period? {
  claim (result is not none) == any date: Date { is_left_out(self, date, was, now, today) }
  claim every period: Period { (result == period) == is_kept(period, self, was, now, today) }

  born = try @details.born
  year = today.year
  birthday = birthday_in(born, year)

  // Age first excused them as their year began, or else on their birthday.
  start = max(Date { year, month: 1, day: 1 }, @details.joined)
  from = if @is_elder_on(start, was) { start } else { birthday }
  is_lost = from <= today
    and @is_member_on(from)
    and @is_elder_on(from, was)
    and not @is_elder_on(from, now)
  if is_lost { Period { reason: :age, from, until: today } } else { none }
}

pub fn Household.keep_excused_days(edit self, was: Rules, now: Rules, today: Date) {
  claim @only_keeps_days_of(old self, was, now, today)

  if @exemption_to_keep(was, now, today) is some(period) { @replace_period(none, period) }
}

// Adds a period, removes one, or puts one in the place of another.
pub fn Household.replace_period(edit self, before: Period?, after: Period?) {
  claim self == Household { ..old self, periods: @periods }
  claim every period: Period {
    @periods.has(period) == (period == after or (period != before and (old @periods).has(period)))
  }

  @periods.retain(period => period != before and period != after)
  if after is some(period) { @periods.push(period) }
  @periods.sort_by(period => period.from)
}

// Why the household is excused on a date, if it is. `rules` are those of that date's year.
pub fn Household.exemption_on(self, date: Date, rules: Rules) -> Reason? {
  claim (result is not none) == is_exempt(self, date, rules)
  claim result != some(Reason.away)

  if @is_elder_on(date, rules) { return :age }
  @periods.first_where(period => period.reason.is_exemption and period.covers(date))?.reason
}

// Whether the household is excused on any day from `first` through `last`, in the year of `rules`.
pub fn Household.is_exempt_within(self, first: Date, last: Date, rules: Rules) -> Bool {
  require first <= last
  claim result == any date: Date { first <= date <= last and is_exempt(self, date, rules) }

  @is_elder_on(last, rules) or @periods.any(period => {
    period.reason.is_exemption and period.part_within(first, last) is not none
  })
}

pub fn Household.is_away_on(self, date: Date) -> Bool {
  @periods.any(period => period.reason == :away and period.covers(date))
}

// Why a member can't be called on a date, whether it's excused or only away.
pub fn Household.absence_on(self, date: Date, rules: Rules) -> Reason? {
  claim (result is some(reason) and reason != :away)
    == (is_member(self, date) and is_exempt(self, date, rules))
  claim (result == some(Reason.away))
    == (is_member(self, date) and not is_exempt(self, date, rules) and @is_away_on(date))

  if not @is_member_on(date) { return none }
  if @exemption_on(date, rules) is some(reason) { return reason }
  if @is_away_on(date) { :away } else { none }
}

// What the claims mean by an exemption. It's written apart from the code above, and calls none of
// it, so that one slip can't change both.
pub spec fn is_exempt(household: Household, date: Date, rules: Rules) -> Bool {
  is_old_enough(household, date, rules) or any period in household.periods {
    period.reason != :away
      and not (date < period.from)
      and not (period.until is some(last) and last < date)
  }
}

spec fn is_old_enough(household: Household, date: Date, rules: Rules) -> Bool {
  household.details.born is some(born)
    and rules.excused_age is some(age)
    and (born.year + age, born.month, born.day) <= (date.year, date.month, date.day)
}

pub spec fn is_member(household: Household, date: Date) -> Bool {
  household.details.joined <= date and not (household.details.left is some(last) and last < date)
}

// On this day of the year so far, a member is excused for age.
spec fn is_spared(household: Household, date: Date, rules: Rules, today: Date) -> Bool {
  date.year == today.year
    and date <= today
    and is_member(household, date)
    and is_old_enough(household, date, rules)
}

pub spec fn is_left_out(
  household: Household,
  date: Date,
  was: Rules,
  now: Rules,
  today: Date,
) -> Bool {
  is_spared(household, date, was, today) and not is_old_enough(household, date, now)
}

// The member would lose a day, and this runs from the first that they were spared, through today.
spec fn is_kept(period: Period, household: Household, was: Rules, now: Rules, today: Date) -> Bool {
  (any date: Date { is_left_out(household, date, was, now, today) })
    and period.reason == :age
    and period.note == ""
    and period.until == today
    and is_spared(household, period.from, was, today)
    and every date: Date {
      if is_spared(household, date, was, today) { period.from <= date }
    }
}

// The only change since `before` is that the household has gained the exemption that it keeps.
pub spec fn Household.only_keeps_days_of(
  self,
  before: Household,
  was: Rules,
  now: Rules,
  today: Date,
) -> Bool {
  loses_no_day = every date: Date {
    if is_left_out(before, date, was, now, today) { is_exempt(self, date, now) }
  }

  loses_no_day and self == Household { ..before, periods: @periods } and every period: Period {
    @periods.has(period) == (before.periods.has(period) or is_kept(period, before, was, now, today))
  }
}
