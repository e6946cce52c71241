// The rules that the assembly has agreed, and the years that each set of them governs.
import json { Json }
import time { Date, Month, Year }
import ./refusal { Refusal }

// A year has no more Sundays than this, give or take one.
pub type Quota = Int where 0 <= it <= 52
pub type Age = Int where 18 <= it <= 120
pub type Fine = Int where 0 <= it <= 5
pub type Rest = Int where 0 <= it <= 365
pub type Price = Int where 1 <= it <= 100_000

type MonthCount = Int where 0 <= it <= 12

pub const months: List<Month> = [1, 2, 3, 4, 5, 6, 7, 8, 9, 10, 11, 12]

pub data Rules is Json {
  days_per_year: Quota,
  // A holder is excused from this birthday on. With none, nobody is excused by their birth date.
  excused_age: Age?,
  // The extra days that are owed for missing a workday.
  fine: Fine,
  // A household isn't proposed within this many days of another workday of its own.
  rest_days: Rest,
  // The pesos that pay for one day. With none, no day can be paid for.
  price: Price? = none,
}

// The days that fall due on the first of a month. They're spread evenly, starting with January.
pub fn Rules.days_due_in(self, month: Month) -> Int {
  claim 0 <= result <= 5

  @days_due_by(month) - @days_due_by(month - 1)
}

fn Rules.days_due_by(self, count: MonthCount) -> Int { (@days_per_year * count + 11) / 12 }

pub proof fn the_months_add_up_to_the_year(rules: Rules) {
  claim months.sum(month => rules.days_due_in(month)) == rules.days_per_year
}

pub data Amendment is Json { rules: Rules, agreed_on: Date }

pub type Charter {
  pub readonly first_year: Year,
  pub readonly first_rules: Rules,
  // Each amendment is kept under the first year that it governs.
  pub readonly amendments: Map<Year, Amendment>,
}
  // allow(slow-guard): this visits each amendment once.
  claim every year, _ in @amendments { year >= @first_year }

pub Charter is Json

pub fn Charter.new(first_year: Year, first_rules: Rules) -> Charter {
  Charter { first_year, first_rules, amendments: Map() }
}

// A year is governed by the latest amendment that has begun by then, or else by the first rules.
pub fn Charter.rules_for(self, year: Year) -> Rules {
  claim result == @governing(year)

  // This goes by the amendments and not the years, since it's asked of every year up to a job's.
  var latest: Year? = none
  for start, _ in @amendments {
    if start <= year and (latest else start) <= start { latest = start }
  }

  proof carries_on(self, latest, year)
  if latest is some(start) { @amendments[start].rules } else { @first_rules }
}

// The rules carry on through the years in which no amendment begins.
proof fn carries_on(charter: Charter, latest: Year?, year: Int) {
  require year <= 9999
  require if latest is some(start) { start <= year and charter.amendments.has(start) }
  require every other, _ in charter.amendments {
    other > year or (latest is some(start) and other <= start)
  }

  decreases year

  claim charter.governing(year)
    == if latest is some(start) { charter.amendments[start].rules } else { charter.first_rules }

  if year >= charter.first_year and not charter.amendments.has(year) {
    carries_on(charter, latest, year - 1)
  }
}

pub spec fn Charter.governing(self, year: Int) -> Rules {
  decreases year

  if year < @first_year or year > 9999 { return @first_rules }
  if @amendments.get(year) is some(amendment) { amendment.rules } else { @governing(year - 1) }
}

// A run of years under one set of rules. The first rules have no date, and the latest have no end.
pub data Era { first_year: Year, last_year: Int?, rules: Rules, agreed_on: Date? }

pub fn Charter.eras(self) -> List<Era> {
  var starts = @amendments.keys().sorted()
  if not starts.has(@first_year) { starts.insert(0, @first_year) }
  List.filled_by(starts.size, at => Era {
    first_year: starts[at],
    last_year: starts.get(at + 1).map(next => next - 1),
    rules: @rules_for(starts[at]),
    agreed_on: @amendments.get(starts[at])?.agreed_on,
  })
}

// Whether the rules that begin in every year but this one are just as they were in `before`.
pub spec fn Charter.keeps_amendments_of(self, before: Charter, but: Year) -> Bool {
  @first_rules == before.first_rules and every other: Year {
    other == but or @amendments.get(other) == before.amendments.get(other)
  }
}

// Adopts new rules from January of `year`, in place of any amendment that was to begin then.
pub fn Charter.amend(edit self, year: Year, amendment: Amendment, today: Date) {
  claim succeeds == (year >= max(today.year, @first_year) and amendment.agreed_on <= today)
  claim if succeeds { @governing(year) == amendment.rules } else { identical(self, old self) }
  claim @keeps_amendments_of(old self, year)
  claim @first_year == old @first_year
  claim every earlier: Year {
    if earlier < max(year, today.year) { @governing(earlier) == (old self).governing(earlier) }
  }

  if year < max(today.year, @first_year) { fail Refusal.year_is_over }
  if amendment.agreed_on > today { fail Refusal.agreed_in_future }
  @amendments[year] = amendment
}

// Takes back the amendment that begins in `year`, so that the rules before it carry on.
pub fn Charter.withdraw(edit self, year: Year, today: Date) {
  claim succeeds == (year >= today.year)
  claim if succeeds { not @amendments.has(year) } else { identical(self, old self) }
  claim @keeps_amendments_of(old self, year)
  claim @first_year == old @first_year
  claim every earlier: Year {
    if earlier < max(year, today.year) { @governing(earlier) == (old self).governing(earlier) }
  }

  if year < today.year { fail Refusal.year_is_over }
  @amendments.swap_remove(year)
}
