// Recording and withdrawing the assembly's rules.
part of book

// Whether every household stands just as it did in `before`, on each date of an earlier year.
spec fn Book.agrees_with(self, before: Book, until: Year) -> Bool {
  every id, household in before.households {
    every date: Date {
      date.year >= until
        or behind(id, @households[id], @charter, @workdays, date)
          == behind(id, household, before.charter, before.workdays, date)
    }
  }
}

// Whether no member has become liable for a day, up to today, on which they weren't in `before`.
spec fn Book.keeps_exemptions_of(self, before: Book, today: Date) -> Bool {
  every id, household in before.households {
    every date: Date {
      if date <= today and is_liable(@households[id], date, @charter.governing(date.year)) {
        is_liable(household, date, before.charter.governing(date.year))
      }
    }
  }
}

// Whether the register is as it was in `before`, but for the exemptions that are kept under
// `rules`.
spec fn Book.only_keeps_days_of(self, before: Book, rules: Rules, today: Date) -> Bool {
  was = before.charter.governing(today.year)
  @households.keys() == before.households.keys() and every id, household in before.households {
    @households[id].only_keeps_days_of(household, was, rules, today)
  }
}

// Those who would be given an exemption if these rules were to govern `year`.
pub fn Book.elders_left_out_by(self, year: Year, rules: Rules, today: Date) -> List<HouseholdId> {
  claim every id: HouseholdId {
    result.has(id)
      == (year == today.year and @households.has(id) and any date: Date {
        is_left_out(@households[id], date, @charter.governing(year), rules, today)
      })
  }

  if year != today.year { return [] }
  was = @charter.rules_for(year)
  @households.keys().filter(id => @households[id].exemption_to_keep(was, rules, today) is not none)
}

// `seen` has the rules that governed the year when the change was begun.
pub fn Book.amend(edit self, year: Year, seen: Rules, amendment: Amendment, today: Date) {
  claim @agrees_with(old self, max(year, today.year))
  claim @keeps_rules_of_finished_years(old self)
  claim @keeps_exemptions_of(old self, today)
  claim @only_keeps_days_of(old self, @charter.governing(today.year), today)
  claim @charter.keeps_amendments_of(old @charter, year)
  claim if succeeds { @charter.governing(year) == amendment.rules }
  claim succeeds
    == (year >= max(today.year, @charter.first_year)
      and amendment.agreed_on <= today
      and (old @charter).governing(year) == seen
      and not (old self).is_ahead_of(today))

  @check_the_clock(today)
  var amended = copy @charter
  amended.amend(year, amendment, today)
  check_seen(@charter.rules_for(year), seen)
  @adopt(amended, today)
  proof earlier_years_agree(self, old self, max(year, today.year), today)
  proof no_excused_day_is_lost(self, old self, today)
}

pub fn Book.withdraw(edit self, year: Year, seen: Rules, today: Date) {
  claim @agrees_with(old self, max(year, today.year))
  claim @keeps_rules_of_finished_years(old self)
  claim @keeps_exemptions_of(old self, today)
  claim @only_keeps_days_of(old self, @charter.governing(today.year), today)
  claim @charter.keeps_amendments_of(old @charter, year)
  claim if succeeds { not @charter.amendments.has(year) }
  claim succeeds
    == (year >= today.year
      and (old @charter).governing(year) == seen
      and not (old self).is_ahead_of(today))

  @check_the_clock(today)
  var amended = copy @charter
  amended.withdraw(year, today)
  check_seen(@charter.rules_for(year), seen)
  @adopt(amended, today)
  proof earlier_years_agree(self, old self, max(year, today.year), today)
  proof no_excused_day_is_lost(self, old self, today)
}

// Rules for the year under way reach back to January. If they raised the age of exemption, an elder
// could be charged for months in which they'd been told to stay home.
fn Book.adopt(edit self, amended: Charter, today: Date) {
  proved require amended.first_year == @charter.first_year
  claim identical(@charter, amended)
  claim @only_keeps_days_of(old self, amended.governing(today.year), today)

  (was, now) = (@charter.rules_for(today.year), amended.rules_for(today.year))
  ids = @households.keys()
  for at, id in ids {
    invariant identical(self, Book { ..old self, households: @households })
    invariant @households.keys() == ids
    invariant every other, before in old @households {
      if ids[..at].has(other) {
        @households[other].only_keeps_days_of(before, was, now, today)
      } else {
        @households[other] == before
      }
    }

    @households[id].keep_excused_days(was, now, today)
  }

  @charter = amended
}

proof fn earlier_years_agree(after: Book, before: Book, until: Year, today: Date) {
  require after.only_keeps_days_of(before, after.charter.governing(today.year), today)
  require identical(after.workdays, before.workdays)
  require after.charter.first_year == before.charter.first_year
  require every year: Year {
    year >= until or after.charter.governing(year) == before.charter.governing(year)
  }

  claim after.agrees_with(before, until)

  prove every id, household in before.households {
    every period in after.households[id].periods {
      household.periods.has(period) or period.from.year >= until
    }
  }

  prove every id, household in before.households {
    every date: Date {
      if date.year < until {
        behind(id, after.households[id], after.charter, after.workdays, date)
          == behind(id, household, before.charter, before.workdays, date)
      }
    }
  } by {
    reckoning.only_its_past_decides_a_standing(
      id,
      household,
      after.households[id],
      before.charter,
      after.charter,
      before.workdays,
      date,
      date.year + 1,
    )
  }
}

proof fn no_excused_day_is_lost(after: Book, before: Book, today: Date) {
  require after.only_keeps_days_of(before, after.charter.governing(today.year), today)
  require every year: Year {
    year >= today.year or after.charter.governing(year) == before.charter.governing(year)
  }

  claim after.keeps_exemptions_of(before, today)
}
