// Offices, other exemptions and time away.
part of book

// The members who are exempt on a date, and why.
pub fn Book.exempt_on(self, date: Date) -> Map<HouseholdId, Reason> {
  rules = @charter.rules_for(date.year)
  Map.of_pairs(@households.filter_map((id, household) => {
    if household.is_member_on(date) {
      some((id, try household.exemption_on(date, rules)))
    } else {
      none
    }
  }))
}

// Adds a period, removes one, or puts one in the place of the one that was `seen`.
pub fn Book.replace_period(edit self, id: HouseholdId, seen: Period?, after: Period?) {
  spec was = old @households[id]
  claim succeeds
    == (old @households.has(id) and if seen is some(before) { was.periods.has(before) })
  claim if succeeds {
    @households[id] == Household { ..was, periods: @households[id].periods }
  }

  claim if succeeds {
    every period: Period {
      @households[id].periods.has(period)
        == (period == after or (period != seen and was.periods.has(period)))
    }
  }

  claim @keeps_households_of(old self, id)

  edit household = @households.get(id) else fail Refusal.gone
  if seen is not none {
    check_seen(household.periods.first_where(found => found == seen), seen)
  }

  household.replace_period(seen, after)
}
