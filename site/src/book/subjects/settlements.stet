// Recording and removing days that are paid for or forgiven.
part of book

spec fn settlements_of(id: HouseholdId, register: Register) -> [Settlement] {
  if register.get(id) is some(household) { household.settlements } else { [] }
}

// Whether the household owes this many days at the end of the date, and of the date of each of its
// later settlements.
spec fn Book.owes_from(self, id: HouseholdId, date: Date, days: Int) -> Bool {
  @standing(id, date) >= days and every later in @households[id].settlements {
    later.date <= date or @standing(id, later.date) >= days
  }
}

// The most days that a household could settle on a date.
fn Book.days_to_settle(self, id: HouseholdId, date: Date) -> Int {
  proved require @households.has(id)
  claim result >= 0
  claim every days: Int {
    if days >= 1 { (days <= result) == @owes_from(id, date, days) }
  }

  var most = @behind_on(id, date)
  for later in @households[id].settlements {
    if later.date > date { most = min(most, @behind_on(id, later.date)) }
  }

  max(0, most)
}

// A payment's price is the one that the secretary was shown.
pub fn Book.record_settlement(
  edit self,
  id: HouseholdId,
  date: Date,
  days: Int,
  means: Means,
  today: Date,
) {
  spec was = old @households[id]
  claim succeeds
    == (old @households.has(id)
      and days >= 1
      and was.details.joined <= date <= today
      and date.year >= @charter.first_year
      and (old self).owes_from(id, date, days)
      and match means {
        :payment(price, _) => @charter.governing(date.year).price == price
        :forgiveness(reason) => not reason.is_blank()
      })

  claim if succeeds {
    @households[id] == Household { ..was, settlements: @households[id].settlements }
  }

  claim if succeeds {
    @households[id].settlements.last() is some(made)
      and (made.date, Int(made.days), made.means) == (date, days, means)
      and @households[id].settlements == was.settlements + [made]
  }

  claim @keeps_households_of(old self, id)

  // The days come off from their date, and no other standing changes.
  claim every other, _ in old @households {
    every when: Date {
      @standing(other, when)
        == (old self).standing(other, when)
          - if succeeds and other == id and when >= date { days } else { 0 }
    }
  }

  // Nobody is left ahead, on this date or on that of a later settlement.
  claim if succeeds { @owes_from(id, date, 0) }

  joined = (@households.get(id) else fail Refusal.gone).details.joined
  if days < 1 { fail Refusal.no_days }
  if date > today { fail Refusal.after_today }
  if date.year < @charter.first_year { fail Refusal.before_the_book }
  if date < joined { fail Refusal.before_joining(joined) }
  if means.lacks_reason() { fail Refusal.reason_is_blank }
  if means is :payment(seen, _) {
    price = @charter.rules_for(date.year).price else fail Refusal.no_price(date.year)
    check_seen(price, seen)
  }

  most = @days_to_settle(id, date)
  if days > most { fail Refusal.in_advance(most) }
  settlement = Settlement { date, days, means }
  spec made = settlement
  @households[id].settlements.push(settlement)
  prove every when: Date {
    @standing(id, when) == (old self).standing(id, when) - if when >= date { days } else { 0 }
  } by {
    reckoning.a_settlement_counts_from_its_date(
      id,
      was,
      @households[id],
      made,
      @charter,
      @workdays,
      when,
      when.year + 1,
    )
  }
}

// Of two settlements that are alike, this removes just one.
pub fn Book.remove_settlement(edit self, id: HouseholdId, settlement: Settlement) {
  spec was = old @households[id]
  claim succeeds == settlements_of(id, old @households).has(settlement)
  claim if succeeds {
    @households[id] == Household { ..was, settlements: @households[id].settlements }
  }

  claim if succeeds {
    is_permutation(@households[id].settlements + [settlement], was.settlements)
  }

  claim @keeps_households_of(old self, id)

  edit household = @households.get(id) else fail Refusal.gone
  at = household.settlements.find(settlement) else fail Refusal.gone
  household.settlements.remove(at)
}
