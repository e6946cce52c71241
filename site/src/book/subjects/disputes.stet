// The figures that households contest.
part of book

// A figure has one dispute at a time, so a second takes the place of the first.
pub fn Book.raise_dispute(edit self, id: HouseholdId, dispute: Dispute, seen: Dispute? = none) {
  spec was = old @households[id]
  claim succeeds
    == (old @households.has(id)
      and every other in was.disputes { are_apart(other, dispute) or other == seen })

  claim if succeeds {
    @households[id] == Household { ..was, disputes: @households[id].disputes }
  }

  claim if succeeds {
    every other: Dispute {
      @households[id].disputes.has(other)
        == (other == dispute or (was.disputes.has(other) and are_apart(other, dispute)))
    }
  }

  claim @keeps_households_of(old self, id)

  found = @households.get(id)?.dispute_like(dispute)
  if found is not none { check_seen(found, seen) }
  @resolve_dispute(id, dispute)
  spec before = @households
  prove every other in before[id].disputes { are_apart(other, dispute) }
  @households[id].disputes.push(dispute)
  proof a_new_dispute_is_distinct(before[id], @households[id], dispute)
  prove every other: HouseholdId {
    people.holder_key(other, @households) == people.holder_key(other, before)
  }

  prove every name: Text {
    people.is_holders_name(name, @households) == people.is_holders_name(name, before)
  }
}

pub fn Book.resolve_dispute(edit self, id: HouseholdId, dispute: Dispute) {
  spec was = old @households[id]
  claim succeeds == old @households.has(id)
  claim if succeeds {
    @households[id] == Household { ..was, disputes: @households[id].disputes }
  }

  claim if succeeds {
    every other: Dispute {
      @households[id].disputes.has(other) == (was.disputes.has(other) and are_apart(other, dispute))
    }
  }

  claim @keeps_households_of(old self, id)

  edit household = @households.get(id) else fail Refusal.gone
  household.disputes.retain(other => (other.year, other.figure) != (dispute.year, dispute.figure))
}
