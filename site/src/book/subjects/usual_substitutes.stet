// The person whom a household usually sends. One who's a holder is linked to their household, and
// anyone else is kept by name. Sending them is in rest_of_crew.stet.
part of book

pub fn Book.usual_substitute_name(self, details: Details) -> Text? {
  @name_of(try details.usual_substitute)
}

// Who may be named

// A usual substitute is a holder of the register, or else has a name. It's never the household's
// own holder.
spec fn allows_usual_substitute(id: HouseholdId, details: Details, register: Register) -> Bool {
  match details.usual_substitute {
    none => true
    some(:holder(other)) => other != id and register.has(other)
    some(:named(name)) => names.key(name) is some(key) and names.key(details.holder) != key
  }
}

spec fn knows_usual_substitutes(register: Register) -> Bool {
  every id, household in register { allows_usual_substitute(id, household.details, register) }
}

fn usual_substitute_refusal(id: HouseholdId, details: Details, register: Register) -> Refusal? {
  claim (result is none) == allows_usual_substitute(id, details, register)

  match try details.usual_substitute {
    :holder(other) if not register.has(other) => :gone
    :holder(other) if other == id => :sends_own_holder
    :named(name) if names.key(name) is none => :name_is_blank
    :named(name) if names.key(name) == names.key(details.holder) => :sends_own_holder
    else => none
  }
}

// Linking, when a holder comes to have the name

// A usual substitute who has a holder's name is kept as that holder, and so follows a correction.
spec fn links_usual_substitutes(register: Register) -> Bool {
  every _, household in register {
    if household.details.usual_substitute is some(:named(name)) {
      not people.is_holders_name(name, register)
    }
  }
}

// If the household usually sent someone by a holder's name, it now sends that holder. Nothing else
// has changed since `before`.
spec fn only_links(after: Household, before: Household, register: Register) -> Bool {
  if before.details.usual_substitute is some(:named(name))
      and people.is_holders_name(name, register) {
    after.details.usual_substitute is some(:holder(id))
      and people.holder_key(id, register) == names.key(name)
      and after.details.matches_but_for_substitute(before.details)
      and after == Household { ..before, details: after.details }
  } else {
    identical(after, before)
  }
}

// Whether every household but this one is as it was in `before`, with none added or removed, except
// that a usual substitute who now has a holder's name has become that holder.
spec fn Book.only_links_households_of(self, before: Book, but: HouseholdId) -> Bool {
  (every other: HouseholdId {
    other == but or @households.has(other) == before.households.has(other)
  })
    and every other, was in before.households {
      other == but or only_links(@households[other], was, @households)
    }
}

// Makes each usual substitute who has a holder's name that holder.
fn link_usual_substitutes(edit register: Register) {
  proved require people.has_distinct_holders(register) and knows_usual_substitutes(register)
  claim register.keys() == (old register).keys()
  claim every id, before in old register { only_links(register[id], before, register) }
  claim every id: HouseholdId { register.has(id) == (old register).has(id) }
  claim people.has_distinct_holders(register) and knows_usual_substitutes(register)
  claim links_usual_substitutes(register)
  claim people.has_same_people(register, old register)

  // A new book registers hundreds of holders in a row, and their keys are slow to work out.
  if not register.any((_, its) => its.details.usual_substitute is some(:named(_))) { return }

  unlinked = copy register
  keys = people.holder_keys(unlinked) else panic("the holders are distinct")
  ids = unlinked.keys()
  for at, id in ids {
    invariant register.keys() == ids
    invariant every done in ids[..at] { only_links(register[done], unlinked[done], unlinked) }

    register[id] = linked(unlinked[id], unlinked, keys)
  }

  proof linking_keeps_the_holders(unlinked, register)
  proof people.holders_decide_who_is_who(unlinked, register)
  proof linking_keeps_the_rules(unlinked, register)
}

fn linked(household: Household, register: Register, keys: people.Keys) -> Household {
  proved require people.are_keys_of(keys, register)
  claim only_links(result, household, register)

  some(:named(name)) = household.details.usual_substitute else return household
  key = names.key(name)
  for id, _ in register {
    if keys[id] == key {
      return Household {
        ..household,
        details: Details { ..household.details, usual_substitute: :holder(id) },
      }
    }
  }

  household
}

proof fn linking_keeps_the_holders(before: Register, after: Register) {
  require after.keys() == before.keys()
  require every id, was in before { only_links(after[id], was, before) }

  claim people.has_same_holders(after, before)
}

proof fn linking_keeps_the_rules(before: Register, after: Register) {
  require people.has_same_holders(after, before) and knows_usual_substitutes(before)
  require every name: Text {
    people.is_holders_name(name, after) == people.is_holders_name(name, before)
  }

  require every id, was in before { only_links(after[id], was, before) }

  claim every id, was in before { only_links(after[id], was, after) }
  claim knows_usual_substitutes(after)
  claim links_usual_substitutes(after)
}

// Unlinking, when the holder's household is removed

// If the household usually sent a holder who has been removed, it still sends them, by name.
// Nothing else has changed since `before`.
spec fn only_unlinks(
  after: Household,
  before: Household,
  removed: HouseholdId,
  name: Text,
) -> Bool {
  if before.details.usual_substitute == some(Worker.holder(removed)) {
    after.details.usual_substitute == some(Worker.named(name))
      and after.details.matches_but_for_substitute(before.details)
      and after == Household { ..before, details: after.details }
  } else {
    identical(after, before)
  }
}

fn unlink_usual_substitutes(edit register: Register, removed: HouseholdId, name: Text) {
  claim register.keys() == (old register).keys()
  claim every id, before in old register { only_unlinks(register[id], before, removed, name) }

  ids = register.keys()
  for at, id in ids {
    invariant register.keys() == ids
    invariant every other, before in old register {
      if ids[..at].has(other) {
        only_unlinks(register[other], before, removed, name)
      } else {
        identical(register[other], before)
      }
    }

    if register[id].details.usual_substitute == some(Worker.holder(removed)) {
      register[id].details.usual_substitute = :named(name)
    }
  }
}
