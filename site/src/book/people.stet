// Who is who, in the register and on a roll. Two names with the same key are one person's.
import ./household { Details, Household, HouseholdId }
import ./names
import ./workday { Mark, Workday, Worker }

pub type Register = Map<HouseholdId, Household>

pub spec fn holder_key(id: HouseholdId, register: Register) -> Text? {
  if register.get(id) is some(household) { names.key(household.details.holder) } else { none }
}

// Whose work a household's mark credits it with, by the name that they go by today.
pub spec fn counted(id: HouseholdId, mark: Mark, register: Register) -> Text? {
  match mark {
    :came => holder_key(id, register)
    :sent(:holder(substitute)) => holder_key(substitute, register)
    :sent(:named(name)) => names.key(name)
    :missed | :pardoned => none
  }
}

// Every holder has a name, and it's nobody else's.
pub spec fn has_distinct_holders(register: Register) -> Bool {
  every first, _ in register {
    holder_key(first, register) is not none and every second, _ in register {
      first == second or holder_key(first, register) != holder_key(second, register)
    }
  }
}

// A usual substitute is a holder of the register, or else has a name. It's never the household's
// own holder.
pub spec fn allows_usual_substitute(id: HouseholdId, details: Details, register: Register) -> Bool {
  match details.usual_substitute {
    none => true
    some(:holder(other)) => other != id and register.has(other)
    some(:named(name)) => names.key(name) is some(key) and names.key(details.holder) != key
  }
}

pub spec fn knows_usual_substitutes(register: Register) -> Bool {
  every id, household in register { allows_usual_substitute(id, household.details, register) }
}

pub spec fn is_holders_name(name: Str, register: Register) -> Bool {
  opaque

  any id, _ in register { holder_key(id, register) == names.key(name) }
}

// A usual substitute who has a holder's name is kept as that holder, and so follows a correction.
pub spec fn links_usual_substitutes(register: Register) -> Bool {
  every _, household in register {
    if household.details.usual_substitute is some(:named(name)) {
      not is_holders_name(name, register)
    }
  }
}

// If the household usually sent someone by a holder's name, it now sends that holder. Nothing else
// has changed since `before`.
pub spec fn only_links(after: Household, before: Household, register: Register) -> Bool {
  if before.details.usual_substitute is some(:named(name)) and is_holders_name(name, register) {
    after.details.usual_substitute is some(:holder(id))
      and holder_key(id, register) == names.key(name)
      and after.details.matches_but_for_substitute(before.details)
      and after == Household { ..before, details: after.details }
  } else {
    identical(after, before)
  }
}

// A workday calls and marks only households of the register. Each substitute is a holder who's in
// it too, or else has a name.
pub spec fn knows_everyone(workday: Workday, register: Register) -> Bool {
  (every id in workday.called { register.has(id) }) and every id, mark in workday.marks {
    register.has(id) and (not mark.is_work() or counted(id, mark, register) is not none)
  }
}

// No two households are credited with the work of one person, however that person was entered.
pub spec fn counts_each_person_once(workday: Workday, register: Register) -> Bool {
  every first, one in workday.marks {
    every second, other in workday.marks {
      first == second
        or not (one.is_work() and other.is_work())
        or counted(first, one, register) != counted(second, other, register)
    }
  }
}

// Either the mark credits no work, or its worker is known and is counted for no other household.
pub spec fn allows_mark(workday: Workday, id: HouseholdId, mark: Mark, register: Register) -> Bool {
  not mark.is_work()
    or (counted(id, mark, register) is not none and every other, its in workday.marks {
      other == id or counted(other, its, register) != counted(id, mark, register)
    })
}

// Who usually works for a household: its usual substitute, or else its holder.
pub spec fn usual_key(id: HouseholdId, register: Register) -> Text? {
  match register[id].details.usual_substitute {
    none => holder_key(id, register)
    some(:holder(substitute)) => holder_key(substitute, register)
    some(:named(name)) => names.key(name)
  }
}

// The mark says that the household sent its usual substitute, or that it came if it has none.
pub spec fn is_usual(mark: Mark, id: HouseholdId, register: Register) -> Bool {
  mark.is_work()
    and (mark == :came) == (register[id].details.usual_substitute is none)
    and counted(id, mark, register) == usual_key(id, register)
}

// The only change since `before` is that some who were called, and unmarked, are marked as usual.
pub spec fn adds_only_usual_marks(after: Workday, before: Workday, register: Register) -> Bool {
  after.has_call_of(before) and every id: HouseholdId {
    after.marks.get(id) == before.marks.get(id)
      or (before.called.has(id)
        and not before.marks.has(id)
        and after.marks.get(id) is some(mark)
        and is_usual(mark, id, register))
  }
}

pub spec fn at_most_marks_as_usual(
  after: Workday,
  before: Workday,
  arrival: HouseholdId,
  register: Register,
) -> Bool {
  after.has_call_of(before) and every id: HouseholdId {
    after.marks.get(id) == before.marks.get(id)
      or (id == arrival and after.marks.get(id) is some(mark) and is_usual(mark, id, register))
  }
}

// Either the household has a mark, or whoever usually works for it is counted for another.
pub spec fn is_accounted_for(workday: Workday, id: HouseholdId, register: Register) -> Bool {
  opaque

  workday.marks.has(id) or any other, mark in workday.marks {
    counted(other, mark, register) == usual_key(id, register)
  }
}

pub proof fn stays_accounted_for(
  before: Workday,
  after: Workday,
  arrival: HouseholdId,
  id: HouseholdId,
  register: Register,
) {
  require register.has(id) and register.has(arrival)
  require is_accounted_for(before, id, register)
  require at_most_marks_as_usual(after, before, arrival, register)
  require if before.marks.get(arrival) is some(mark) { is_usual(mark, arrival, register) }

  claim is_accounted_for(after, id, register)
}

pub proof fn a_new_person_counts_once(
  before: Workday,
  after: Workday,
  id: HouseholdId,
  mark: Mark,
  register: Register,
) {
  require counts_each_person_once(before, register)
  require after.marks.get(id) == mark
  require every other: HouseholdId {
    other == id or after.marks.get(other) == before.marks.get(other)
  }

  require allows_mark(before, id, mark, register)

  claim counts_each_person_once(after, register)
}

// Either the holder didn't work that day, or nobody else who did has this key.
pub spec fn allows_name(workday: Workday, id: HouseholdId, key: Str, register: Register) -> Bool {
  every credited, own in workday.marks {
    every other, mark in workday.marks {
      own.worker(credited) != some(Worker.holder(id))
        or other == credited
        or counted(other, mark, register) != key
    }
  }
}

// The rest of this file checks and keeps those rules in one pass, since a large book is checked as
// it's read.

type Keys = Map<HouseholdId, Text>

spec fn are_keys_of(keys: Keys, register: Register) -> Bool {
  every id: HouseholdId { keys.get(id) == holder_key(id, register) }
}

// The key of each holder's name, or none if a name is blank or repeated.
pub fn holder_keys(register: Register) -> Keys? {
  claim (result is not none) == has_distinct_holders(register)
  claim if result is some(keys) { are_keys_of(keys, register) }

  var keys = Keys(), holders = Map<Text, HouseholdId>()
  for id, household in register {
    invariant every done, _ in register { _rest.has(done) or keys.has(done) }
    invariant every done, key in keys {
      not _rest.has(done) and holder_key(done, register) == key and holders.get(key) == done
    }

    invariant every key, done in holders { keys.get(done) == key }

    key = try names.key(household.details.holder)
    if holders.has(key) { return none }
    holders[key] = id
    keys[id] = key
  }

  keys
}

pub fn is_sound(workday: Workday, register: Register, keys: Keys) -> Bool {
  proved require are_keys_of(keys, register)
  claim result == (knows_everyone(workday, register) and counts_each_person_once(workday, register))

  for id in workday.called {
    if not register.has(id) { return false }
  }

  var credited = Map<Text, HouseholdId>()
  for id, mark in workday.marks {
    invariant every line, done in workday.marks {
      _rest.has(line)
        or (register.has(line)
          and if done.is_work() {
            counted(line, done, register) is some(key) and credited.get(key) == line
          })
    }

    invariant every key, line in credited {
      not _rest.has(line)
        and workday.marks.get(line) is some(done)
        and counted(line, done, register) == key
    }

    if not register.has(id) { return false }
    if not mark.is_work() { continue }
    key = key_of(id, mark, keys) else return false
    if credited.has(key) { return false }
    credited[key] = id
  }

  true
}

fn key_of(id: HouseholdId, mark: Mark, keys: Keys) -> Text? {
  match try mark.worker(id) {
    :holder(holder) => keys.get(holder)
    :named(name) => names.key(name)
  }
}

// Makes each usual substitute who has a holder's name that holder.
pub fn link_usual_substitutes(edit register: Register) {
  proved require has_distinct_holders(register) and knows_usual_substitutes(register)
  claim register.keys() == (old register).keys()
  claim every id, before in old register { only_links(register[id], before, register) }
  claim every id: HouseholdId { register.has(id) == (old register).has(id) }
  claim has_distinct_holders(register) and knows_usual_substitutes(register)
  claim links_usual_substitutes(register)
  claim has_same_people(register, old register)

  // A new book registers hundreds of holders in a row, and their keys are slow to work out.
  if not register.any((_, its) => its.details.usual_substitute is some(:named(_))) { return }

  unlinked = copy register
  keys = holder_keys(unlinked) else panic("the holders are distinct")
  ids = unlinked.keys()
  for at, id in ids {
    invariant register.keys() == ids
    invariant every done in ids[..at] { only_links(register[done], unlinked[done], unlinked) }

    register[id] = linked(unlinked[id], unlinked, keys)
  }

  proof linking_keeps_the_holders(unlinked, register)
  proof holders_decide_who_is_who(unlinked, register)
  proof linking_keeps_the_rules(unlinked, register)
}

fn linked(household: Household, register: Register, keys: Keys) -> Household {
  proved require are_keys_of(keys, register)
  claim only_links(result, household, register)

  some(:named(name)) = household.details.usual_substitute else return household
  key = names.key(name)
  for id, _ in register {
    if keys[id] == key {
      return Household {
        ..household,
        details: Details { ..household.details, usual_substitute: :holder(id) },
      }
    }
  }

  household
}

// Any roll counts the same people by either register.
pub spec fn has_same_people(one: Register, other: Register) -> Bool {
  every workday: Workday {
    knows_everyone(workday, one) == knows_everyone(workday, other)
      and counts_each_person_once(workday, one) == counts_each_person_once(workday, other)
  }
}

spec fn has_same_holders(one: Register, other: Register) -> Bool {
  every id: HouseholdId {
    one.has(id) == other.has(id) and holder_key(id, one) == holder_key(id, other)
  }
}

proof fn linking_keeps_the_holders(before: Register, after: Register) {
  require after.keys() == before.keys()
  require every id, was in before { only_links(after[id], was, before) }

  claim has_same_holders(after, before)
}

proof fn holders_decide_who_is_who(before: Register, after: Register) {
  require has_same_holders(after, before)

  claim has_same_people(after, before)
  claim has_distinct_holders(after) == has_distinct_holders(before)
  claim every name: Text {
    is_holders_name(name, after) == is_holders_name(name, before)
  }

  prove every id: HouseholdId {
    every mark: Mark { counted(id, mark, after) == counted(id, mark, before) }
  }
}

proof fn linking_keeps_the_rules(before: Register, after: Register) {
  require has_same_holders(after, before) and knows_usual_substitutes(before)
  require every name: Text {
    is_holders_name(name, after) == is_holders_name(name, before)
  }

  require every id, was in before { only_links(after[id], was, before) }

  claim every id, was in before { only_links(after[id], was, after) }
  claim knows_usual_substitutes(after)
  claim links_usual_substitutes(after)
}
