// Who is who, in the register and on a roll. Two names with the same key are one person's.
import ./household { Household, HouseholdId }
import ./names
import ./workday { Mark, Workday, Worker }

pub type Register = Map<HouseholdId, Household>

pub spec fn holder_key(id: HouseholdId, register: Register) -> Text? {
  if register.get(id) is some(household) { names.key(household.details.holder) } else { none }
}

// Whose work a household's mark credits it with, by the name that they go by today.
pub spec fn counted(id: HouseholdId, mark: Mark, register: Register) -> Text? {
  match mark {
    :came => holder_key(id, register)
    :sent(:holder(substitute)) => holder_key(substitute, register)
    :sent(:named(name)) => names.key(name)
    :missed | :pardoned => none
  }
}

// Every holder has a name, and it's nobody else's.
pub spec fn has_distinct_holders(register: Register) -> Bool {
  every first, _ in register {
    holder_key(first, register) is not none and every second, _ in register {
      first == second or holder_key(first, register) != holder_key(second, register)
    }
  }
}

pub spec fn is_holders_name(name: Str, register: Register) -> Bool {
  opaque

  any id, _ in register { holder_key(id, register) == names.key(name) }
}

// A workday calls and marks only households of the register. Each substitute is a holder who's in
// it too, or else has a name.
pub spec fn knows_everyone(workday: Workday, register: Register) -> Bool {
  (every id in workday.called { register.has(id) }) and every id, mark in workday.marks {
    register.has(id) and (not mark.is_work() or counted(id, mark, register) is not none)
  }
}

// No two households are credited with the work of one person, however that person was entered.
pub spec fn counts_each_person_once(workday: Workday, register: Register) -> Bool {
  every first, one in workday.marks {
    every second, other in workday.marks {
      first == second
        or not (one.is_work() and other.is_work())
        or counted(first, one, register) != counted(second, other, register)
    }
  }
}

// Either the mark credits no work, or its worker is known and is counted for no other household.
pub spec fn allows_mark(workday: Workday, id: HouseholdId, mark: Mark, register: Register) -> Bool {
  not mark.is_work()
    or (counted(id, mark, register) is not none and every other, its in workday.marks {
      other == id or counted(other, its, register) != counted(id, mark, register)
    })
}

pub proof fn a_new_person_counts_once(
  before: Workday,
  after: Workday,
  id: HouseholdId,
  mark: Mark,
  register: Register,
) {
  require counts_each_person_once(before, register)
  require after.marks.get(id) == mark
  require every other: HouseholdId {
    other == id or after.marks.get(other) == before.marks.get(other)
  }

  require allows_mark(before, id, mark, register)

  claim counts_each_person_once(after, register)
}

// Either the holder didn't work that day, or nobody else who did has this key.
pub spec fn allows_name(workday: Workday, id: HouseholdId, key: Str, register: Register) -> Bool {
  every credited, own in workday.marks {
    every other, mark in workday.marks {
      own.worker(credited) != some(Worker.holder(id))
        or other == credited
        or counted(other, mark, register) != key
    }
  }
}

// Any roll counts the same people by either register.
pub spec fn has_same_people(one: Register, other: Register) -> Bool {
  every workday: Workday {
    knows_everyone(workday, one) == knows_everyone(workday, other)
      and counts_each_person_once(workday, one) == counts_each_person_once(workday, other)
  }
}

pub spec fn has_same_holders(one: Register, other: Register) -> Bool {
  every id: HouseholdId {
    one.has(id) == other.has(id) and holder_key(id, one) == holder_key(id, other)
  }
}

pub proof fn holders_decide_who_is_who(before: Register, after: Register) {
  require has_same_holders(after, before)

  claim has_same_people(after, before)
  claim has_distinct_holders(after) == has_distinct_holders(before)
  claim every name: Text {
    is_holders_name(name, after) == is_holders_name(name, before)
  }

  prove every id: HouseholdId {
    every mark: Mark { counted(id, mark, after) == counted(id, mark, before) }
  }
}

spec fn has_same_holders_but(absent: HouseholdId, one: Register, other: Register) -> Bool {
  every id: HouseholdId {
    id == absent or (one.has(id) == other.has(id) and holder_key(id, one) == holder_key(id, other))
  }
}

pub proof fn removing_a_holder_frees_their_name(
  before: Register,
  after: Register,
  removed: HouseholdId,
) {
  require has_distinct_holders(before) and before.has(removed) and not after.has(removed)
  require has_same_holders_but(removed, after, before)

  claim has_distinct_holders(after)
  claim not is_holders_name(before[removed].details.holder, after)
  claim every name: Text {
    if is_holders_name(name, after) { is_holders_name(name, before) }
  }
}

pub proof fn an_absent_holder_changes_no_count(
  workday: Workday,
  absent: HouseholdId,
  before: Register,
  after: Register,
) {
  require counts_each_person_once(workday, before) and has_same_holders_but(absent, after, before)
  require every line, mark in workday.marks { line != absent and mark != :sent(:holder(absent)) }

  claim counts_each_person_once(workday, after)
}

// The rest of this file checks those rules in one pass, since a large book is checked as
// it's read.

pub type Keys = Map<HouseholdId, Text>

pub spec fn are_keys_of(keys: Keys, register: Register) -> Bool {
  every id: HouseholdId { keys.get(id) == holder_key(id, register) }
}

// The key of each holder's name, or none if a name is blank or repeated.
pub fn holder_keys(register: Register) -> Keys? {
  claim (result is not none) == has_distinct_holders(register)
  claim if result is some(keys) { are_keys_of(keys, register) }

  var keys = Keys(), holders = Map<Text, HouseholdId>()
  for id, household in register {
    invariant every done, _ in register { _rest.has(done) or keys.has(done) }
    invariant every done, key in keys {
      not _rest.has(done) and holder_key(done, register) == key and holders.get(key) == done
    }

    invariant every key, done in holders { keys.get(done) == key }

    key = try names.key(household.details.holder)
    if holders.has(key) { return none }
    holders[key] = id
    keys[id] = key
  }

  keys
}

pub fn is_sound(workday: Workday, register: Register, keys: Keys) -> Bool {
  proved require are_keys_of(keys, register)
  claim result == (knows_everyone(workday, register) and counts_each_person_once(workday, register))

  for id in workday.called {
    if not register.has(id) { return false }
  }

  var credited = Map<Text, HouseholdId>()
  for id, mark in workday.marks {
    invariant every line, done in workday.marks {
      _rest.has(line)
        or (register.has(line)
          and if done.is_work() {
            counted(line, done, register) is some(key) and credited.get(key) == line
          })
    }

    invariant every key, line in credited {
      not _rest.has(line)
        and workday.marks.get(line) is some(done)
        and counted(line, done, register) == key
    }

    if not register.has(id) { return false }
    if not mark.is_work() { continue }
    key = key_of(id, mark, keys) else return false
    if credited.has(key) { return false }
    credited[key] = id
  }

  true
}

fn key_of(id: HouseholdId, mark: Mark, keys: Keys) -> Text? {
  match try mark.worker(id) {
    :holder(holder) => keys.get(holder)
    :named(name) => names.key(name)
  }
}
