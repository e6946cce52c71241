// Adding, correcting and removing households.
part of book

// Whether every household but this one is just as it was in `before`, with none added or removed.
spec fn Book.keeps_households_of(self, before: Book, but: HouseholdId) -> Bool {
  every other: HouseholdId {
    other == but or identical(@households.get(other), before.households.get(other))
  }
}

// Whether a name isn't blank, and is no other holder's.
spec fn Book.is_name_free(self, name: Str, but: HouseholdId?) -> Bool {
  names.key(name) is some(key) and every other, _ in @households {
    other == but or people.holder_key(other, @households) != key
  }
}

pub fn Book.register(edit self, details: Details) -> HouseholdId {
  claim succeeds
    == ((old self).is_name_free(details.holder, none)
      and allows_usual_substitute(old @next_id, details, old @households))
  claim if succeeds {
    not (old @households).has(result) and @households.has(result)
  }

  claim if succeeds {
    only_links(@households[result], Household { details }, @households)
      and @only_links_households_of(old self, result)
  }

  key = names.key(details.holder) else fail Refusal.name_is_blank
  if @household_keyed(key) is not none { fail Refusal.name_is_taken }
  id = @next_id
  if usual_substitute_refusal(id, details, @households) is some(refusal) { fail refusal }
  @next_id += 1
  @households[id] = Household { details }
  prove every _, workday in @workdays { people.knows_everyone(workday, @households) }
  prove every _, workday in @workdays { people.counts_each_person_once(workday, @households) }
  link_usual_substitutes(edit @households)
  id
}

// `seen` is what the register said when the correction was begun.
pub fn Book.revise(edit self, id: HouseholdId, seen: Details, details: Details) {
  claim succeeds
    == (old @households.has(id)
      and old @households[id].details == seen
      and (old self).is_name_free(details.holder, id)
      and allows_usual_substitute(id, details, old @households)
      and names.key(details.holder) is some(key)
      and every _, workday in @workdays { people.allows_name(workday, id, key, old @households) })
  claim if succeeds {
    only_links(@households[id], Household { ..old @households[id], details }, @households)
  }

  claim @only_links_households_of(old self, id)

  // Naming, changing or clearing a usual substitute changes no standing.
  claim if seen.matches_but_for_substitute(details) {
    every other, _ in old @households {
      every when: Date { @standing(other, when) == (old self).standing(other, when) }
    }
  }

  check_seen((@households.get(id) else fail Refusal.gone).details, seen)
  key = names.key(details.holder) else fail Refusal.name_is_blank
  if (@household_keyed(key) else id) != id { fail Refusal.name_is_taken }
  if usual_substitute_refusal(id, details, @households) is some(refusal) { fail refusal }
  @check_rolls_allow(id, key)
  @households[id].details = details
  prove every _, workday in @workdays { people.knows_everyone(workday, @households) }
  prove every _, workday in @workdays { people.counts_each_person_once(workday, @households) }
  link_usual_substitutes(edit @households)
  prove @only_links_households_of(old self, id)
  prove every other, was in old @households { @households[other].settlements == was.settlements }

  prove every other, was in old @households {
    every when: Date {
      if seen.matches_but_for_substitute(details) {
        @standing(other, when) == (old self).standing(other, when)
      }
    }
  } by {
    reckoning.only_its_past_decides_a_standing(
      other,
      was,
      @households[other],
      @charter,
      @charter,
      @workdays,
      when,
      when.year + 1,
    )
  }
}

// A holder's new name can show that they and a substitute on the same roll are one person.
fn Book.check_rolls_allow(self, id: HouseholdId, key: Str) {
  claim succeeds
    == every _, workday in @workdays { people.allows_name(workday, id, key, @households) }

  for date, workday in @workdays {
    invariant every held, done in @workdays {
      _rest.has(held) or people.allows_name(done, id, key, @households)
    }

    if workday.credited_for(:holder(id)) is some(credited)
        and @namesake_at(date, credited, key) is some(other) {
      fail Refusal.name_is_counted(date, other)
    }
  }
}

pub fn Book.has_history(self, id: HouseholdId) -> Bool {
  has_settled = @households.get(id) is some(household) and not household.settlements.is_empty()
  has_settled or @workdays.any((_, workday) => {
    workday.lists(id) or workday.marks.any((_, mark) => mark == :sent(:holder(id)))
  })
}

// This is for a household that was entered by mistake. One that leaves gets a leaving date instead.
pub fn Book.unregister(edit self, id: HouseholdId, seen: Household) {
  spec has_changed = old @households.get(id) is some(found) and found != seen
  claim fails
    == (has_changed
      or not settlements_of(id, old @households).is_empty()
      or any _, workday in @workdays {
        workday.called.has(id)
          or any line, mark in workday.marks { line == id or mark == :sent(:holder(id)) }
      })

  claim if succeeds { not @households.has(id) }
  claim every other: HouseholdId {
    other == id or @households.has(other) == old @households.has(other)
  }

  claim every other, was in old @households {
    if succeeds and other != id and old @households.get(id) is some(removed) {
      only_unlinks(@households[other], was, id, removed.details.holder)
    } else {
      other == id or identical(@households[other], was)
    }
  }

  if not @households.has(id) { return }
  check_seen(@households[id], seen)
  if @has_history(id) { fail Refusal.household_has_history }
  holder = copy @households[id].details.holder
  @households.swap_remove(id)
  unlink_usual_substitutes(edit @households, id, holder)
  proof people.removing_a_holder_frees_their_name(old @households, @households, id)
  prove every _, workday in @workdays { people.counts_each_person_once(workday, @households) } by {
    people.an_absent_holder_changes_no_count(workday, id, old @households, @households)
  }
}
