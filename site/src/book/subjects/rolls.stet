// Marking one line of a roll.
part of book

pub fn Book.mark(
  edit self,
  date: Date,
  id: HouseholdId,
  mark: Mark,
  today: Date,
  seen: Mark? = none,
) {
  claim succeeds
    == (date <= today
      and @households.has(id)
      and old @workdays.get(date) is some(was)
      and (not was.marks.has(id) or was.marks.get(id) == seen)
      and people.allows_mark(was, id, mark, @households))
  claim if succeeds { @workdays[date].marks.get(id) == mark }
  claim if succeeds { @workdays[date].has_call_of(old @workdays[date]) }
  claim @keeps_workdays_of(old self, date)

  // Marking one household leaves every other line of every roll as it was.
  claim every held, workday in old @workdays {
    every other: HouseholdId {
      (held == date and other == id) or @workdays[held].marks.get(other) == workday.marks.get(other)
    }
  }

  found = @workdays.get(date)?.marks.get(id)
  if found is not none { check_seen(found, seen) }
  if date > today { fail Refusal.not_held_yet }
  if not @households.has(id) or not @workdays.has(date) { fail Refusal.gone }
  if mark is :sent(:holder(substitute)) and not @households.has(substitute) { fail Refusal.gone }
  if mark.is_work() {
    key = @key_of(id, mark) else fail Refusal.name_is_blank
    if @namesake_at(date, id, key) is some(household) { fail AlreadyCounted { household } }
  }

  spec before = @workdays[date]
  prove people.allows_mark(before, id, mark, @households)

  @workdays[date].mark(id, mark)
  proof people.a_new_person_counts_once(before, @workdays[date], id, mark, @households)
}

// The mark for a household for which the person of this name worked. `seen` is the name of its
// usual substitute as the form opened. If that has since been corrected, the old name would count
// as a second person.
pub fn Book.mark_for_name(self, id: HouseholdId, seen: Str, name: Str) -> Mark {
  claim succeeds
    == (@households.get(id) is some(household)
      and if names.key(name) == names.key(seen) {
        names.key(name)
          == if household.details.usual_substitute is none {
            none
          } else {
            usual_key(id, @households)
          }
      })

  details = (@households.get(id) else fail Refusal.gone).details
  if names.key(name) == names.key(seen) {
    check_seen(names.key(@usual_substitute_name(details) else ""), names.key(seen))
  }

  worker = @worker_named(name)
  if worker == :holder(id) { :came } else { :sent(worker) }
}

pub fn Book.unmark(edit self, date: Date, id: HouseholdId) {
  spec was = old @workdays[date]
  claim succeeds == old @workdays.has(date)
  claim if succeeds {
    @workdays[date].has_call_of(was) and every other: HouseholdId {
      @workdays[date].marks.get(other) == if other == id { none } else { was.marks.get(other) }
    }
  }

  claim @keeps_workdays_of(old self, date)

  edit workday = @workdays.get(date) else fail Refusal.gone
  workday.unmark(id)
}
