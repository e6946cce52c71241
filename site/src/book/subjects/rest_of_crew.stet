// "The rest of the crew came", which marks every household that a roll still awaits.
part of book

// Each household that's awaited sent its usual substitute, or came if it has none. It's left
// unmarked if that person is counted for another.
pub fn Book.mark_rest_as_usual(edit self, date: Date, today: Date) {
  spec was = old @workdays[date]
  claim if old @workdays.has(date) and date <= today { succeeds }
  claim @keeps_workdays_of(old self, date)
  claim if succeeds { adds_only_usual_marks(@workdays[date], was, @households) }

  claim if succeeds {
    every id in was.called { is_accounted_for(@workdays[date], id, @households) }
  }

  // No mark that's already there is changed, and nobody is marked who wasn't called.
  claim every held, workday in old @workdays {
    every id: HouseholdId {
      if workday.marks.has(id) or not workday.called.has(id) {
        @workdays[held].marks.get(id) == workday.marks.get(id)
      }
    }
  }

  // Substitutes go first, so that a holder who's sent isn't taken to have come for themselves.
  var awaited = (@workdays.get(date) else fail Refusal.gone).awaited()
  awaited.sort_by(id => @households[id].details.usual_substitute is none)
  prove every id in was.called { was.marks.has(id) or awaited.has(id) }
  for at, id in awaited {
    invariant date <= today or identical(@workdays, old @workdays)
    invariant @workdays.has(date)
      and adds_only_usual_marks(@workdays[date], old @workdays[date], @households)
    invariant every done in awaited[..at] { is_accounted_for(@workdays[date], done, @households) }

    spec before = @workdays[date]
    @mark_unless_counted(date, id, today)
    prove every done in awaited[..at] { is_accounted_for(@workdays[date], done, @households) } by {
      stays_accounted_for(before, @workdays[date], id, done, @households)
    }
  }

  prove every id in awaited { is_accounted_for(@workdays[date], id, @households) }
  prove every id, _ in was.marks { is_accounted_for(@workdays[date], id, @households) }
}

fn Book.mark_unless_counted(edit self, date: Date, id: HouseholdId, today: Date) {
  proved require @workdays.has(date) and @households.has(id)
  claim succeeds == (date <= today)
  claim @keeps_workdays_of(old self, date)
  claim @workdays.has(date)
    and at_most_marks_as_usual(@workdays[date], old @workdays[date], id, @households)
  claim if succeeds { is_accounted_for(@workdays[date], id, @households) }

  seen = copy @workdays[date].marks.get(id)
  @mark(date, id, @usual_mark(id), today, seen: seen) catch AlreadyCounted(_) { return }
}

fn Book.usual_mark(self, id: HouseholdId) -> Mark {
  proved require @households.has(id)
  claim is_usual(result, id, @households)

  :sent(@households[id].details.usual_substitute else return :came)
}

// What the claims above mean by a usual mark

// Who usually works for a household: its usual substitute, or else its holder.
spec fn usual_key(id: HouseholdId, register: Register) -> Text? {
  match register[id].details.usual_substitute {
    none => people.holder_key(id, register)
    some(:holder(substitute)) => people.holder_key(substitute, register)
    some(:named(name)) => names.key(name)
  }
}

// The mark says that the household sent its usual substitute, or that it came if it has none.
spec fn is_usual(mark: Mark, id: HouseholdId, register: Register) -> Bool {
  mark.is_work()
    and (mark == :came) == (register[id].details.usual_substitute is none)
    and people.counted(id, mark, register) == usual_key(id, register)
}

// The only change since `before` is that some who were called, and unmarked, are marked as usual.
spec fn adds_only_usual_marks(after: Workday, before: Workday, register: Register) -> Bool {
  after.has_call_of(before) and every id: HouseholdId {
    after.marks.get(id) == before.marks.get(id)
      or (before.called.has(id)
        and not before.marks.has(id)
        and after.marks.get(id) is some(mark)
        and is_usual(mark, id, register))
  }
}

spec fn at_most_marks_as_usual(
  after: Workday,
  before: Workday,
  arrival: HouseholdId,
  register: Register,
) -> Bool {
  after.has_call_of(before) and every id: HouseholdId {
    after.marks.get(id) == before.marks.get(id)
      or (id == arrival and after.marks.get(id) is some(mark) and is_usual(mark, id, register))
  }
}

// Either the household has a mark, or whoever usually works for it is counted for another.
spec fn is_accounted_for(workday: Workday, id: HouseholdId, register: Register) -> Bool {
  opaque

  workday.marks.has(id) or any other, mark in workday.marks {
    people.counted(other, mark, register) == usual_key(id, register)
  }
}

proof fn stays_accounted_for(
  before: Workday,
  after: Workday,
  arrival: HouseholdId,
  id: HouseholdId,
  register: Register,
) {
  require register.has(id) and register.has(arrival)
  require is_accounted_for(before, id, register)
  require at_most_marks_as_usual(after, before, arrival, register)
  require if before.marks.get(arrival) is some(mark) { is_usual(mark, arrival, register) }

  claim is_accounted_for(after, id, register)
}
