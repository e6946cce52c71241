// "The rest of the crew came", which marks every household that a roll still awaits.
part of book

// Each household that's awaited sent its usual substitute, or came if it has none. It's left
// unmarked if that person is counted for another.
pub fn Book.mark_rest_as_came(edit self, date: Date, today: Date) {
  spec was = old @workdays[date]
  claim if old @workdays.has(date) and date <= today { succeeds }
  claim @keeps_workdays_of(old self, date)
  claim if succeeds {
    people.adds_only_usual_marks(@workdays[date], was, @households)
  }

  claim if succeeds {
    every id in was.called { people.is_accounted_for(@workdays[date], id, @households) }
  }

  // No mark that's already there is changed, and nobody is marked who wasn't called.
  claim every held, workday in old @workdays {
    every id: HouseholdId {
      if workday.marks.has(id) or not workday.called.has(id) {
        @workdays[held].marks.get(id) == workday.marks.get(id)
      }
    }
  }

  // Substitutes go first, so that a holder who's sent isn't taken to have come for themselves.
  var awaited = (@workdays.get(date) else fail Refusal.gone).awaited()
  awaited.sort_by(id => @households[id].details.usual_substitute is none)
  prove every id in was.called { was.marks.has(id) or awaited.has(id) }
  for at, id in awaited {
    invariant identical(@charter, old @charter) and identical(@households, old @households)
    invariant date <= today or identical(@workdays, old @workdays)
    invariant @keeps_workdays_of(old self, date)
    invariant @workdays.has(date)
      and people.adds_only_usual_marks(@workdays[date], old @workdays[date], @households)
    invariant every done in awaited[..at] {
      people.is_accounted_for(@workdays[date], done, @households)
    }

    spec before = @workdays[date]
    @mark_unless_counted(date, id, today)
    prove every done in awaited[..at] {
      people.is_accounted_for(@workdays[date], done, @households)
    } by {
      people.stays_accounted_for(before, @workdays[date], id, done, @households)
    }
  }

  prove every id in awaited { people.is_accounted_for(@workdays[date], id, @households) }
  prove every id, _ in was.marks { people.is_accounted_for(@workdays[date], id, @households) }
}

fn Book.mark_unless_counted(edit self, date: Date, id: HouseholdId, today: Date) {
  proved require @workdays.has(date) and @households.has(id)
  claim succeeds == (date <= today)
  claim @keeps_workdays_of(old self, date)
  claim @workdays.has(date)
    and people.at_most_marks_as_usual(@workdays[date], old @workdays[date], id, @households)
  claim if succeeds { people.is_accounted_for(@workdays[date], id, @households) }

  @mark(date, id, @usual_mark(id), today) catch AlreadyCounted(_) { return }
}

fn Book.usual_mark(self, id: HouseholdId) -> Mark {
  proved require @households.has(id)
  claim people.is_usual(result, id, @households)

  :sent(@households[id].details.usual_substitute else return :came)
}
