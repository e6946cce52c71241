// Adding, moving and deleting workdays, and calling households to them.
part of book

// Whether every workday but this one is just as it was in `before`, with none added or removed.
spec fn Book.keeps_workdays_of(self, before: Book, but: Date) -> Bool {
  every other: Date {
    other == but or identical(@workdays.get(other), before.workdays.get(other))
  }
}

spec fn Book.is_date_free(self, date: Date) -> Bool {
  date.year >= @charter.first_year and not @workdays.has(date)
}

pub fn Book.check_date_is_free(self, date: Date) {
  if date.year < @charter.first_year { fail Refusal.before_the_book }
  if @workdays.has(date) { fail Refusal.date_is_taken }
}

pub fn Book.schedule(edit self, date: Date, job: Job, called: [HouseholdId]) {
  claim succeeds == ((old self).is_date_free(date) and every id in called { @households.has(id) })
  claim if succeeds {
    @workdays[date].job == job
      and @workdays[date].marks.is_empty()
      and every id: HouseholdId { @workdays[date].called.has(id) == called.has(id) }
  }

  claim @keeps_workdays_of(old self, date)

  @check_date_is_free(date)
  if not called.all(id => @households.has(id)) { fail Refusal.gone }
  @workdays[date] = Workday(job, called)
}

// `seen` is the workday's job when the correction was begun.
pub fn Book.reschedule(edit self, from: Date, seen: Job, to: Date, job: Job, today: Date) {
  claim succeeds
    == (old @workdays.get(from) is some(was)
      and was.job == seen
      and (to == from or (old self).is_date_free(to))
      and (to <= today or was.marks.is_empty()))

  // The call and the roll move with the workday, and nothing is left behind.
  claim if succeeds {
    @workdays[to].job == job
      and identical(@workdays[to].called, old @workdays[from].called)
      and identical(@workdays[to].marks, old @workdays[from].marks)
      and (to == from or not @workdays.has(from))
  }

  claim every other: Date {
    other == from or other == to or identical(@workdays.get(other), (old @workdays).get(other))
  }

  var workday = copy (@workdays.get(from) else fail Refusal.gone)
  check_seen(workday.job, seen)
  if to != from { @check_date_is_free(to) }
  if to > today and not workday.marks.is_empty() { fail Refusal.not_held_yet }
  workday.job = job
  @workdays.swap_remove(from)
  @workdays[to] = workday
}

pub fn Book.cancel(edit self, date: Date, seen: Workday) {
  claim fails == (old @workdays.get(date) is some(found) and found != seen)
  claim if succeeds { not @workdays.has(date) }
  claim @keeps_workdays_of(old self, date)

  if @workdays.get(date) is some(found) { check_seen(found, seen) }
  @workdays.swap_remove(date)
}

pub fn Book.set_called(edit self, date: Date, id: HouseholdId, is_called: Bool) {
  spec was = old @workdays[date]
  claim succeeds == (@households.has(id) and old @workdays.has(date))
  claim if succeeds {
    @workdays[date].job == was.job
      and identical(@workdays[date].marks, was.marks)
      and every other: HouseholdId {
        @workdays[date].called.has(other)
          == if other == id { is_called } else { was.called.has(other) }
      }
  }

  claim @keeps_workdays_of(old self, date)

  if not @households.has(id) { fail Refusal.gone }
  edit workday = @workdays.get(date) else fail Refusal.gone
  workday.set_called(id, is_called)
}
