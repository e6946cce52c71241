// What the book shows of a clock that's wrong.
part of book

// Something that the book says has happened, on a date that the clock hasn't reached.
pub type Postdated = roll(Date) | settlement(Date, HouseholdId)

spec fn Book.has_marks_after(self, year: Year) -> Bool {
  any date, workday in @workdays { date.year > year and not workday.marks.is_empty() }
}

spec fn Book.has_settlements_after(self, date: Date) -> Bool {
  any _, household in @households {
    any settlement in household.settlements { settlement.date > date }
  }
}

spec fn Book.is_ahead_of(self, today: Date) -> Bool {
  @has_settlements_after(today)
    or any date, workday in @workdays { date > today and not workday.marks.is_empty() }
}

// Whatever the clock says, a year is finished once a later year has a marked roll or a settlement.
spec fn Book.keeps_rules_of_finished_years(self, before: Book) -> Bool {
  every year: Year {
    if before.has_marks_after(year)
        or before.has_settlements_after(Date { year, month: 12, day: 31 }) {
      @charter.governing(year) == before.charter.governing(year)
    }
  }
}

// A slow clock can make a year that's over look like the one under way, or hide days on which an
// elder has been excused.
fn Book.check_the_clock(self, today: Date) {
  claim fails == @is_ahead_of(today)

  sign = @dated_after(today) else return
  match sign {
    :roll(date) => fail Refusal.later_roll(date)
    :settlement(date, id) => fail Refusal.later_settlement(date, @holder_of(id))
  }
}

// The sign that the clock may be wrong, if the book has one.
pub fn Book.dated_after(self, today: Date) -> Postdated? {
  claim (result is not none) == @is_ahead_of(today)
  claim if result is some(:roll(date)) {
    date > today and @workdays.has(date) and not @workdays[date].marks.is_empty()
  }

  claim if result is some(:settlement(date, id)) {
    date > today and any settlement in settlements_of(id, @households) { settlement.date == date }
  }

  if @latest_marked_roll() is some(date) and date > today { return :roll(date) }
  var latest = today, settler: HouseholdId? = none
  for id, household in @households {
    invariant if settler is some(found) {
      latest > today and @households.has(found) and @households[found].last_settled_on() == latest
    } else {
      latest == today
    }

    invariant every done, its in @households {
      _rest.has(done) or every settlement in its.settlements { settlement.date <= latest }
    }

    if household.last_settled_on() is some(date) and date > latest {
      (latest, settler) = (date, id)
    }
  }

  :settlement(latest, try settler)
}

fn Book.latest_marked_roll(self) -> Date? {
  claim if result is some(latest) {
    @workdays.has(latest) and not @workdays[latest].marks.is_empty()
  }

  claim every date, workday in @workdays {
    workday.marks.is_empty() or (result is some(latest) and date <= latest)
  }

  @workdays.keys().filter(date => not @workdays[date].marks.is_empty()).max()
}

// A workday whose roll is marked has been held, whatever the clock says.
pub fn Book.is_upcoming(self, date: Date, today: Date) -> Bool {
  date > today and @workdays.get(date) is some(workday) and workday.marks.is_empty()
}
