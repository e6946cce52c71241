// Compares the book with a tally that's kept the slow way, by walking through the calendar.
import time { Date }
import ./book { Book }
import ./charter { Amendment, Rules }
import ./fixtures { book_of, day, holder, quota_of }
import ./household { Details, Period, Reason }
import ./workday { Job, Mark }

type Id = Int where 1 <= it <= 3
type Fortnight = Int where 0 <= it <= 52

type Step =
  | log(Fortnight, Id, Choice)
  | excuse(Id, Reason, from: Fortnight, length: Fortnight)
  // With no rules, this withdraws those of the year under way.
  | amend(Rules?, today: Fortnight)

type Choice = came | missed | pardoned | sent_hired_hand | sent_neighbor(Id)

const first_day = day("2024-01-01")

fn date_of(fortnight: Int) -> Date { first_day.plus_days(14 * fortnight) else panic("too far") }

// The model numbers each worker. The holders are 1 to 3, and the hired hand is 4.
fn worker_number(id: Int, choice: Choice) -> Int? {
  match choice {
    :came => id
    :sent_neighbor(neighbor) => Int(neighbor)
    :sent_hired_hand => 4
    else => none
  }
}

fn mark_for(choice: Choice) -> Mark {
  match choice {
    :came => :came
    :missed => :missed
    :pardoned => :pardoned
    :sent_hired_hand => :sent(:named("Beto"))
    :sent_neighbor(neighbor) => :sent(:holder(neighbor))
  }
}

fn was_adopted(edit book: Book, agreed: Rules?, today: Date) -> Bool {
  if agreed is some(rules) {
    book.amend(today.year, Amendment { rules, agreed_on: today }, today) catch _ { return false }
  } else {
    book.withdraw(today.year, today) catch _ { return false }
  }

  true
}

// The second holder was born on the first of July, 1959.
fn is_too_old(id: Int, date: Date, rules: Rules) -> Bool {
  id == 2 and rules.excused_age is some(age) and "{date}" >= "{1959 + age}-07-01"
}

fn rules_in(year: Int, amendments: Map<Int, Rules>) -> Rules {
  if year < 2024 { return quota_of(8) }
  amendments.get(year) else rules_in(year - 1, amendments)
}

// The k-th day of a quota, counting from 0, falls due k/quota of the way through the year.
fn due_on(date: Date, rules: Rules) -> Int {
  var due = 0
  for k in 0..rules.days_per_year {
    if date.day == 1 and k * 12 / rules.days_per_year + 1 == date.month { due += 1 }
  }

  due
}

test "the standings match a tally that's kept day by day" (steps: List<Step>) {
  set_time_limit(120s)
  elder = Details { ..holder("Bruno"), born: day("1959-07-01") }
  var book = book_of(quota_of(8), [holder("Ana"), elder, holder("Cruz")])
  var amendments = Map<Int, Rules>()
  var roll = Map<(Date, Int), Choice>(), excused = Set<(Date, Int)>()

  for step in steps {
    match step {
      :log(fortnight, id, choice) => {
        date = date_of(fortnight)
        if not book.workdays.has(date) { book.schedule(date, Job { kind: :road }, []) }
        is_double = worker_number(id, choice) is some(worker) and roll.any((key, other) => {
          key.0 == date and key.1 != id and worker_number(key.1, other) == worker
        })

        var was_refused = false
        book.mark(date, id, mark_for(choice), date) catch _ { was_refused = true }
        expect was_refused == is_double
        if not is_double { roll[(date, Int(id))] = choice }
      }
      :excuse(id, reason, start, length) => {
        (from, until) = (date_of(start), date_of(start + length))
        book.replace_period(id, none, Period { reason, from, until })
        for date in from.through(until) {
          if reason != :away { excused.add((date, Int(id))) }
        }
      }
      :amend(agreed, fortnight) => {
        today = date_of(fortnight)
        was = rules_in(today.year, amendments)
        is_finished = roll.any((key, _) => key.0.year > today.year)
        expect was_adopted(edit book, agreed, today) == not is_finished
        if is_finished { continue }
        amendments.swap_remove(today.year)
        if agreed is some(rules) { amendments[today.year] = rules }

        now = rules_in(today.year, amendments)
        had = first_day.through(today)
          .filter(date => date.year == today.year and is_too_old(2, date, was))
        if had.any(date => not is_too_old(2, date, now)) {
          for date in had { excused.add((date, 2)) }
        }
      }
    }
  }

  for id in 1..=3 {
    var behind = 0
    for date in first_day.through(day("2026-01-31")) {
      rules = rules_in(date.year, amendments)
      choice = roll.get((date, id)) else :pardoned
      if not excused.has((date, id)) and not is_too_old(id, date, rules) {
        behind += due_on(date, rules) + if choice == :missed { rules.fine } else { 0 }
      }

      if worker_number(id, choice) is not none { behind -= 1 }
      if date.day is 1 | 15 | 31 { expect book.behind_on(id, date) == behind }
    }
  }
}
