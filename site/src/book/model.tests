// Compares the book with a tally that's kept the slow way, by walking through the calendar.
import time { Date }
import ./book { Book }
import ./charter { Rules }
import ./fixtures { adopt_rules, book_of, day, holder, mark_afresh, quota_of, withdraw_rules }
import ./household { Details, Period, Reason }
import ./refusal { Refusal }
import ./settlement { Means }
import ./workday { Job, Mark }

type Id = Int where 1 <= it <= 3
type Fortnight = Int where 0 <= it <= 52
type Few = Int where 0 <= it <= 6

type Step =
  | log(Fortnight, Id, Choice)
  | excuse(Id, Reason, from: Fortnight, length: Fortnight)
  // With no rules, this withdraws those of the year under way.
  | amend(Rules?, today: Fortnight)
  | settle(Id, Fortnight, days: Few, is_payment: Bool)
  // This removes the household's oldest settlement.
  | unsettle(Id)

type Choice = came | missed | pardoned | sent_hired_hand | sent_neighbor(Id)

const first_day = day("2024-01-01")
const last_day = day("2026-01-31")
const first_rules = Rules { ..quota_of(8), price: 150 }

fn date_of(fortnight: Int) -> Date { first_day.plus_days(14 * fortnight) else panic("too far") }

// The model numbers each worker. The holders are 1 to 3, and the hired hand is 4.
fn worker_number(id: Int, choice: Choice) -> Int? {
  match choice {
    :came => id
    :sent_neighbor(neighbor) => Int(neighbor)
    :sent_hired_hand => 4
    else => none
  }
}

fn mark_for(choice: Choice) -> Mark {
  match choice {
    :came => :came
    :missed => :missed
    :pardoned => :pardoned
    :sent_hired_hand => :sent(:named("Beto"))
    :sent_neighbor(neighbor) => :sent(:holder(neighbor))
  }
}

fn was_adopted(edit book: Book, agreed: Rules?, today: Date) -> Bool {
  if agreed is some(rules) {
    adopt_rules(edit book, today.year, rules, today) catch _ { return false }
  } else {
    withdraw_rules(edit book, today.year, today) catch _ { return false }
  }

  true
}

// The second holder was born on the first of July, 1959.
fn is_too_old(id: Int, date: Date, rules: Rules) -> Bool {
  id == 2 and rules.excused_age is some(age) and "{date}" >= "{1959 + age}-07-01"
}

fn rules_in(year: Int, amendments: Map<Int, Rules>) -> Rules {
  if year < 2024 { return first_rules }
  amendments.get(year) else rules_in(year - 1, amendments)
}

// The k-th day of a quota, counting from 0, falls due k/quota of the way through the year.
fn due_on(date: Date, rules: Rules) -> Int {
  var due = 0
  for k in 0..rules.days_per_year {
    if date.day == 1 and k * 12 / rules.days_per_year + 1 == date.month { due += 1 }
  }

  due
}

data Settled { id: Int, date: Date, days: Int, pesos: Int }

data Tally {
  amendments: Map<Int, Rules> = Map(),
  roll: Map<(Date, Int), Choice> = Map(),
  excused: Set<(Date, Int)> = Set(),
  settled: List<Settled> = [],
}

// The days that a household is behind at the end of each date.
fn Tally.standings(self, id: Int) -> Map<Date, Int> {
  var standings = Map<Date, Int>(), behind = 0
  for date in first_day.through(last_day) {
    rules = rules_in(date.year, @amendments)
    choice = @roll.get((date, id)) else :pardoned
    if not @excused.has((date, id)) and not is_too_old(id, date, rules) {
      behind += due_on(date, rules) + if choice == :missed { rules.fine } else { 0 }
    }

    if worker_number(id, choice) is not none { behind -= 1 }
    behind -= @settled.filter(one => one.id == id and one.date == date).sum(one => one.days)
    standings[date] = behind
  }

  standings
}

// Takes off one day after another, until the household would be ahead on a date that matters.
fn Tally.room(self, id: Int, date: Date) -> Int {
  standings = @standings(id)
  dates = @settled.filter(one => one.id == id and one.date > date).map(one => one.date) + [date]
  var days = 0
  while dates.all(when => standings[when] - (days + 1) >= 0) { days += 1 }
  days
}

fn try_settling(edit book: Book, id: Id, date: Date, days: Int, means: Means) -> Refusal? {
  book.record_settlement(id, date, days, means, last_day) catch refusal { return refusal }
  none
}

test "the standings match a tally that's kept day by day" (steps: List<Step>) {
  set_time_limit(120s)
  elder = Details { ..holder("Bruno"), born: day("1959-07-01") }
  var book = book_of(first_rules, [holder("Ana"), elder, holder("Cruz")])
  var tally = Tally {}

  for step in steps {
    match step {
      :log(fortnight, id, choice) => {
        date = date_of(fortnight)
        if not book.workdays.has(date) { book.schedule(date, Job { kind: :road }, []) }
        is_double = worker_number(id, choice) is some(worker) and tally.roll.any((key, other) => {
          key.0 == date and key.1 != id and worker_number(key.1, other) == worker
        })

        var was_refused = false
        mark_afresh(edit book, date, id, mark_for(choice), date) catch _ { was_refused = true }
        expect was_refused == is_double
        if not is_double { tally.roll[(date, Int(id))] = choice }
      }
      :excuse(id, reason, start, length) => {
        (from, until) = (date_of(start), date_of(start + length))
        book.replace_period(id, none, Period { reason, from, until })
        for date in from.through(until) {
          if reason != :away { tally.excused.add((date, Int(id))) }
        }
      }
      :amend(agreed, fortnight) => {
        today = date_of(fortnight)
        was = rules_in(today.year, tally.amendments)
        is_warned =
          tally.roll.any((key, _) => key.0 > today) or tally.settled.any(one => one.date > today)
        expect was_adopted(edit book, agreed, today) == not is_warned
        if is_warned { continue }
        tally.amendments.swap_remove(today.year)
        if agreed is some(rules) { tally.amendments[today.year] = rules }

        now = rules_in(today.year, tally.amendments)
        had = first_day.through(today)
          .filter(date => date.year == today.year and is_too_old(2, date, was))
        if had.any(date => not is_too_old(2, date, now)) {
          for date in had { tally.excused.add((date, 2)) }
        }
      }
      :settle(id, fortnight, days, is_payment) => {
        date = date_of(fortnight)
        (price, room) = (rules_in(date.year, tally.amendments).price, tally.room(id, date))
        means: Means = if is_payment { :payment(price else 1, "") } else { :forgiveness("Ill") }
        refusal: Refusal? = if days == 0 {
          :no_days
        } else if is_payment and price is none {
          :no_price(date.year)
        } else if days > room {
          :in_advance(room)
        } else {
          none
        }

        expect try_settling(edit book, id, date, days, means) == refusal
        pesos = if is_payment and price is some(each_day) { Int(days) * each_day } else { 0 }
        if refusal is none { tally.settled.push(Settled { id, date, days, pesos }) }
      }
      :unsettle(id) => {
        tally.settled.remove(tally.settled.find_where(one => one.id == id) else continue)
        oldest = copy book.households[id].settlements[0]
        book.remove_settlement(id, oldest)
      }
    }
  }

  for id in 1..=3 {
    for date, behind in tally.standings(id) {
      if date.day is 1 | 15 | 31 { expect book.behind_on(id, date) == behind }
    }

    for statement in book.statements(id, last_day) {
      made = tally.settled.filter(one => one.id == id and one.date.year == statement.year)
      expect statement.pesos() == made.sum(one => one.pesos)
      expect statement.paid() == made.filter(one => one.pesos > 0).sum(one => one.days)
      expect statement.forgiven() == made.filter(one => one.pesos == 0).sum(one => one.days)
    }
  }
}
