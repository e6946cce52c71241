// Whom to call for a job.
import time { Date }
import ./book { Book }
import ./household { HouseholdId, Reason, is_exempt }
import ./reckoning { behind, is_liable }

pub type Obstacle = not_a_member | absent(Reason) | resting(Date) | passed_over

pub data Candidate { key id: HouseholdId, behind: Int, waiting: List<Date>, last_worked: Date? }

// `reserves` are the other available households, in the order that they'd be called.
pub data Proposal { crew: List<Candidate>, reserves: List<Candidate> }

// What a crew is wanted for. `passed_over` has those who've told the secretary that they can't
// come.
pub data Request { date: Date, size: Size, today: Date, passed_over: Set<HouseholdId> = Set() }

const first_crew_size = 6

// A first guess at the next job: the coming Sunday that's free, and as many as were last called.
pub fn usual_request(book: Book, today: Date) -> Request {
  var date = today
  while date.weekday() != 7 or book.workdays.has(date) { date = date.plus_days(1) else break }

  latest = book.workdays.keys().filter(held => not book.workdays[held].called.is_empty()).max()
  size = latest.map(held => book.workdays[held].called.size) else first_crew_size
  Request { date, size, today }
}

// Why a household can't be called, or none if it's available.
pub fn obstacle(book: Book, id: HouseholdId, request: Request) -> Obstacle? {
  claim (result is none) == is_available(book, id, request)

  (household, date) = (book.households[id], request.date)
  rules = book.charter.rules_for(date.year)
  if not household.is_member_on(date) { return :not_a_member }
  if household.absence_on(date, rules) is some(reason) { return :absent(reason) }

  for other, workday in book.workdays {
    if workday.engages(id) and time.days_between(other, date).abs() <= rules.rest_days {
      return :resting(other)
    }
  }

  if request.passed_over.has(id) { :passed_over } else { none }
}

fn last_worked(book: Book, id: HouseholdId, before: Date) -> Date? {
  claim is_last_worked(result, book, id, before)

  book.workdays
    .filter_map((date, workday) => {
      if date < before and workday.credits(id) { some(date) } else { none }
    })
    .max()
}

// The dates, from today on, for which the household is called and has no mark.
fn waiting_calls(book: Book, id: HouseholdId, today: Date) -> List<Date> {
  claim result.size == calls_waiting(book, id, today)
  claim are_waiting_calls(result, book, id, today)

  book.workdays.keys()
    .filter(date => {
      date >= today and book.workdays[date].called.has(id) and not book.workdays[date].marks.has(id)
    })
    .sorted()
}

fn candidates(book: Book, request: Request) -> List<Candidate> {
  claim is_roster(result, book, request)

  var found = List<Candidate>()
  for id, _ in book.households {
    if obstacle(book, id, request) is none {
      found.push(Candidate {
        id,
        behind: book.behind_on(id, request.date),
        waiting: waiting_calls(book, id, request.today),
        last_worked: last_worked(book, id, request.date),
      })
    }
  }

  found
}

// A tie goes to whoever has fewer calls waiting, then to whoever has gone longest without working,
// and then by the order of the register.
fn Candidate.rank(self) -> (Int, Int, Int, Int) {
  (-@behind, @waiting.size, @last_worked?.day_number() else Int.min_value(), @id)
}

pub fn propose(book: Book, request: Request) -> Proposal {
  claim is_roster(result.crew + result.reserves, book, request)
  claim result.crew.size == min(request.size, result.crew.size + result.reserves.size)
  claim is_furthest_behind_first(result.crew + result.reserves)
  claim breaks_ties_fairly(result.crew + result.reserves, book, request.today)

  // Nobody is called while they're excused, or while someone who owes more is left at home.
  claim every called in result.crew {
    not is_exempt(
      book.households[called.id],
      request.date,
      book.charter.governing(request.date.year),
    )
  }

  claim every id, _ in book.households {
    if is_available(book, id, request) and not result.crew.any(called => called.id == id) {
      every called in result.crew {
        standing(book, called.id, request) >= standing(book, id, request)
      }
    }
  }

  var queue = candidates(book, request)
  queue.sort_by(candidate => candidate.rank())
  size = min(request.size, queue.size)
  Proposal { crew: queue[..size], reserves: queue[size..] }
}

spec fn standing(book: Book, id: HouseholdId, request: Request) -> Int {
  behind(id, book.households[id], book.charter, book.workdays, request.date)
}

// This calls none of the helpers that `obstacle` does, so that one slip can't change both.
spec fn is_available(book: Book, id: HouseholdId, request: Request) -> Bool {
  (household, date) = (book.households[id], request.date)
  rules = book.charter.governing(date.year)
  is_home = every period in household.periods {
    period.reason != :away or date < period.from or (period.until is some(last) and last < date)
  }

  is_rested = every other, workday in book.workdays {
    mark = workday.marks.get(id)
    is_busy = mark is some(:came | :sent(_)) or (mark is none and workday.called.has(id))
    not is_busy or (other.day_number() - date.day_number()).abs() > rules.rest_days
  }

  is_liable(household, date, rules) and is_home and is_rested and not request.passed_over.has(id)
}

// A usual substitute makes nobody available, or unavailable.
pub proof fn a_usual_substitute_changes_no_availability(
  before: Book,
  after: Book,
  id: HouseholdId,
  request: Request,
) {
  require identical((before.charter, before.workdays), (after.charter, after.workdays))
  require before.households.has(id) and after.households.has(id)
  require before.households[id].periods == after.households[id].periods
  require before.households[id].details.matches_but_for_substitute(after.households[id].details)

  claim is_available(before, id, request) == is_available(after, id, request)
}

// The list has each available household once, with its true standing, and has no others.
spec fn is_roster(list: [Candidate], book: Book, request: Request) -> Bool {
  are_right = every candidate in list {
    book.households.has(candidate.id)
      and is_available(book, candidate.id, request)
      and candidate.behind == standing(book, candidate.id, request)
      and candidate.waiting.size == calls_waiting(book, candidate.id, request.today)
      and are_waiting_calls(candidate.waiting, book, candidate.id, request.today)
      and is_last_worked(candidate.last_worked, book, candidate.id, request.date)
  }

  are_all = every id, _ in book.households {
    not is_available(book, id, request) or any candidate in list { candidate.id == id }
  }

  are_distinct = every later in 0..list.size {
    every earlier in 0..later { list[earlier].id != list[later].id }
  }

  are_right and are_all and are_distinct
}

spec fn is_furthest_behind_first(list: [Candidate]) -> Bool {
  every later in 0..list.size {
    every earlier in 0..later { list[earlier].behind >= list[later].behind }
  }
}

// `last` is the latest date before that one on which the household came or sent someone.
spec fn is_last_worked(last: Date?, book: Book, id: HouseholdId, before: Date) -> Bool {
  opaque

  is_real = if last is some(date) {
    date < before
      and book.workdays.get(date) is some(workday)
      and workday.marks.get(id) is some(:came | :sent(_))
  }

  is_real and every date, workday in book.workdays {
    if date < before and workday.marks.get(id) is some(:came | :sent(_)) {
      last is some(latest) and date <= latest
    }
  }
}

spec fn is_waiting(book: Book, id: HouseholdId, date: Date, today: Date) -> Bool {
  date >= today
    and book.workdays.get(date) is some(workday)
    and workday.called.has(id)
    and not workday.marks.has(id)
}

spec fn calls_waiting(book: Book, id: HouseholdId, today: Date) -> Int {
  book.workdays.keys().count(date => is_waiting(book, id, date, today))
}

spec fn are_waiting_calls(dates: [Date], book: Book, id: HouseholdId, today: Date) -> Bool {
  opaque

  every date: Date { dates.has(date) == is_waiting(book, id, date, today) }
}

spec fn breaks_ties_fairly(list: [Candidate], book: Book, today: Date) -> Bool {
  every later in 0..list.size {
    every earlier in 0..later {
      (first, second) = (list[earlier], list[later])
      more_calls = calls_waiting(book, second.id, today) - calls_waiting(book, first.id, today)
      if first.behind == second.behind and more_calls <= 0 {
        more_calls == 0 and match (first.last_worked, second.last_worked) {
          (none, none) => first.id < second.id
          (none, some(_)) => true
          (some(_), none) => false
          (some(one), some(other)) => (one.day_number(), first.id) < (other.day_number(), second.id)
        }
      }
    }
  }
}
