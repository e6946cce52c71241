import ./fixtures { book_of, correct, day, holder, period, quota_of }
import ./household { Details }
import ./workday { Job, Mark }

const date = day("2024-06-16")
const today = day("2024-06-10")

fn owing(openings: [Int]) -> Book {
  var book = book_of(quota_of(0), [])
  for at, opening in openings {
    _ = book.register(Details { ..holder("Holder {at}"), opening })
  }

  book
}

fn log(edit book: Book, on: Str, id: HouseholdId, mark: Mark) {
  if not book.workdays.has(day(on)) { book.schedule(day(on), Job { kind: :road }, []) }
  book.mark(day(on), id, mark, date)
}

fn ids(candidates: [Candidate]) -> List<Int> { candidates.map(candidate => Int(candidate.id)) }

test "those furthest behind are called, and the rest wait in order" {
  proposal = propose(owing([1, 5, -2, 3]), Request { date, size: 2, today })
  expect (ids(proposal.crew), ids(proposal.reserves)) == ([2, 4], [1, 3])
}

test "a tie goes to whoever has gone longest without working, and then by the register" {
  var book = owing([3, 3, 2, 2])
  log(edit book, "2024-04-07", 1, :came)
  log(edit book, "2024-03-03", 2, :came)
  expect ids(propose(book, Request { date, size: 4, today }).crew) == [3, 4, 2, 1]
}

test "a call waits from today on, until it's marked, and counts before the last day worked" {
  var book = owing([0, 0, 0, 1])
  book.schedule(day("2024-06-09"), Job { kind: :road }, [2])
  book.schedule(today, Job { kind: :road }, [1, 3, 4])
  log(edit book, "{today}", 3, :pardoned)
  log(edit book, "{today}", 4, :came)
  crew = propose(book, Request { date: day("2024-08-04"), size: 4, today }).crew
  expect ids(crew) == [2, 3, 4, 1]
  expect crew[3].waiting == [today]
  expect crew.all(member => member.behind == 0)
}

test "a crew is short if too few are available, and says why" {
  var book = owing([9, 9, 9, 9, 9, 0])
  book.replace_period(1, none, period(:office, "2024-06-16", ""))
  book.replace_period(2, none, period(:away, "2024-01-01", "2024-06-16"))
  correct(edit book, 3, Details { ..holder("Gone"), left: day("2024-06-15") })
  log(edit book, "2024-06-02", 4, :came)
  request = Request { date, size: 3, today, passed_over: Set.of([5]) }

  expect ids(propose(book, request).crew) == [6]
  expect book.households.keys().filter_map(id => obstacle(book, id, request))
    == [:absent(:office), :absent(:away), :not_a_member, :resting(day("2024-06-02")), :passed_over]
}

test "a rest follows work or a standing call, but not a day that was missed" {
  var book = owing([0, 0, 0, 0])
  log(edit book, "2024-06-01", 1, :came)
  log(edit book, "2024-06-09", 2, :missed)
  book.schedule(day("2024-06-30"), Job { kind: :ditch }, [3])
  book.schedule(day("2024-07-01"), Job { kind: :ditch }, [4])
  expect ids(propose(book, Request { date, size: 4, today }).crew) == [2, 4, 1]
}

test "an empty village, and a date far ahead" {
  expect propose(owing([]), Request { date, size: 5, today }).crew == []
  book = book_of(quota_of(1), [holder("Ana")])
  expect propose(book, Request { date: day("9999-12-31"), size: 1, today }).crew[0].behind == 7976
}

test "a year that's mistyped as 9027 doesn't hold up a large village" {
  book = owing(List.filled(1000, 0))
  expect propose(book, Request { date: day("9027-04-04"), size: 2, today }).crew.size == 2
}

type MonthsAhead = Int where 1 <= it <= 24
type CrewSize = Int where 1 <= it <= 6

test "however jobs are planned ahead, no level household has two calls more than another" (
  jobs: List<(MonthsAhead, CrewSize)>,
) {
  var book = owing([0, 0, 0, 0, 0, 0]), calls = List.filled(6, 0)
  for (month, size) in jobs {
    planned = today.plus_months(month) else panic("the date is in range")
    if book.workdays.has(planned) { continue }
    called = propose(book, Request { date: planned, size, today }).crew.map(member => member.id)
    book.schedule(planned, Job { kind: :road }, called)
    for id in called { calls[id - 1] += 1 }
    expect calls.all(one => calls.all(other => one <= other + 1))
  }
}
