import ./fixtures { book_of, correct, day, holder, quota_of }
import ./workday { Job, Mark }

const sunday = day("2025-03-02")
const next_sunday = day("2025-03-09")

// Ana sends Diego Luna Paz on two Sundays. Diego Luna works on the first, as `mark` says.
fn village(id: HouseholdId, mark: Mark) -> Book {
  var book = book_of(quota_of(12), [holder("Ana Ruiz"), holder("Diego Luna"), holder("Eva Paz")])
  for date in [sunday, next_sunday] {
    book.schedule(date, Job { kind: :road }, [])
    book.mark(date, 1, :sent(:named("Diego Luna Paz")), date)
  }

  book.mark(sunday, id, mark, sunday)
  book
}

fn renamed(book: Book, id: HouseholdId, name: Str) -> Draft {
  var draft = book.draft()
  draft.households[id].details.holder = name
  draft
}

test "only the mark that counts a holder twice is taken off" {
  (id, mark) = each((2, Mark.came), (3, :sent(:holder(2))))
  var expected = village(id, mark)
  mended = mend(renamed(expected, 2, "diego luna paz"))

  expected.unmark(sunday, 1)
  expected.set_called(sunday, 1, true)
  correct(edit expected, 2, holder("diego luna paz"))
  expect mended == Mended {
    book: expected,
    taken_off: [TakenOff { date: sunday, sender: 1, substitute: "Diego Luna Paz" }],
  }
}

test "a sound book is left as it is, though a substitute has a holder's name" {
  var book = village(2, :missed)
  correct(edit book, 2, holder("Diego Luna Paz"))
  expect mend(book.draft()) == Mended { book, taken_off: [] }
}

test "what the page could never have saved isn't mended" {
  expect mend(renamed(village(2, :came), 2, "Ana Ruiz")) is none
  var draft = village(2, :came).draft()
  draft.workdays[sunday].mark(3, :sent(:named("DIEGO LUNA PAZ")))
  expect mend(draft) is none
}
