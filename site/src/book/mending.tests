import ./fixtures { book_of, correct, day, holder, quota_of }
import ./workday { Job, Mark, Workday }

const sunday = day("2025-03-02")
const next_sunday = day("2025-03-09")

// Ana sends Diego Luna Paz on two Sundays. Diego Luna works on the first, as `mark` says.
fn village(id: HouseholdId, mark: Mark) -> Book {
  var book = book_of(quota_of(12), [holder("Ana Ruiz"), holder("Diego Luna"), holder("Eva Paz")])
  for date in [sunday, next_sunday] {
    book.schedule(date, Job { kind: :road }, [])
    book.mark(date, 1, :sent(:named("Diego Luna Paz")), date)
  }

  book.mark(sunday, id, mark, sunday)
  book
}

fn renamed(book: Book, id: HouseholdId, name: Str) -> Draft {
  var draft = book.draft()
  draft.households[id].details.holder = name
  draft
}

test "only the mark that counts a holder twice is taken off" {
  (id, mark) = each((2, Mark.came), (3, :sent(:holder(2))))
  var expected = village(id, mark)
  mended = mend(renamed(expected, 2, "diego luna paz"))

  expected.unmark(sunday, 1)
  expected.set_called(sunday, 1, true)
  correct(edit expected, 2, holder("diego luna paz"))
  expect mended == Mended {
    book: expected,
    taken_off: [TakenOff { date: sunday, sender: 1, substitute: "Diego Luna Paz" }],
  }
}

test "a sound book is left as it is, though a substitute has a holder's name" {
  var book = village(2, :missed)
  correct(edit book, 2, holder("Diego Luna Paz"))
  expect mend(book.draft()) == Mended { book, taken_off: [] }
}

test "what the page could never have saved isn't mended" {
  expect mend(renamed(village(2, :came), 2, "Ana Ruiz")) is none
  var draft = village(2, :came).draft()
  draft.workdays[sunday].mark(3, :sent(:named("DIEGO LUNA PAZ")))
  expect mend(draft) is none
}

type Person = Int where 0 <= it <= 2
type Spelling = Int where 0 <= it <= 3
type Seat = Int where 1 <= it <= 4

// The first version took each of these for another person. The last person's name is the one that
// a second Ana Ruiz would be given.
fn spell(person: Person, spelling: Spelling) -> Text {
  name = ["Ana Ruiz", "Eva Paz", "Ana Ruiz (2)"][person]
  name.replace(" ", [" ", "\t", " \u{a0}", " \u{2060}"][spelling])
}

test "whatever names the first version told apart, its book opens and loses only doubled marks" (
  holders: List<(Person, Spelling)>,
  lines: List<(Seat, (Person, Spelling)?)>,
) {
  var draft = book_of(quota_of(12), ["A", "B", "C", "D"].map(name => holder(name))).draft()
  for at, (person, spelling) in Set.of(holders).keys() {
    if at < 4 {
      draft.households[at + 1].details.holder = spell(person, spelling)
    }
  }

  var roll = Workday(Job { kind: :road }, [])
  for (id, sent) in lines {
    mark: Mark = if sent is some((person, spelling)) {
      :sent(:named(spell(person, spelling)))
    } else {
      :came
    }

    roll.mark(id, mark) catch _ { continue }
  }

  draft.workdays[sunday] = roll
  Mended { book, taken_off, .. } = mend(draft) else panic("the village is locked out")

  // Of the holders who share a name, only the first keeps it.
  for id, household in draft.households {
    name = household.details.holder
    is_first = not draft.households.any((other, its) => {
      other < id and names.key(its.details.holder) == names.key(name)
    })

    expect (book.holder_of(id) == name) == is_first
  }

  kept = book.workdays[sunday]
  for id, mark in roll.marks {
    if kept.marks.get(id) == mark { continue }
    :sent(:named(substitute)) = mark else panic("a holder's own day was taken off")
    expect taken_off.has(TakenOff { date: sunday, sender: id, substitute })
    expect kept.awaited().has(id)
    expect kept.marks.any((other, its) => {
      its.worker(other) is some(worker) and names.key(book.name_of(worker)) == names.key(substitute)
    })
  }

  expect kept.marks.size + taken_off.size == roll.marks.size
}
