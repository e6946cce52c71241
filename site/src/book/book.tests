import ./charter { Rules }
import ./fixtures {
  adopt_rules, book_of, correct, day, holder, mark_afresh, period, quota_of, remove_household,
  usually_send,
}

const road = Job { kind: :road }
const sunday = day("2025-03-02")
const today = day("2025-03-10")

fn village() -> Book {
  var book = book_of(quota_of(12), [holder("Ana Ruiz"), holder("José Luna"), holder("Eva Paz")])
  book.schedule(sunday, road, [1])
  book
}

test "two households can't have the same name, however it's spelled" {
  var book = village()
  expect book.register(holder("jose  LUNA")) fails Refusal.name_is_taken
  expect book.register(holder(" ")) fails Refusal.name_is_blank
  expect correct(edit book, 1, holder("Eva Paz")) fails Refusal.name_is_taken
  correct(edit book, 1, holder("Ana Ruíz"))
  expect book.holder_of(1) == "Ana Ruíz"
}

test "a substitute is known by their name, even after they've become a holder" {
  var book = village()
  expect book.worker_named("jose luna") == :holder(2)
  book.mark(sunday, 1, :sent(book.worker_named("Tomás Gil")), today)
  expect book.mark(sunday, 2, :sent(book.worker_named("tomas gil")), today) fails AlreadyCounted {
    household: 1,
  }

  tomas = book.register(holder("Tomás Gil"))
  expect book.mark(sunday, tomas, :came, today) fails AlreadyCounted { household: 1 }
}

test "a holder can't take the name of a substitute beside whom they worked" {
  var book = village()
  book.mark(sunday, 1, :sent(:named("José Luna Paz")), today)
  for (id, mark) in [(2, Mark.came), (3, :sent(:holder(2)))] {
    book.mark(sunday, id, mark, today)
    expect correct(edit book, 2, holder("jose luna PAZ")) fails Refusal.name_is_counted(sunday, 1)
    correct(edit book, 2, holder("Jose Luna"))
    book.unmark(sunday, id)
  }

  // On a day that they missed, the name is counted only once.
  book.mark(sunday, 2, :missed, today)
  correct(edit book, 2, holder("José Luna Paz"))
  expect mark_afresh(edit book, sunday, 2, :came, today) fails AlreadyCounted { household: 1 }
}

test "a household can be removed only while no roll names it" {
  var book = village()
  book.mark(sunday, 1, :sent(:holder(2)), today)
  expect remove_household(edit book, 1) fails Refusal.household_has_history
  expect remove_household(edit book, 2) fails Refusal.household_has_history
  remove_household(edit book, 3)
  expect book.register(holder("Eva Paz")) == 4
}

test "a date has one workday, which is within the book's years" {
  var book = village()
  expect book.schedule(sunday, road, []) fails Refusal.date_is_taken
  expect book.schedule(day("2023-12-31"), road, []) fails Refusal.before_the_book
  book.schedule(today, road, [])
  expect book.reschedule(today, road, sunday, road, today) fails Refusal.date_is_taken
}

test "work isn't logged ahead of time, and moves with its workday" {
  var book = village()
  expect book.mark(sunday, 1, :came, day("2025-03-01")) fails Refusal.not_held_yet
  book.mark(sunday, 1, :came, sunday)
  expect book.reschedule(sunday, road, day("2025-03-11"), road, today) fails Refusal.not_held_yet

  book.reschedule(sunday, road, today, road, today)
  expect (book.behind_on(1, sunday), book.behind_on(1, today)) == (15, 14)
}

test "a period that's entered twice is kept once" {
  var book = village()
  (open, ended) = (period(:office, "2024-01-01", ""), period(:office, "2024-01-01", "2024-12-31"))
  book.replace_period(1, none, open)
  book.replace_period(1, none, open)
  book.replace_period(1, open, ended)
  expect book.households[1].periods == [ended]
  expect book.behind_on(1, today) == 3
}

test "a dispute replaces or resolves only the one over the same figure of the same year" {
  var book = village()
  (earlier, owed) = (Dispute { year: 2024, figure: :given }, Dispute { year: 2025, figure: :owed })
  given = Dispute { year: 2025, figure: :given }
  for dispute in [earlier, owed, given] { book.raise_dispute(1, dispute) }
  book.raise_dispute(1, Dispute { ..given, note: "I came" }, seen: given)
  book.raise_dispute(2, given)
  expect book.households[1].disputes == [earlier, owed, Dispute { ..given, note: "I came" }]

  book.resolve_dispute(1, given)
  expect book.households[1].disputes == [earlier, owed]
  expect book.households[2].disputes == [given]
}

test "a saved book reads back the same" {
  var book = village()
  book.mark(sunday, 1, :sent(:named("Beto")), today)
  adopt_rules(edit book, 2026, quota_of(6), today)
  book.replace_period(2, none, period(:away, "2025-01-01", ""))
  expect json.try_decode<Book>(json.encode(book)) == book
}

test "a saved book is refused if it breaks a rule that the forms keep" {
  var book = village()
  book.mark(sunday, 1, :sent(:named("Beto Gil")), today)
  book.mark(sunday, 2, :sent(:named("Lupe Gil")), today)
  book.mark(sunday, 3, :sent(:holder(2)), today)
  adopt_rules(edit book, 2026, quota_of(6), today)
  book.schedule(day("2025-03-09"), road, [])
  for year in [2024, 2025] { book.raise_dispute(1, Dispute { year, figure: :owed }) }
  saved = json.encode(book)
  expect json.try_decode<Book>(saved.replace("Lupe Gil", "Eva Paz")) is not none

  for (sound, unsound) in [
    ("Lupe Gil", "beto gil"),
    ("Lupe Gil", "Jose Luna"),
    ("Lupe Gil", " "),
    ("Eva Paz", "Ana Ruiz"),
    ("Eva Paz", "ANA  RUÍZ"),
    ("Eva Paz", ""),
    (`{"holder":2}`, `{"holder":9}`),
    (`"called":[1]`, `"called":[1,9]`),
    (`[3,{"sent"`, `[9,{"sent"`),
    (`"next_id":4`, `"next_id":3`),
    ("2025-03-02", "2023-03-02"),
  ] {
    edited = saved.replace(sound, unsound)
    expect json.try_decode<Draft>(edited) is not none
    expect (unsound, json.try_decode<Book>(edited)) == (unsound, none)
  }

  // These repeat a date, a line of a roll or a dispute, or have rules from before the book began.
  for (sound, unsound) in [
    ("2025-03-09", "2025-03-02"),
    (`[3,{"sent"`, `[2,{"sent"`),
    (`{"year":2024`, `{"year":2025`),
    ("[2026,", "[2023,"),
  ] {
    expect (unsound, json.try_decode<Book>(saved.replace(sound, unsound))) == (unsound, none)
  }
}

test "a substitute has a name, or is a holder whom the register has" {
  var book = village()
  expect book.mark(sunday, 1, :sent(:holder(9)), today) fails Refusal.gone
  expect book.mark(sunday, 1, :sent(:named(" ")), today) fails Refusal.name_is_blank
}

test "a household's usual substitute is never its own holder, whichever name is changed" {
  var book = village()
  expect usually_send(edit book, 1, " ana  RUÍZ") fails Refusal.sends_own_holder
  hugo = Details { ..holder("Hugo Gil"), usual_substitute: :named("hugo gil") }
  expect book.register(hugo) fails Refusal.sends_own_holder

  usually_send(edit book, 1, "Beto Gil")
  renamed = Details { ..book.households[1].details, holder: "BETO GIL" }
  expect correct(edit book, 1, renamed) fails Refusal.sends_own_holder
}

test "a usual substitute who has since become a holder is sent as that holder" {
  var book = village()
  usually_send(edit book, 1, "Beto Gil")
  beto = book.register(holder("Beto Gil"))
  book.mark_rest_as_usual(sunday, today)
  expect book.workdays[sunday].marks[1] == :sent(:holder(beto))
}

test "a saved usual substitute who has a holder's name is read as that holder, and no mark is" {
  var book = village()
  book.mark(sunday, 1, :sent(:named("eva paz")), today)
  var saved = book.draft()
  saved.households[1].details.usual_substitute = :named("eva paz")
  usually_send(edit book, 1, "Eva Paz")
  expect json.try_decode<Book>(json.encode(saved)) == book
}

test "a holder who's removed stays on as a usual substitute, by their latest name" {
  var book = village()
  for id in [1, 2] { usually_send(edit book, id, "eva paz") }
  correct(edit book, 3, holder("Eva Paz Luna"))
  remove_household(edit book, 3)
  for id in [1, 2] {
    expect book.households[id].details.usual_substitute == some(Worker.named("Eva Paz Luna"))
  }

  expect json.try_decode<Book>(json.encode(book)) == book
}

test "a saved book is refused if a usual substitute is blank, unknown or the holder" {
  var book = village()
  usually_send(edit book, 1, "Beto Gil")
  usually_send(edit book, 2, "Eva Paz")
  saved = json.encode(book)
  expect json.try_decode<Book>(saved) == book

  for (sound, unsound) in [
    ("Beto Gil", " "),
    ("Beto Gil", "ana ruiz"),
    (`{"holder":3}`, `{"holder":2}`),
    (`{"holder":3}`, `{"holder":9}`),
  ] {
    edited = saved.replace(sound, unsound)
    expect json.try_decode<Draft>(edited) is not none
    expect (unsound, json.try_decode<Book>(edited)) == (unsound, none)
  }
}

const from_seventy = Amendment {
  rules: Rules { ..quota_of(12), excused_age: 70 },
  agreed_on: sunday,
}

test "a higher age keeps an exemption from the first day that age excused a member this year" {
  elder = Details { ..holder("Ana"), born: day("1958-05-01") }
  for (details, from) in [
    (elder, "2025-01-01"),
    (Details { ..elder, joined: day("2025-02-15") }, "2025-02-15"),
    (Details { ..elder, left: day("2025-01-20") }, "2025-01-01"),
    // This one is 65 today, the next has no birthday this year, and the last has just turned 70.
    (Details { ..elder, born: day("1960-03-10") }, "2025-03-10"),
    (Details { ..elder, born: day("1960-02-29") }, "2025-03-01"),
    (Details { ..elder, born: day("1955-02-01") }, "2025-01-01"),
  ] {
    var book = book_of(quota_of(12), [details])
    behind = book.behind_on(1, today)
    book.amend(2025, quota_of(12), from_seventy, today)
    expect book.households[1].periods == [period(:age, from, "2025-03-10")]
    expect book.behind_on(1, today) == behind
  }
}

test "an elder who wasn't a member at the time gets no exemption from a higher age" {
  details = each(
    // This one left the year before, and the next left before turning 65.
    Details { ..holder("Ana"), born: day("1958-05-01"), left: day("2024-06-30") },
    Details { ..holder("Ana"), born: day("1960-03-01"), left: day("2025-02-28") },
    // This one was 70 before joining.
    Details { holder: "Ana", born: day("1955-02-01"), joined: day("2025-02-01") },
  )
  var book = book_of(quota_of(12), [details])
  expect book.amend(2025, quota_of(12), from_seventy, today) succeeds
  expect book.households[1].periods == []
}
