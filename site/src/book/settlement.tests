import ./book { Book }
import ./charter { Rules }
import ./fixtures {
  adopt_rules, book_of, correct, day, period, quota_of, remove_household, withdraw_rules,
}
import ./household { Details }
import ./refusal { Refusal }

const today = day("2025-03-10")
const forgiveness = Means.forgiveness("Ill")
const payment = Means.payment(200, "")

// Ana has owed a day each month since January 2024, and Eva since February 2025. A day has no price
// in 2024, and costs 200 pesos in 2025.
fn village() -> Book {
  eva = Details { holder: "Eva", joined: day("2025-01-15"), opening: 1 }
  var book = book_of(quota_of(12), [Details { holder: "Ana", joined: day("2020-01-01") }, eva])
  rules = Rules { ..quota_of(12), price: 200 }
  adopt_rules(edit book, 2025, rules, today)
  book
}

test "a settlement is dated from the book's first year and the day of joining, up to today" {
  var book = village()
  for (id, date, refusal) in [
    (1, "2025-03-11", Refusal.after_today),
    (1, "2023-12-31", :before_the_book),
    (2, "2025-01-14", :before_joining(day("2025-01-15"))),
    (3, "2025-03-10", :gone),
  ] {
    expect book.record_settlement(id, day(date), 1, forgiveness, today) fails refusal
  }

  for (id, date) in [(1, "2025-03-10"), (1, "2024-01-01"), (2, "2025-01-15")] {
    book.record_settlement(id, day(date), 1, forgiveness, today)
  }

  expect (book.behind_on(1, today), book.behind_on(2, today)) == (13, 2)
}

test "a settlement has a day or more, and its year's price or a reason" {
  var book = village()
  expect book.record_settlement(1, today, each(0, -1), forgiveness, today) fails Refusal.no_days
  expect book.record_settlement(1, today, 1, :forgiveness(" "), today) fails Refusal.reason_is_blank
  expect book.record_settlement(1, day("2024-12-31"), 1, payment, today) fails Refusal.no_price(
    2024
  )
  expect book.record_settlement(1, today, 1, :payment(150, ""), today) fails Refusal.changed

  // Twelve of these days are from the year that had no price.
  book.record_settlement(1, today, 15, payment, today)
  expect book.statements(1, today).map(year => year.pesos()) == [0, 3000]
}

test "a settlement leaves room for every later one, in whatever order they were recorded" {
  var book = village()
  expect book.record_settlement(
    1,
    today,
    Int.max_value(),
    forgiveness,
    today,
  ) fails Refusal.in_advance(15)
  book.record_settlement(1, today, 2, forgiveness, today)
  book.record_settlement(1, day("2024-10-05"), 7, forgiveness, today)
  expect book.record_settlement(
    1,
    day("2024-06-05"),
    4,
    forgiveness,
    today,
  ) fails Refusal.in_advance(3)
  book.record_settlement(1, day("2024-06-05"), 3, forgiveness, today)
  expect book.record_settlement(
    1,
    day("2024-10-05"),
    1,
    forgiveness,
    today,
  ) fails Refusal.in_advance(0)
}

test "a settlement counts in full after a correction, and its household stays in the book" {
  var book = village()
  book.record_settlement(2, day("2025-02-02"), 2, payment, today)
  book.replace_period(2, none, period(:illness, "2025-02-01", ""))
  correct(edit book, 2, Details { holder: "Eva", joined: today })
  withdraw_rules(edit book, 2025, today)
  expect (book.behind_on(2, today), book.statements(2, today)[1].pesos()) == (-2, 400)
  expect remove_household(edit book, 2) fails Refusal.household_has_history
}

test "two settlements that are alike both count, and are removed one at a time" {
  var book = village()
  for _ in 0..2 { book.record_settlement(2, today, 1, payment, today) }
  made = Settlement { date: today, days: 1, means: payment }
  for behind in [1, 2] {
    expect book.behind_on(2, today) == behind
    book.remove_settlement(2, made)
  }

  expect book.remove_settlement(2, made) fails Refusal.gone
  remove_household(edit book, 2)
}

test "a saved book keeps its settlements, and is refused if one couldn't have been recorded" {
  var book = village()
  book.record_settlement(1, day("2024-06-05"), 3, forgiveness, today)
  book.record_settlement(1, today, 1, :payment(200, "No. 7"), today)
  saved = json.encode(book)
  expect json.try_decode<Book>(saved) == book
  for (sound, unsound) in [
    ("2024-06-05", "2023-06-05"),
    (`"days":3`, `"days":0`),
    (`"days":3`, `"days":9000000000000000000`),
    (`"Ill"`, `" "`),
    ("[200,", "[0,"),
  ] {
    expect (unsound, json.try_decode<Book>(saved.replace(sound, unsound))) == (unsound, none)
  }
}
