import test_tabs { BrowserTab, css, open_tab }
import ../book/fixtures { correct, day, mark_afresh }
import ../book/household { Details }
import ../el_sauz { the_roll, today }
import ../secretary { fill_in_payment, forgive, pay, record_rules, rows, standing, standing_of }

with test_tabs

const in_advance = "Nobody settles in advance. That would put the household ahead, on this date or on that of a later settlement."

fn problem(tab: BrowserTab) -> Text { tab.texts(css("form .alert")).join(" ") }

fn listed(tab: BrowserTab) -> List<Text> { tab.texts(css(".settlements li")) }

fn totals(tab: BrowserTab) -> List<Text> {
  tab.visit("/")
  tab.texts(css(".stats dd"))
}

test "a payment is refused beyond what was owed on its date, and shows its pesos first" {
  set_time_limit(120s)
  tab = el_sauz.open_book(el_sauz.with_price(), "/")
  pay(tab, 5, "2027-02-15", "5")
  expect problem(tab) == "{in_advance} Only 4 days could be settled on this date."
  tab.type("Days", "4")
  tab.type("Note, such as a receipt number", " Receipt  31")
  expect tab.texts(css(".cost")) == ["The price of a day in 2027 is 200 pesos. To pay: 800 pesos"]
  tab.click("Record the payment")

  tab.reload()
  expect listed(tab) == ["Paid 800 pesos for 4 days · Receipt 31 February 15, 2027"]
  expect rows(tab)[2..] == [
    "Feb 1 | The month’s share fell due | 1 |  |  | 4 days behind",
    "Feb 15 | Paid 800 pesos for 4 days · Receipt 31 |  |  | 4 | Up to date",
    "Mar 1 | The month’s share fell due | 1 |  |  | 1 day behind",
  ]
  expect totals(tab) == ["1", "2", "19", "5 of 6"]
}

test "a forgiveness needs a reason and no price" {
  set_time_limit(120s)
  tab = el_sauz.open("/")
  pay(tab, 2, "2027-02-14", "1")
  expect problem(tab).starts_with("The rules of 2027 set no price for a day")
  forgive(tab, 2, "2027-02-14", "1", each("", " \u{a0}"))
  expect problem(tab) == "Give the assembly’s reason for forgiving the days."
  forgive(tab, 2, "2027-02-14", "1", "Too old to work it")
  expect standing(tab) == "Up to date Excused for age"
  expect rows(tab)[3] == "Feb 14 | Forgiven 1 day · Too old to work it |  |  | 1 | Up to date"
  expect totals(tab) == ["1", "2", "22", "4 of 6"]
}

test "the form says why it refuses a settlement" {
  set_time_limit(120s)
  tab = el_sauz.open_book(el_sauz.with_price(), "/")
  for (id, date, days, told) in [
    (1, "2027-03-01", "0", "Give the days, as a whole number of 1 or more."),
    (1, "2027-03-01", "", "Give the days, as a whole number of 1 or more."),
    (1, "", "1", "Give the date."),
    (1, "2027-03-02", "1", "A settlement can’t be dated after today."),
    (1, "2025-12-31", "1", "The book begins in 2026."),
    (
      7,
      "2027-01-14",
      "1",
      "A settlement can’t be dated before the household joined, on January 15, 2027.",
    ),
    (3, "2027-03-01", "1", "{in_advance} No days could be settled on this date."),
    (1, "2027-03-01", "900000000000000", "{in_advance} Only 8 days could be settled on this date."),
  ] {
    forgive(tab, id, date, days, "Ill")
    expect problem(tab) == told
  }

  pay(tab, 1, "2026-12-20", "1")
  expect tab.texts(css(".cost")) == ["No price is set for 2026."]
  expect problem(tab).starts_with("The rules of 2026 set no price for a day")
  expect totals(tab) == ["1", "2", "23", "5 of 6"]
}

test "an earlier settlement is refused if it would put the household ahead at a later one" {
  tab = el_sauz.open_book(el_sauz.with_payment(), "/")
  forgive(tab, 5, "2027-01-20", "1", "Hardship")
  expect problem(tab) == "{in_advance} No days could be settled on this date."
  tab.type("Date", "2027-03-01")
  tab.click("Record the forgiveness")
  expect standing(tab) == "Up to date Away"
}

test "Undo covers recording and removing, and a household that has settled can't be removed" {
  tab = el_sauz.open_book(el_sauz.with_price(), "/")
  pay(tab, 7, "2027-03-01", "1")
  expect not tab.is_visible("Remove")
  tab.click("Remove “March 1, 2027: Paid 200 pesos for 1 day”")
  expect standing(tab) == "2 days behind" and tab.is_visible("Remove")
  tab.click("Undo")
  expect listed(tab) == ["Paid 200 pesos for 1 day March 1, 2027"]
  tab.click("Undo")
  expect listed(tab) == []
}

test "an open form follows another tab's price, and can't settle the days that it has settled" {
  set_time_limit(120s)
  (first, second) = (el_sauz.open_book(el_sauz.with_price(), "/"), open_tab("/rules"))
  fill_in_payment(first, 7, "2027-03-01", "2")
  record_rules(second, 2027, price: "250")
  expect first.texts(css(".cost b")) == ["To pay: 500 pesos"]

  forgive(second, 7, "2027-03-01", "1", "New here")
  first.click("Record the payment")
  expect problem(first) == "{in_advance} Only 1 day could be settled on this date."
  first.type("Days", "1")
  first.click("Record the payment")
  expect listed(second)
    == ["Forgiven 1 day · New here March 1, 2027", "Paid 250 pesos for 1 day March 1, 2027"]
}

fn pointed_out(tab: BrowserTab, year: Int) -> List<Text> {
  tab.visit("/account?year={year}")
  tab.texts(css(".lines p")).filter(line => line.contains("more than was owed"))
}

test "a payment that a correction makes too large counts in full, and is pointed out" {
  set_time_limit(120s)
  tab = el_sauz.open_book(el_sauz.with_payment(), "/")
  expect pointed_out(tab, 2027) == []
  tab.visit("/households/5")
  expect tab.texts(css(".excess")) == []
  tab.click("Record one")
  tab.type("Reason", "Excused for illness")
  tab.type("First day", "2027-01-01")
  tab.type("Last day, if known", "2027-02-28")
  tab.click("Save")
  told = "The payment of February 15, 2027 is more than was owed, and left the household 2 days ahead that day. That’s for the assembly to decide."
  expect standing(tab) == "1 day ahead Away"
  expect tab.texts(css(".excess")) == [told]

  tab.click("Remove “February 15, 2027: Paid 800 pesos for 4 days · Receipt 31”")
  expect standing(tab) == "3 days behind Away"
  expect tab.texts(css(".excess")) == []
  tab.click("Undo")
  expect listed(tab) == ["Paid 800 pesos for 4 days · Receipt 31 February 15, 2027"]
  expect pointed_out(tab, 2026) == []
  expect pointed_out(tab, 2027) is [line] and line.starts_with("Elena") and line.ends_with(told)
}

test "so is a forgiveness, in its own year, though the household is behind again by now" {
  var book = el_sauz.book()
  book.record_settlement(4, day("2026-09-06"), 3, :forgiveness("Ill"), today)
  mark_afresh(edit book, day("2026-02-08"), 4, :pardoned, today)
  tab = el_sauz.open_book(book, "/households/4")
  told = "The forgiveness of September 6, 2026 is more than was owed, and left the household 1 day ahead that day. That’s for the assembly to decide."
  expect standing(tab) == "3 days behind"
  expect tab.texts(css(".excess")) == [told]
  expect pointed_out(tab, 2026) is [line] and line.starts_with("Diego") and line.ends_with(told)
  expect pointed_out(tab, 2027) == []
}

test "every settlement of a date is pointed out, until one of them is removed" {
  set_time_limit(120s)
  tab = el_sauz.open_book(el_sauz.with_price(), "/")
  pay(tab, 7, "2027-03-01", "1")
  forgive(tab, 7, "2027-03-01", "1", "New here")
  tab.visit(the_roll)
  tab.click("Whole village")
  tab.click("Came: Gloria Vega")
  told = ["payment", "forgiveness"].map(means => {
    "The {means} of March 1, 2027 is more than was owed, and left the household 1 day ahead that day. That’s for the assembly to decide."
  })

  expect pointed_out(tab, 2027) is [line]
    and line.starts_with("Gloria")
    and line.ends_with(told.join(" "))
  expect standing_of(tab, 7) == "1 day ahead"
  expect tab.texts(css(".excess")) == told

  tab.click("Remove “March 1, 2027: Forgiven 1 day · New here”")
  expect standing(tab) == "Up to date"
  expect tab.texts(css(".excess")) == []
}

test "a settlement keeps its year when the household is found to have joined later" {
  var book = el_sauz.book()
  book.record_settlement(5, day("2026-12-13"), 2, :forgiveness("Ill"), today)
  correct(edit book, 5, Details { ..book.households[5].details, joined: day("2027-01-01") })
  tab = el_sauz.open_book(book, "/households/5")
  expect tab.texts(css(".figures"))[0] == "4 days ahead Owed 0, gave 0, settled 2"
  expect pointed_out(tab, 2026).size == 1
  expect tab.has_text(css(".overview"), "2 days were forgiven.")
}
