import test_tabs { BrowserTab, css, open_blank_tab, open_tab, wait }
import time { Year }
import ../book/charter { Age, Rules }
import ../book/fixtures { adopt_rules, correct, day, new_book }
import ../book/household { Details }
import ../desk { storage_key }
import ../el_sauz { today }
import ../secretary { fill_in_rules, record_rules, rows, standing, withdraw }

with test_tabs

fn standings(tab: BrowserTab, year: Int) -> List<Text> {
  tab.visit("/?year={year}")
  rows(tab)
}

test "each set of rules is shown with its years" {
  tab = el_sauz.open("/rules")
  expect tab.texts(css(".era h2")) == ["From 2027", "2026"]
  expect tab.texts(css(".era .badge")) == ["In force", "Fixed"]
  expect tab.texts(css(".era:last-child .terms li")) == [
    "Each household owes 4 days a year.",
    "A holder is excused while in office, and from the age of 65.",
    "Missing a workday adds 1 day.",
    "A household isn’t proposed within 14 days of another workday of its own.",
    "No price is set for a day.",
  ]
  expect tab.texts(css(".era:last-child .is-due dt")) == ["Jan", "Apr", "Jul", "Oct"]
}

test "new rules for this year change this year, and leave last year as it was" {
  tab = el_sauz.open("/")
  last_year = standings(tab, 2026)
  record_rules(tab, 2027, days: "24", age: "60")
  expect tab.texts(css(".era h2")) == ["From 2027", "2026"]
  expect standings(tab, 2026) == last_year
  expect standings(tab, 2027).has("Diego Luna | 4 behind | 6 | 0 | 10 days behind")
}

test "new rules can't charge an elder for months in which they were excused" {
  tab = el_sauz.open("/")
  (last_year, this_year) = (standings(tab, 2026), standings(tab, 2027))
  fill_in_rules(tab, 2027, days: "12", age: each("70", ""))
  expect named(tab) == ["Bruno Díaz"]
  tab.click("Adopt the rules")
  expect (standings(tab, 2026), standings(tab, 2027)) == (last_year, this_year)

  tab.visit("/crew")
  tab.type("Date", "2027-04-04")
  expect tab.texts(css(".reserves li")).has("Bruno Díaz 2 days behind")
}

test "one Undo takes back a higher age and the exemptions that it gave" {
  tab = el_sauz.open("/rules")
  record_rules(tab, 2027, days: "12", age: "70")
  expect tab.has_text(css(".era:first-child"), "from the age of 70")
  tab.click("Undo")
  expect tab.has_text(css(".era:first-child"), "from the age of 65")
  tab.visit("/households/2")
  expect tab.texts(css(".periods li")) == []
}

test "those who are named follow the year that's picked, and another tab's changes" {
  set_time_limit(120s)
  (first, second) = (el_sauz.open("/rules"), open_tab("/households/5"))
  fill_in_rules(first, 2028, days: "12", age: "70")
  expect named(first) == []
  first.type("In force from January of", "2027")
  second.click("Edit")
  second.type("Date of birth", "1962-02-10")
  second.click("Save")
  expect named(first) == ["Bruno Díaz and Elena Soto"]
  first.click("Adopt the rules")
  expect second.texts(css(".periods li")).has("Excused for age February 10, 2027 to March 1, 2027")
}

test "rules for next year change nothing yet, and can be withdrawn" {
  tab = el_sauz.open("/")
  this_year = standings(tab, 2027)
  record_rules(tab, 2028, days: "24", age: "70")
  expect tab.texts(css(".era h2")) == ["From 2028", "2027", "2026"]
  expect standings(tab, 2027) == this_year

  tab.visit("/rules")
  withdraw(tab, 2028)
  expect tab.texts(css(".era h2")) == ["From 2027", "2026"]
}

test "no year that's over is offered, and numbers out of range are refused" {
  tab = el_sauz.open("/rules")
  fill_in_rules(tab, 2027, days: "53", age: "65")
  tab.click("Adopt the rules")
  expect tab.texts(css("dialog option")) == ["2027", "2028", "2029"]
  expect tab.is_visible("The days owed each year have to be from 0 to 52.")

  tab.type("Days owed each year", "6")
  tab.type("Agreed in assembly on", "2027-03-02")
  tab.click("Adopt the rules")
  expect tab.is_visible("That assembly hasn’t been held yet.")
}

test "every number but the days owed can be left blank" {
  set_time_limit(120s)
  tab = el_sauz.open("/rules")
  fill_in_rules(tab, 2027, days: "", age: "", fine: "", rest: "", price: "")
  tab.click("Adopt the rules")
  expect tab.texts(css("form .alert")) == ["The days owed each year have to be from 0 to 52."]

  tab.type("Days owed each year", "12")
  expect named(tab) == ["Bruno Díaz"]
  tab.click("Adopt the rules")
  expect tab.texts(css(".era:first-child .terms li")) == [
    "Each household owes 12 days a year.",
    "A holder is excused while in office.",
    "Missing a workday adds no days.",
    "A household may be proposed for one workday after another.",
    "No price is set for a day.",
  ]

  tab.click("Next crew")
  tab.type("Date", "2027-03-07")
  tab.type("Households needed", "4")
  expect tab.texts(css(".crew b")) == ["Ana Ruiz", "Diego Luna", "Gloria Vega", "Bruno Díaz"]
  expect tab.texts(css(".crew .standing-text"))
    == ["8 days behind", "7 days behind", "2 days behind", "1 day behind"]
}

test "a price is whole pesos from 1 to 100,000, and is read out in its own years" {
  tab = el_sauz.open("/rules")
  fill_in_rules(tab, 2027, days: "12", age: "65")
  for price in ["0", "-5", "100001", "200.50"] {
    tab.type("Price of a day, in pesos", price)
    tab.click("Adopt the rules")
    expect tab.is_visible("The price has to be whole pesos from 1 to 100,000, or left blank.")
  }

  (price, read_out) = each(("1", "1 peso"), ("100000", "100,000 pesos"), ("1,500", "1,500 pesos"))
  tab.type("Price of a day, in pesos", price)
  tab.click("Adopt the rules")
  tab.reload()
  expect tab.texts(css(".terms li:last-child"))
    == ["A day can be paid for with {read_out}.", "No price is set for a day."]
  tab.click("Account")
  expect tab.has_text(css(".rules"), "A day can be paid for with {read_out}.")
  tab.type("Year", "2026")
  expect tab.has_text(css(".rules"), "No price is set for a day.")
}

test "a run of years under the same rules is named by its first and last" {
  tab = el_sauz.open("/rules")
  record_rules(tab, 2029, days: "6", age: "65")
  expect tab.texts(css(".era h2")) == ["From 2029", "2027 to 2028", "2026"]
}

test "once the year turns, its rules can't be withdrawn or undone, and its account is offered" {
  tab = el_sauz.open("/rules")
  record_rules(tab, 2027, days: "6", age: "65")
  expect tab.is_enabled("Undo") and tab.is_visible("Withdraw the rules for 2027")

  tab.hide()
  wait(24h * 306)
  tab.show()
  expect tab.is_disabled("Undo") and not tab.is_visible("Withdraw the rules for 2027")
  tab.click("Account")
  expect tab.is_visible("Counted up to December 31, 2027")
}

test "a new fine for this year doesn't bring next year's quota forward" {
  tab = el_sauz.open("/rules")
  record_rules(tab, 2028, days: "24", age: "65")
  record_rules(tab, 2027, fine: "2")
  expect standings(tab, 2027).has("Diego Luna | 4 behind | 3 | 0 | 7 days behind")
}

const rule_fields: List<Text> = [
  "Days owed each year",
  "Excused from the age of",
  "Extra days for missing",
  "Days of rest between calls",
  "Price of a day, in pesos",
]

test "the form has the picked year's rules, apart from what has been typed" {
  set_time_limit(120s)
  var book = el_sauz.book()
  agreed_on = day("2027-02-01")
  for (year, rules) in [
    (2028, Rules { days_per_year: 24, excused_age: none, fine: 2, rest_days: 7, price: 200 }),
    (2029, Rules { days_per_year: 6, excused_age: 60, fine: 0, rest_days: 21, price: 250 }),
  ] {
    adopt_rules(edit book, year, rules, agreed_on)
  }

  tab = el_sauz.open_book(book, "/rules")
  typed = each(0..5)
  for picked_first in [2027, 2028, 2029] {
    fill_in_rules(tab, picked_first)
    tab.type(rule_fields[typed], "33")
    for (year, agreed) in [
      ("2027", ["12", "65", "1", "14", ""]),
      ("2029", ["6", "60", "0", "21", "250"]),
      ("2028", ["24", "", "2", "7", "200"]),
    ] {
      tab.type("In force from January of", year)
      expect rule_fields.map(field => tab.value(field))
        == List.filled_by(5, at => if at == typed { "33" } else { copy agreed[at] })
    }

    tab.click("Cancel")
  }
}

// Irma is 58.
fn open_with_irma(excused_age: Age) -> BrowserTab {
  var book = new_book(["Irma"], excused_age: excused_age)
  correct(edit book, 1, Details { ..book.households[1].details, born: day("1968-05-20") })
  el_sauz.open_book(book, "/rules")
}

fn named(tab: BrowserTab) -> List<Text> { tab.texts(css("dialog .kept b")) }

fn expect_irma_excused_through_today(tab: BrowserTab) {
  tab.visit("/crew")
  tab.type("Date", "2027-04-04")
  expect tab.texts(css(".crew :is(b, .standing-text)")) == ["Irma", "1 day behind"]
  tab.visit("/households/1")
  expect tab.texts(css(".periods li")) == ["Excused for age January 1, 2027 to March 1, 2027"]
  expect standing(tab) == "Up to date Excused for age"
  tab.click("Remove “Excused for age: January 1, 2027 to March 1, 2027”")
  expect standing(tab) == "3 days behind"
}

test "an age that was mistyped in a new book can be put right" {
  tab = open_with_irma(56)
  fill_in_rules(tab, 2027, days: "12", age: "65")
  expect named(tab) == ["Irma"]
  tab.click("Adopt the rules")
  expect tab.texts(css("form .alert")) == []
  expect_irma_excused_through_today(tab)
}

test "rules with a mistyped age can be withdrawn" {
  tab = open_with_irma(65)
  record_rules(tab, 2027, days: "12", age: "56")
  tab.reload()
  tab.click("Withdraw the rules for 2027")
  expect named(tab) == ["Irma"]
  tab.click("Cancel")
  expect tab.is_disabled("Undo")
  tab.click("Withdraw the rules for 2027")
  tab.click("Withdraw the rules")
  expect_irma_excused_through_today(tab)
}

fn days_still_owed(tab: BrowserTab) -> Text {
  tab.click("Households")
  owed = copy tab.texts(css(".stats dd"))[2]
  tab.click("Rules")
  owed
}

test "Withdraw asks first, and says that December's days a year would go with the price" {
  set_time_limit(120s)
  priced = "A day can be paid for with 200 pesos."
  tab = el_sauz.open("/rules")
  record_rules(tab, 2027, days: "12", age: "65", price: "200")
  tab.click("Withdraw the rules for 2027")
  expect tab.texts(css("dialog :is(p, li)")) == [
    "2027 would go back to these rules:",
    "Each household owes 4 days a year.",
    "A holder is excused while in office, and from the age of 65.",
    "Missing a workday adds 1 day.",
    "A household isn’t proposed within 14 days of another workday of its own.",
    "No price is set for a day.",
  ]
  tab.click("Cancel")
  expect days_still_owed(tab) == "23" and tab.is_visible(priced)

  tab.click("Withdraw the rules for 2027")
  tab.click("Withdraw the rules")
  expect days_still_owed(tab) == "15" and not tab.is_visible(priced)
  tab.click("Undo")
  expect days_still_owed(tab) == "23" and tab.is_visible(priced)
}

test "whichever rules are withdrawn, the question first gives just those that the year then has" {
  set_time_limit(120s)
  choices: List<List<Year>> = [[2027, 2028, 2029], [2027, 2029], [2028]]
  years = choices[each(0..3)]
  var book = new_book(["Irma"])
  for year in years {
    step = year - 2026
    rules = Rules {
      days_per_year: step,
      excused_age: 65 + step,
      fine: step,
      rest_days: step,
      price: step,
    }

    adopt_rules(edit book, year, rules, today)
  }

  tab = open_blank_tab()
  for year in years {
    el_sauz.open_in(tab, book, "/rules")
    before = tab.stored(:unsent, storage_key)
    tab.click("Withdraw the rules for {year}")
    expect tab.stored(:unsent, storage_key) == before
    promised = tab.texts(css("dialog li"))
    tab.click("Withdraw the rules")
    expect tab.stored(:unsent, storage_key) != before

    // The latest rules are listed first.
    place = years.count(other => other > year) + 1
    expect promised == tab.texts(css(".era:nth-child({place}) .terms li"))
  }
}
