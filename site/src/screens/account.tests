import test_tabs { BrowserTab, becomes_true, css }
import ../book/charter { Rules }
import ../book/fixtures { adopt_rules, correct, day, period, quota_of }
import ../book/household { Details }
import ../el_sauz { last_sunday, the_roll, today }
import ../secretary { forgive, pay, record_rules, standing }

with test_tabs

test "last year's account is read under last year's rules" {
  tab = el_sauz.open("/account")
  tab.type("Year", "2026")
  expect tab.texts(css(".sheet hgroup h2")) == ["Account of faenas for 2026"]
  expect tab.has_text(css(".rules"), "Each household owes 4 days a year.")
  expect tab.texts(css(".overview")) == [
    "The village held 2 workdays, and 5 days were given. 4 households are behind, by 13 days in all. Apart from that, Félix Mora left 1 day behind.",
  ]
  expect tab.texts(css(".lines p")) == [
    "Ana Ruiz began 3 days behind, owed 4 days, gave 1, and ended 6 days behind.",
    "Bruno Díaz began up to date, owed 2 days, gave 1, and ended 1 day behind. Excused for age from June 15, 2026.",
    "Carmen Paz began up to date, owed 1 day, gave 1, and ended up to date. Excused as Tesorera since April 1, 2026.",
    "Diego Luna began up to date, owed 5 days, 1 of them a fine, gave 1, and ended 4 days behind.",
    "Elena Soto began 2 days ahead, owed 4 days, gave none, and ended 2 days behind.",
    "Félix Mora began up to date, owed 2 days, gave 1, and ended 1 day behind. Left on May 31, 2026.",
  ]
}

test "this year's account runs to today, and warns of a roll that isn't finished" {
  tab = el_sauz.open("/account")
  expect tab.is_visible("Counted up to March 1, 2027")
  expect tab.has_text(css(".overview"), "1 roll isn’t finished, so some days may be missing.")
  expect tab.texts(css(".lines p"))[4..] == [
    "Elena Soto began 2 days behind, owed 3 days, gave none, and ended 5 days behind. Away, but not excused, since January 15, 2027.",
    "Gloria Vega began up to date, owed 2 days, gave none, and ended 2 days behind. Joined on January 15, 2027.",
  ]
}

test "only the account goes on paper" {
  tab = el_sauz.open("/account")
  expect tab.is_visible("Print") and tab.is_visible("Undo")
  tab.set_printing(true)
  expect tab.is_visible("Account of faenas for 2027")
  expect not tab.is_visible("Print") and not tab.is_visible("Undo")
}

test "an exemption is mentioned only in the years that it touches" {
  var book = el_sauz.book()
  book.replace_period(1, none, period(:illness, "2026-09-20", "2026-12-31"))
  tab = el_sauz.open_book(book, "/account")
  expect tab.texts(css(".lines p"))[0]
    == "Ana Ruiz began 5 days behind, owed 3 days, gave 1, and ended 7 days behind."
  tab.type("Year", "2026")
  expect tab.texts(css(".lines p"))[0]
    .ends_with("Excused for illness from September 20, 2026 to December 31, 2026.")
}

test "a holder whose last day is the last day counted is in the total" {
  var book = el_sauz.book()
  correct(edit book, 6, Details { ..book.households[6].details, left: day("2026-12-31") })
  expect el_sauz.open_book(book, "/account?year=2026").texts(css(".overview")) == [
    "The village held 2 workdays, and 5 days were given. 5 households are behind, by 16 days in all.",
  ]
}

test "all who left owing are named, and no others, even if no member is behind" {
  var book = el_sauz.book()
  for id in book.households.keys() {
    correct(edit book, id, Details { ..book.households[id].details, left: day("2027-01-20") })
  }

  expect el_sauz.open_book(book, "/account").has_text(
    css(".overview"),
    "No household is behind. Apart from that, Ana Ruiz left 6 days behind, Bruno Díaz left 1 day behind, Diego Luna left 5 days behind, Elena Soto left 3 days behind, and Félix Mora left 4 days behind.",
  )
}

fn read_aloud(tab: BrowserTab, year: Int) -> List<Text> {
  tab.visit("/account?year={year}")
  tab.texts(css(".overview, .lines p"))
}

test "payments keep their pesos as the price changes, and one who has left gets a line by paying" {
  set_time_limit(120s)
  tab = el_sauz.open("/")
  last_year = read_aloud(tab, 2026)
  record_rules(tab, 2027, price: "200")
  pay(tab, 5, "2027-02-15", "4")
  record_rules(tab, 2027, price: "250")
  pay(tab, 4, "2027-03-01", "2")
  pay(tab, 6, "2027-03-01", "1")

  this_year = read_aloud(tab, 2027)
  expect this_year[0].starts_with(
    "The village held 1 workday, and 2 days were given. 7 days were paid for, with 1,550 pesos. 5 households are behind, by 17 days in all. 1 roll"
  )
  expect this_year[4..7] == [
    "Diego Luna began 4 days behind, owed 3 days, gave none, paid 500 pesos for 2, and ended 5 days behind.",
    "Elena Soto began 2 days behind, owed 3 days, gave none, paid 800 pesos for 4, and ended 1 day behind. Away, but not excused, since January 15, 2027.",
    "Félix Mora began 1 day behind, owed no days, gave none, paid 250 pesos for 1, and ended up to date. Left on May 31, 2026.",
  ]

  record_rules(tab, 2027, price: "")
  expect (read_aloud(tab, 2026), read_aloud(tab, 2027)) == (last_year, this_year)
  expect last_year[0].ends_with("Félix Mora left 1 day behind.")
}

test "a forgiveness in an earlier year corrects that year, whose account has no pesos" {
  set_time_limit(120s)
  tab = el_sauz.open("/")
  forgive(tab, 4, "2026-12-13", "1", "Fine lifted")
  expect standing(tab) == "6 days behind"
  last_year = read_aloud(tab, 2026)
  expect last_year[0]
    == "The village held 2 workdays, and 5 days were given. 1 day was forgiven. 4 households are behind, by 12 days in all. Apart from that, Félix Mora left 1 day behind."
  expect last_year[4]
    == "Diego Luna began up to date, owed 5 days, 1 of them a fine, gave 1, was forgiven 1, and ended 3 days behind."
  expect not tab.screen().contains("peso")
  expect not read_aloud(tab, 2027).join(" ").contains("forgiven")
}

test "the days owed say how many are fines, counting days and not rolls" {
  var book = el_sauz.book()
  adopt_rules(edit book, 2027, Rules { ..quota_of(0), fine: 2 }, today)
  for id in [3, 4] { book.mark(last_sunday, id, :missed, today) }
  tab = el_sauz.open_book(book, "/")
  lines = read_aloud(tab, 2027)
  expect lines[3].starts_with("Carmen Paz began up to date, owed no days, gave 1,")
  expect lines[4].starts_with("Diego Luna began 4 days behind, owed 2 days, 2 of them fines, gave")

  adopt_rules(edit book, 2027, quota_of(0), today)
  el_sauz.open_in(tab, book, "/")
  expect read_aloud(tab, 2027)[4].contains("owed 1 day, which was a fine, gave none")
}

test "the birthday that excuses a holder is given in its own year, once it has come" {
  (born, ending) = each(
    ("1961-12-31", "behind. Excused for age."),
    ("1962-01-01", "behind. Excused for age from January 1, 2027."),
    ("1962-03-01", "behind. Excused for age from March 1, 2027."),
    ("1962-03-02", "behind."),
  )
  var book = el_sauz.book()
  correct(edit book, 1, Details { ..book.households[1].details, born: day(born) })
  expect read_aloud(el_sauz.open_book(book, "/"), 2027)[1].ends_with(ending)
}

test "one who pays part of a debt after leaving isn't said to have left with the rest" {
  var book = el_sauz.with_price()
  correct(edit book, 1, Details { ..book.households[1].details, left: day("2026-11-30") })
  book.record_settlement(1, day("2027-02-01"), 2, :payment(200, ""), today)
  tab = el_sauz.open_book(book, "/")
  expect read_aloud(tab, 2026)[0].contains("Ana Ruiz left 6 days behind")

  // She also worked a day in January.
  expect read_aloud(tab, 2027)[0].contains(
    "2 days were paid for, with 400 pesos. 4 households are behind, by 15 days in all. Apart from that, Ana Ruiz has left and is still 3 days behind."
  )
}

test "a holder who's away and excused isn't read out as not excused" {
  set_time_limit(120s)
  var book = el_sauz.with_price()
  for id in [2, 3] {
    book.replace_period(id, none, period(:away, "2027-01-15", ""))
  }

  book.replace_period(4, none, period(:away, "2027-01-15", "2027-02-20"))
  book.replace_period(4, none, period(:illness, "2027-02-01", "2027-02-10"))
  tab = el_sauz.open_book(book, "/")
  expect read_aloud(tab, 2027)[2..6] == [
    "Bruno Díaz began 1 day behind, owed no days, gave none, and ended 1 day behind. Excused for age. Away since January 15, 2027.",
    "Carmen Paz began up to date, owed no days, gave 1, and ended 1 day ahead. Excused as Tesorera since April 1, 2026. Away since January 15, 2027.",
    "Diego Luna began 4 days behind, owed 2 days, gave none, and ended 6 days behind. Away from January 15, 2027 to February 20, 2027. Excused for illness from February 1, 2027 to February 10, 2027.",
    "Elena Soto began 2 days behind, owed 3 days, gave none, and ended 5 days behind. Away, but not excused, since January 15, 2027.",
  ]

  tab.click("Español")
  expect becomes_true(10s, () => {
    tab.has_text(css(".lines"), "Con exención por edad. Ausente desde el 15 de enero de 2027.")
  })
}

test "being excused from one workday excuses no absence, and an office needs no name" {
  set_time_limit(120s)
  tab = el_sauz.open(the_roll)
  tab.click("Whole village")
  tab.click("Excused: Elena Soto")
  tab.visit("/households/4")
  tab.click("Record one")
  tab.type("First day", "2027-02-01")
  tab.click("Save")
  expect read_aloud(tab, 2027)[4..6] == [
    "Diego Luna began 4 days behind, owed 1 day, gave none, and ended 5 days behind. Excused for office since February 1, 2027.",
    "Elena Soto began 2 days behind, owed 3 days, gave none, and ended 5 days behind. Away, but not excused, since January 15, 2027.",
  ]
}

test "an age that was lowered after a holder left isn't read out as excusing them" {
  var book = el_sauz.book()
  correct(edit book, 6, Details { ..book.households[6].details, born: day("1964-01-10") })
  adopt_rules(edit book, 2027, Rules { ..quota_of(12), excused_age: 60, price: 200 }, today)
  book.record_settlement(6, today, 1, :payment(200, ""), today)
  expect read_aloud(el_sauz.open_book(book, "/"), 2027)[6]
    .ends_with("ended up to date. Left on May 31, 2026.")
}
