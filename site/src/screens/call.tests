import test_tabs { BrowserTab, css }
import ../book/fixtures { correct, new_book }
import ../book/household { Details }
import ../el_sauz
import ../secretary { pay }

with test_tabs

fn crew_of(tab: BrowserTab) -> List<Text> { tab.texts(css(".crew b")) }

fn plan(date: Str, size: Str) -> BrowserTab {
  tab = el_sauz.open("/crew")
  tab.type("Date", date)
  tab.type("Households needed", size)
  tab
}

test "the proposal is for next Sunday, and says why each household is left out" {
  tab = el_sauz.open("/crew")
  expect (tab.value("Date"), tab.value("Households needed")) == ("2027-03-07", "2")
  expect crew_of(tab) == ["Gloria Vega"]
  expect tab.is_visible("Only 1 household is available.")
  expect tab.texts(css(".unavailable li")) == [
    "Ana Ruiz Resting, for the workday of Feb 28, 2027",
    "Bruno Díaz Excused for age",
    "Carmen Paz In office",
    "Diego Luna Resting, for the workday of Feb 28, 2027",
    "Elena Soto Away",
  ]
}

test "those furthest behind on the day of the job come first" {
  tab = plan("2027-04-04", "2")
  expect tab.texts(css(".crew li > :not(button)")) == [
    "Ana Ruiz Last worked Jan 10, 2027", "9 days behind",
    "Diego Luna Last worked Sep 6, 2026", "8 days behind",
  ]
  expect tab.texts(css(".reserves li")) == ["Gloria Vega 3 days behind"]
}

test "someone who can't come is replaced by the next in line, for that date only" {
  tab = plan("2027-04-04", "2")
  tab.click("Can’t come: Ana Ruiz")
  expect crew_of(tab) == ["Diego Luna", "Gloria Vega"]
  tab.click("Put back Ana Ruiz")
  expect crew_of(tab) == ["Ana Ruiz", "Diego Luna"]

  tab.click("Can’t come: Diego Luna")
  tab.type("Date", "2027-04-11")
  expect crew_of(tab) == ["Ana Ruiz", "Diego Luna"]
}

test "calling a crew enters the workday, with a notice to send round" {
  tab = plan("2027-04-04", "2")
  tab.type("Work", "Ditch")
  tab.type("Place", "La Toma")
  tab.click("Can’t come: Diego Luna")
  tab.click("Call this crew")
  expect tab.texts(css(".roll a")) == ["Ana Ruiz", "Gloria Vega"]
  tab.click("Copy the notice")
  expect tab.copied()
    == "Faena on Sunday, April 4, 2027. The job: Ditch, La Toma. Called: Ana Ruiz and Gloria Vega."

  // The same crew isn't proposed for the week after.
  tab.click("Next crew")
  tab.type("Date", "2027-04-11")
  expect crew_of(tab) == ["Diego Luna"]
  tab.type("Date", "2027-04-04")
  expect tab.is_visible("Open it") and not tab.is_visible("Call this crew")
}

test "a crew needs a size, and a date that hasn't passed" {
  tab = plan("2027-02-27", "2")
  expect tab.is_visible("Choose today or a later date.")
  tab.type("Date", "2027-03-01")
  for size in ["", "0", "-3"] {
    tab.type("Households needed", size)
    expect tab.is_visible("Say how many households the job needs.")
    expect tab.is_disabled("Call this crew")
  }
}

const six: [Str] = ["Ana", "Beto", "Cruz", "Dora", "Eva", "Fito"]

fn plan_two(tab: BrowserTab, date: Str) {
  tab.click("Next crew")
  tab.type("Date", date)
  tab.type("Households needed", "2")
}

fn call_two(tab: BrowserTab, date: Str) -> List<Text> {
  plan_two(tab, date)
  tab.click("Call this crew")
  tab.texts(css(".roll a"))
}

test "jobs that are planned ahead go round the households that are level" {
  set_time_limit(120s)
  tab = el_sauz.open_book(new_book(six), "/crew")
  expect call_two(tab, "2027-04-04") == ["Ana", "Beto"]
  expect call_two(tab, "2027-03-07") == ["Cruz", "Dora"]
  expect call_two(tab, "2027-03-21") == ["Eva", "Fito"]
  plan_two(tab, "2027-04-18")
  expect tab.texts(css(".crew li > :not(button)")) == [
    "Ana Hasn’t worked yet Already called for Apr 4, 2027",
    "4 days behind",
    "Beto Hasn’t worked yet Already called for Apr 4, 2027",
    "4 days behind",
  ]
}

test "a household that's further behind comes first, though it has a call waiting" {
  set_time_limit(120s)
  var book = new_book(six)
  correct(edit book, 1, Details { ..book.households[1].details, opening: 2 })
  tab = el_sauz.open_book(book, "/crew")
  expect call_two(tab, "2027-03-07") == ["Ana", "Beto"]
  plan_two(tab, "2027-03-21")
  expect tab.texts(css(".crew li > :not(button)")) == [
    "Ana Hasn’t worked yet Already called for Mar 7, 2027",
    "5 days behind",
    "Cruz Hasn’t worked yet",
    "3 days behind",
  ]

  tab.click("Call this crew")
  plan_two(tab, "2027-04-04")
  expect tab.is_visible("Already called for Mar 7, 2027 and Mar 21, 2027")
  tab.resize(360, 800)
  expect not tab.overflows_horizontally(css(".crew li:first-child small:last-child"))
}

test "settled days count towards a crew, but earn no rest, break no tie and cancel no call" {
  set_time_limit(120s)
  tab = el_sauz.open_book(el_sauz.with_price(), "/")
  pay(tab, 1, "2027-02-20", "3")
  pay(tab, 4, "2027-03-01", "2")
  pay(tab, 7, "2027-03-01", "1")
  tab.visit("/crew")
  expect tab.texts(css(".crew :is(b, .standing-text)")) == ["Gloria Vega", "1 day behind"]
  expect tab.texts(css(".unavailable li")).has("Ana Ruiz Resting, for the workday of Feb 28, 2027")

  tab.type("Date", "2027-04-04")
  tab.type("Households needed", "3")
  expect tab.texts(css(".crew :is(b, .standing-text)"))
    == ["Diego Luna", "6 days behind", "Ana Ruiz", "6 days behind", "Gloria Vega", "2 days behind"]
}
