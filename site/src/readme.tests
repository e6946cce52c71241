// The example in README.md, step by step. If one changes, so should the other.
import test_tabs { css, open_blank_tab, wait }
import time
import ./secretary { rows, start_book }

with test_tabs

test "the README's example works as shown, whatever the date" {
  set_time_limit(120s)

  // On a Sunday the next crew is a week away. Late in December it's in the next year, and in
  // January the account would usually be last year's.
  date = each("2027-03-03", "2027-03-07", "2027-12-26", "2027-12-31", "2028-01-01", "2028-02-29")
  tab = open_blank_tab()
  wait((time.parse("{date}T12:00:00Z") else panic("that's a moment")) - Clock.now())
  tab.visit("/")

  tab.click("Start your own book")
  tab.type("Days owed each year", "1")
  tab.type("Extra days for missing", "1")
  start_book(tab, "La Ciénega", "Rosa Gil\nLuis Paz\nEva Ríos\nJuan Peña")
  expect rows(tab).count(row => row.ends_with("| 1 day behind")) == 4

  tab.click("Workdays")
  tab.click("Log a workday")
  tab.click("Open its roll")
  tab.click("Came: Rosa Gil")
  tab.click("Missed: Eva Ríos")
  tab.click("Substitute: Luis Paz")
  tab.type("Substitute’s name", "Beto Gil")
  tab.click("Credit the day")

  tab.click("Next crew")
  tab.type("Households needed", "2")
  expect tab.texts(css(".crew b")) == ["Eva Ríos", "Juan Peña"]
  expect tab.texts(css(".unavailable li")).map(line => "{line.cut(',').0}")
    == ["Rosa Gil Resting", "Luis Paz Resting"]
  tab.click("Call this crew")
  expect tab.is_visible("Copy the notice")

  tab.click("Account")
  expect tab.texts(css(".overview, .lines p")) == [
    "The village held 1 workday, and 2 days were given. 2 households are behind, by 3 days in all.",
    "Eva Ríos began up to date, owed 2 days, 1 of them a fine, gave none, and ended 2 days behind.",
    "Juan Peña began up to date, owed 1 day, gave none, and ended 1 day behind.",
    "Luis Paz began up to date, owed 1 day, gave 1, and ended up to date.",
    "Rosa Gil began up to date, owed 1 day, gave 1, and ended up to date.",
  ]
}
