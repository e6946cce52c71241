import test_tabs { css }
import ../el_sauz
import ../secretary { rows }

with test_tabs

test "the workdays are listed latest first, with what's left to mark" {
  expect rows(el_sauz.open("/workdays")) == [
    "Road, Agua Fría | Feb 28, 2027 | 2 | 0 | 2 to mark",
    "Firebreak, Loma Larga | Jan 10, 2027 | 0 | 2 | Taken",
    "Ditch, Los Sabinos | Sep 6, 2026 | 0 | 2 | Taken",
    "Road, El Ocotal | Feb 8, 2026 | 0 | 3 | Taken",
  ]
}

test "a workday needs a free date within the book's years" {
  tab = el_sauz.open("/workdays")
  tab.click("Log a workday")
  for (date, problem) in [
    ("", "Give the workday’s date."),
    ("2027-01-10", "That date already has a workday."),
    ("2025-12-31", "The book begins in 2026."),
  ] {
    tab.type("Date", date)
    tab.click("Open its roll")
    expect tab.is_visible(problem)
  }

  tab.type("Date", "2027-02-14")
  tab.type("Work", "Other work")
  tab.type("Place", "Painting the school")
  tab.click("Open its roll")
  expect tab.texts(css("hgroup > *")) == ["Painting the school", "Sunday, February 14, 2027"]
  tab.click("Workdays")
  expect rows(tab)[1] == "Painting the school | Feb 14, 2027 | 0 | 0 | Not taken"
}

test "a workday's days move with it to another year, but not into the future" {
  tab = el_sauz.open("/workdays/2027-01-10")
  tab.click("Edit")
  tab.type("Date", "2027-03-02")
  tab.click("Save")
  expect tab.is_visible("A roll can’t be taken before its day.")

  tab.type("Date", "2026-12-27")
  tab.click("Save")
  expect tab.texts(css("hgroup p")) == ["Sunday, December 27, 2026"]
  tab.click("Households")
  expect rows(tab)[0] == "Ana Ruiz La Loma | 5 behind | 3 | 0 | 8 days behind"
}

test "deleting a workday asks first, and takes its days with it" {
  tab = el_sauz.open("/workdays/2027-01-10")
  tab.click("Delete")
  tab.click("Cancel")
  tab.click("Delete")
  tab.click("Delete the workday")
  expect rows(tab).size == 3
  tab.click("Households")
  expect rows(tab)[0] == "Ana Ruiz La Loma | 6 behind | 3 | 0 | 9 days behind"
}

test "a workday that's still to come isn't listed as a roll to take" {
  tab = el_sauz.open("/crew")
  tab.click("Call this crew")
  tab.click("Workdays")
  expect rows(tab)[0] == "Road | Mar 7, 2027 | 1 | 0 | Coming up"
}
