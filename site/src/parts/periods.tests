import test_tabs { css }
import ../el_sauz
import ../secretary { standing }

with test_tabs

const in_office = "In office: From April 1, 2026, with no last day yet"

test "a term of office cancels the days and the fine within it" {
  tab = el_sauz.open("/households/4")
  tab.click("Record one")
  tab.type("Office", "Topil")
  tab.type("First day", "2026-02-01")
  tab.type("Last day, if known", "2026-07-01")
  tab.click("Save")
  expect tab.texts(css(".periods li")) == ["In office Topil February 1, 2026 to July 1, 2026"]
  expect standing(tab) == "4 days behind"
}

test "time away changes no figure" {
  tab = el_sauz.open("/households/4")
  tab.click("Record one")
  tab.type("Reason", "Away")
  expect tab.is_visible("The household isn’t proposed, but its days go on falling due.")
  tab.type("First day", "2026-01-01")
  tab.click("Save")
  expect standing(tab) == "7 days behind Away"
}

test "days fall due again once an office has ended, but not for the term itself" {
  tab = el_sauz.open("/households/3")
  tab.click("Edit “{in_office}”")
  tab.type("Last day, if known", "2026-03-31")
  tab.click("Save")
  expect tab.is_visible("The last day can’t come before the first.")

  tab.type("Last day, if known", "2027-01-31")
  tab.click("Save")
  expect tab.count(css(".periods li")) == 1
  expect standing(tab) == "1 day behind"
}

test "a period can be removed, and a form that's left half filled is forgotten" {
  tab = el_sauz.open("/households/3")
  tab.click("Edit “{in_office}”")
  tab.type("Office", "Presidenta")
  tab.press("escape")
  tab.click("Record one")
  expect tab.value("Office") == ""
  tab.click("Cancel")

  tab.click("Remove “{in_office}”")
  expect standing(tab) == "5 days behind"
}
