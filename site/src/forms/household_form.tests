import test_tabs { css, open_tab }
import ../el_sauz
import ../secretary { rows, standing }

with test_tabs

test "a new household owes from the day that it joins, and is kept after a reload" {
  tab = el_sauz.open("/")
  tab.click("Add a household")
  tab.type("Holder’s name", "  Hugo   Ríos ")
  tab.type("Member from", "2027-01-02")
  tab.type("Days from an older book", "5")
  tab.type("Behind or ahead", "ahead")
  tab.click("Save")
  tab.reload()
  expect rows(tab).last() == "Hugo Ríos | 5 ahead | 2 | 0 | 3 days ahead"
}

test "each mistake in the form is explained, and nothing is saved" {
  tab = el_sauz.open("/")
  tab.click("Add a household")
  for (field, mistake, mended, problem) in [
    ("Holder’s name", " ", "Hugo", "Give the holder’s name."),
    ("Holder’s name", "ana ruíz", "Hugo", "Another household has that name."),
    ("Member from", "", "2027-01-01", "Give the date from which"),
    ("Last day as a member", "2026-12-31", "", "The last day can’t come before the first."),
    ("Date of birth", "2061-01-01", "", "The date of birth can’t be in the future."),
    ("Days from an older book", "-1", "0", "a whole number from 0 to 9999"),
  ] {
    tab.type(field, mistake)
    tab.click("Save")
    expect tab.has_text(css("form .alert"), problem)
    tab.type(field, mended)
  }

  tab.click("Cancel")
  expect rows(tab).size == 6
}

test "a date of birth that's entered late takes back what fell due since the birthday" {
  tab = el_sauz.open("/households/5")
  tab.click("Edit")
  expect tab.value("Days from an older book") == "2"
  tab.type("Date of birth", "1962-01-20")
  tab.click("Save")
  expect standing(tab) == "3 days behind Excused for age"
}

test "a household that's on no roll can be removed, and Undo brings it back" {
  tab = el_sauz.open("/households/1")
  expect not tab.is_visible("Remove")
  tab.visit("/households/7")
  expect tab.is_disabled("Undo")
  tab.click("Remove")
  tab.click("Remove the household")
  expect rows(tab).size == 5

  tab.click("Undo")
  expect rows(tab).size == 6
  tab.click("Redo")
  expect rows(tab).size == 5
}

test "a household that isn't a member this year can still be found" {
  tab = el_sauz.open("/")
  tab.click("1 more in the register")
  tab.click("Félix Mora")
  expect tab.texts(css("h1")) == ["Félix Mora"]
}

test "two tabs keep each other's changes, and Undo can't erase the other's" {
  (first, second) = (el_sauz.open("/"), open_tab("/"))
  for (tab, name) in [(first, "Hugo"), (second, "Inés")] {
    tab.click("Add a household")
    tab.type("Holder’s name", name)
  }

  first.click("Save")
  second.click("Save")
  expect rows(first).size == 8 and rows(second).size == 8
  expect first.is_disabled("Undo") and second.is_enabled("Undo")
}
