// A form that's left open in one tab, while another changes what it's about.
import test_tabs { BrowserTab, css, open_tab }
import ./el_sauz

with test_tabs

const edit_office = "Edit “In office: From April 1, 2026, with no last day yet”"

fn expect_refused(tab: BrowserTab) {
  tab.click("Save")
  expect tab.has_text(css("form .alert"), "This has been changed in another tab")
}

test "a form that was left open doesn't erase a date of birth" {
  set_time_limit(120s)
  (first, second) = (el_sauz.open("/households/5"), open_tab("/households/5"))
  first.click("Edit")
  second.click("Edit")
  second.type("Date of birth", "1950-01-01")
  second.click("Save")
  first.type("Barrio", "El Centro")
  expect_refused(first)
  expect second.texts(css(".today")) == ["2 days ahead Excused for age"]

  first.click("Cancel")
  first.click("Edit")
  first.type("Barrio", "El Centro")
  first.click("Save")
  expect second.is_visible("El Centro · Aged 77 · Member from January 1, 2026")
}

test "a form that was left open doesn't bring back an office that has ended" {
  set_time_limit(120s)
  (first, second) = (el_sauz.open("/households/3"), open_tab("/households/3"))
  first.click(edit_office)
  second.click(edit_office)
  second.type("Last day, if known", "2026-12-31")
  second.click("Save")
  first.type("Office", "Presidenta")
  expect_refused(first)
  expect second.texts(css(".today")) == ["2 days behind"]
}

test "a form that was left open doesn't write over a household of another book" {
  set_time_limit(120s)
  (first, second) = (el_sauz.open("/households/1"), open_tab("/book"))
  first.click("Edit")
  second.click("Start a new book")
  second.type("Village", "La Ciénega")
  second.type("Holders’ names, one on each line", "Rosa Gil")
  second.click("Start the book")
  expect_refused(first)
  expect second.texts(css(".holder-name")) == ["Rosa Gil"]
}

test "a form that was left open doesn't put back a workday's old place" {
  address = "/workdays/2027-01-10"
  (first, second) = (el_sauz.open(address), open_tab(address))
  first.click("Edit")
  second.click("Edit")
  second.type("Place", "Cerro Alto")
  second.click("Save")
  expect_refused(first)
  expect second.texts(css("h1")) == ["Firebreak, Cerro Alto"]
}
