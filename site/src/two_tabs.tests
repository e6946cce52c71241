// A form that's left open in one tab, while another changes what it's about.
import test_tabs { BrowserTab, css, open_tab }
import ./el_sauz

with test_tabs

const edit_office = "Edit “In office: From April 1, 2026, with no last day yet”"

const price = "Price of a day, in pesos"
const fine = "Extra days for missing"

fn expect_refused(tab: BrowserTab, accept: Str = "Save") {
  tab.click(accept)
  expect tab.has_text(css("form .alert"), "This has been changed in another tab")
}

test "a form that was left open doesn't erase a date of birth" {
  set_time_limit(120s)
  (first, second) = (el_sauz.open("/households/5"), open_tab("/households/5"))
  first.click("Edit")
  second.click("Edit")
  second.type("Date of birth", "1950-01-01")
  second.click("Save")
  first.type("Barrio", "El Centro")
  expect_refused(first)
  expect second.texts(css(".today")) == ["2 days ahead Excused for age"]

  first.click("Cancel")
  first.click("Edit")
  first.type("Barrio", "El Centro")
  first.click("Save")
  expect second.is_visible("El Centro · Aged 77 · Member from January 1, 2026")
}

test "a form that was left open doesn't bring back an office that has ended" {
  set_time_limit(120s)
  (first, second) = (el_sauz.open("/households/3"), open_tab("/households/3"))
  first.click(edit_office)
  second.click(edit_office)
  second.type("Last day, if known", "2026-12-31")
  second.click("Save")
  first.type("Office", "Presidenta")
  expect_refused(first)
  expect second.texts(css(".today")) == ["2 days behind"]
}

test "a form that was left open doesn't write over a household of another book" {
  set_time_limit(120s)
  (first, second) = (el_sauz.open("/households/1"), open_tab("/book"))
  first.click("Edit")
  second.click("Start a new book")
  second.type("Village", "La Ciénega")
  second.type("Holders’ names, one on each line", "Rosa Gil")
  second.click("Start the book")
  expect_refused(first)
  expect second.texts(css(".holder-name")) == ["Rosa Gil"]
}

test "a form that was left open doesn't put back a workday's old place" {
  address = "/workdays/2027-01-10"
  (first, second) = (el_sauz.open(address), open_tab(address))
  first.click("Edit")
  second.click("Edit")
  second.type("Place", "Cerro Alto")
  second.click("Save")
  expect_refused(first)
  expect second.texts(css("h1")) == ["Firebreak, Cerro Alto"]
}

fn open_rules_form(tab: BrowserTab, year: Int) {
  tab.click("Record new rules")
  tab.type("In force from January of", "{year}")
}

fn record_rule(tab: BrowserTab, year: Int, field: Str, figure: Str) {
  open_rules_form(tab, year)
  tab.type(field, figure)
  tab.click("Adopt the rules")
  expect tab.count(css("dialog")) == 0
}

fn two_tabs_at(address: Str) -> (BrowserTab, BrowserTab) {
  (el_sauz.open_book(el_sauz.with_price(), address), open_tab(address))
}

test "a rules form that was left open doesn't put back the old price" {
  set_time_limit(120s)
  (first, second) = two_tabs_at("/rules")
  open_rules_form(first, each(2027, 2028))
  record_rule(second, 2027, price, "300")
  first.type(fine, "2")
  expect_refused(first, accept: "Adopt the rules")
  expect second.texts(css(".era h2")) == ["From 2027", "2026"]
  expect second.texts(css(".era:first-child .terms li:is(:nth-child(3), :last-child)"))
    == ["Missing a workday adds 1 day.", "A day can be paid for with 300 pesos."]

  first.click("Cancel")
  open_rules_form(first, 2027)
  expect first.value(price) == "300"
  first.type(fine, "2")
  first.click("Adopt the rules")
  expect second.is_visible("Missing a workday adds 2 days.")
  el_sauz.pay(first, 1, "2027-03-01", "4")
  expect first.texts(css(".settlements span")) == ["Paid 1,200 pesos for 4 days"]
}

test "a rules form that was left open is accepted after a payment, or a later year's rules" {
  set_time_limit(120s)
  (first, second) = two_tabs_at("/rules")
  open_rules_form(first, 2027)
  record_rule(second, 2028, "Days owed each year", "15")
  el_sauz.pay(second, 1, "2027-03-01", "4")
  first.type(fine, "2")
  first.click("Adopt the rules")
  expect first.texts(css(".terms li:is(:first-child, :nth-child(3))"))[..4] == [
    "Each household owes 15 days a year.",
    "Missing a workday adds 1 day.",
    "Each household owes 12 days a year.",
    "Missing a workday adds 2 days.",
  ]
  expect second.texts(css(".settlements span")) == ["Paid 800 pesos for 4 days"]
}
