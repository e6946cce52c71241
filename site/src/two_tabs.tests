// A form that's left open in one tab, while another changes what it's about.
import test_tabs { BrowserTab, css, open_tab }
import ./book/book { Book }
import ./book/charter { Rules }
import ./book/fixtures { adopt_rules, correct, day, new_book, period, quota_of, usually_send }
import ./book/household { Details, Dispute }
import ./book/workday { Job }
import ./desk { storage_key }
import ./el_sauz { last_sunday, the_roll, today }
import ./secretary { edit_names, fill_in_rules, pay, record_rules, standing, standing_of }

with test_tabs

const edit_office = "Edit “In office: From April 1, 2026, with no last day yet”"

const price = "Price of a day, in pesos"
const fine = "Extra days for missing"

fn expect_refused(tab: BrowserTab, accept: Str = "Save") {
  tab.click(accept)
  expect tab.has_text(css("form .alert"), "This has been changed in another tab")
}

test "a form that was left open doesn't erase a date of birth" {
  set_time_limit(120s)
  (first, second) = (el_sauz.open("/households/5"), open_tab("/households/5"))
  first.click("Edit")
  second.click("Edit")
  second.type("Date of birth", "1950-01-01")
  second.click("Save")
  first.type("Barrio", "El Centro")
  expect_refused(first)
  expect standing(second) == "2 days ahead Excused for age"

  first.click("Cancel")
  first.click("Edit")
  first.type("Barrio", "El Centro")
  first.click("Save")
  expect second.is_visible("El Centro · Aged 77 · Member from January 1, 2026")
}

test "a form that was left open doesn't bring back an office that has ended" {
  set_time_limit(120s)
  (first, second) = (el_sauz.open("/households/3"), open_tab("/households/3"))
  first.click(edit_office)
  second.click(edit_office)
  second.type("Last day, if known", "2026-12-31")
  second.click("Save")
  first.type("Office", "Presidenta")
  expect_refused(first)
  expect standing(second) == "2 days behind"
}

test "a form that was left open doesn't write over a household of another book" {
  set_time_limit(120s)
  (first, second) = (el_sauz.open("/households/1"), open_tab("/book"))
  first.click("Edit")
  second.click("Start a new book")
  second.type("Village", "La Ciénega")
  second.type("Holders’ names, one on each line", "Rosa Gil")
  second.click("Start the book")
  expect_refused(first)
  expect second.texts(css(".holder-name")) == ["Rosa Gil"]
}

test "a form that was left open doesn't put back a workday's old place" {
  address = "/workdays/2027-01-10"
  (first, second) = (el_sauz.open(address), open_tab(address))
  first.click("Edit")
  second.click("Edit")
  second.type("Place", "Cerro Alto")
  second.click("Save")
  expect_refused(first)
  expect second.texts(css("h1")) == ["Firebreak, Cerro Alto"]
}

fn two_tabs_at(address: Str) -> (BrowserTab, BrowserTab) {
  (el_sauz.open_book(el_sauz.with_price(), address), open_tab(address))
}

test "a rules form that was left open doesn't put back the old price" {
  set_time_limit(120s)
  (first, second) = two_tabs_at("/rules")
  fill_in_rules(first, each(2027, 2028))
  record_rules(second, 2027, price: "300")
  first.type(fine, "2")
  expect_refused(first, accept: "Adopt the rules")
  expect second.texts(css(".era h2")) == ["From 2027", "2026"]
  expect second.texts(css(".era:first-child .terms li:is(:nth-child(3), :last-child)"))
    == ["Missing a workday adds 1 day.", "A day can be paid for with 300 pesos."]

  first.click("Cancel")
  fill_in_rules(first, 2027)
  expect first.value(price) == "300"
  first.type(fine, "2")
  first.click("Adopt the rules")
  expect second.is_visible("Missing a workday adds 2 days.")
  pay(first, 1, "2027-03-01", "4")
  expect first.texts(css(".settlements span")) == ["Paid 1,200 pesos for 4 days"]
}

test "a rules form that was left open is accepted after a payment, or a later year's rules" {
  set_time_limit(120s)
  (first, second) = two_tabs_at("/rules")
  fill_in_rules(first, 2027)
  record_rules(second, 2028, days: "15")
  pay(second, 1, "2027-03-01", "4")
  first.type(fine, "2")
  first.click("Adopt the rules")
  expect first.texts(css(".terms li:is(:first-child, :nth-child(3))"))[..4] == [
    "Each household owes 15 days a year.",
    "Missing a workday adds 1 day.",
    "Each household owes 12 days a year.",
    "Missing a workday adds 2 days.",
  ]
  expect second.texts(css(".settlements span")) == ["Paid 800 pesos for 4 days"]
}

// Every form or question that replaces or removes a part of the book.
table Form   | address: Str    | opener: Str                   | accept: Str {
  household  | "/households/1" | "Edit"                        | "Save"
  period     | "/households/3" | edit_office                   | "Save"
  workday    | the_roll        | "Edit"                        | "Save"
  rules      | "/rules"        | "Record new rules"            | "Adopt the rules"
  withdrawal | "/rules"        | "Withdraw the rules for 2027" | "Withdraw the rules"
  substitute | the_roll        | "Substitute: Ana Ruiz"        | "Credit the day"
  dispute    | "/account"      | "Dispute: Ana Ruiz"           | "Add its dates to the account"
  deletion   | the_roll        | "Delete"                      | "Delete the workday"
  removal    | "/households/7" | "Remove"                      | "Remove the household"
}

// Records something that the form would take away.
fn get_ahead_of(form: Form, edit book: Book) {
  match form {
    :household => correct(edit book, 1, Details { ..book.households[1].details, barrio: "El Río" })
    :period => {
      office = copy book.households[3].periods[0]
      book.replace_period(3, office, period(:office, "2026-04-01", "2026-12-31"))
    }
    :workday => {
      seen = copy book.workdays[last_sunday].job
      book.reschedule(last_sunday, seen, last_sunday, Job { kind: :ditch }, today)
    }
    :rules | :withdrawal =>
      adopt_rules(edit book, 2027, Rules { ..quota_of(12), price: 300 }, today)
    :substitute | :deletion => book.mark(last_sunday, 1, :came, today)
    :dispute => book.raise_dispute(1, Dispute { year: 2027, figure: :given, note: "I came twice" })
    :removal => book.replace_period(7, none, period(:office, "2027-02-01", ""))
  }
}

test "no form takes away what another tab recorded, and none is refused for anything else" {
  set_time_limit(120s)
  (form, is_overtaken) = (Form.all[each(0..Form.all.size)], each(true, false))
  var book = el_sauz.with_price()
  tab = el_sauz.open_book(book, form.address)
  tab.click(form.opener)
  if form == :substitute { tab.type("Substitute’s name", "Beto Gil") }

  book.mark(day("2027-01-10"), 4, :came, today)
  if is_overtaken { get_ahead_of(form, edit book) }
  el_sauz.save(tab, book)
  before = tab.stored(:unsent, storage_key)
  tab.click(form.accept)
  is_refused = tab.screen().contains("This has been changed in another tab")
  expect (form, is_refused) == (form, is_overtaken)
  if is_overtaken { expect tab.stored(:unsent, storage_key) == before }
  if not is_overtaken { expect tab.count(css("dialog")) == 0 }
}

test "a form isn't refused if what it would take away has already gone" {
  set_time_limit(120s)
  form = each(Form.substitute, :dispute, :deletion, :removal)
  var book = el_sauz.with_price()
  get_ahead_of(form, edit book)
  tab = el_sauz.open_book(book, form.address)
  tab.click(form.opener)
  if form == :substitute { tab.type("Substitute’s name", "Beto Gil") }

  // This has no mark or dispute, and no workday of last Sunday or household of Gloria's.
  el_sauz.save(tab, if form is :substitute | :dispute { el_sauz.book() } else { new_book(["Ana"]) })
  tab.click(form.accept)
  expect (form, tab.count(css("dialog, .toast"))) == (form, 0)
}

test "Substitute is refused if it's still open on a usual name that has changed, and only then" {
  set_time_limit(120s)
  (now, typed, is_refused) = each(
    ("Beto Gil Paz", "beto gil", true),
    ("", "Beto Gil", true),
    ("BETO GIL", "Beto Gil", false),
    ("Beto Gil Paz", "Lupe Ríos", false),
  )
  var book = el_sauz.book()
  usually_send(edit book, 1, "Beto Gil")
  (first, second) = (el_sauz.open_book(book, the_roll), open_tab("/"))
  first.click("Substitute: Ana Ruiz")
  edit_names(second, 1, usual_substitute: now)
  first.type("Substitute’s name", typed)
  first.press("enter")
  expect first.screen().contains("This has been changed in another tab") == is_refused
  expect standing_of(second, 1) == if is_refused { "8 days behind" } else { "7 days behind" }
}
