// What the secretary does on the page, and reads from it. A step that more than one file of tests
// needs goes here.
import test_tabs { BrowserTab, css }

// The forms. A field that isn't given is left as the form has it.

fn fill_in(tab: BrowserTab, field: Str, text: Str?) {
  if text is some(typed) { tab.type(field, typed) }
}

pub fn start_book(tab: BrowserTab, village: Str, holders: Str) {
  tab.type("Village", village)
  tab.type("Holders’ names, one on each line", holders)
  tab.click("Start the book")
}

pub fn edit_names(tab: BrowserTab, id: Int, holder: Str? = none, usual_substitute: Str? = none) {
  tab.visit("/households/{id}")
  tab.click("Edit")
  fill_in(tab, "Holder’s name", holder)
  fill_in(tab, "Usual substitute, if any", usual_substitute)
  tab.click("Save")
}

pub fn send(tab: BrowserTab, holder: Str, substitute: Str) {
  tab.click("Substitute: {holder}")
  tab.type("Substitute’s name", substitute)
  tab.press("enter")
}

pub fn fill_in_rules(
  tab: BrowserTab,
  year: Int,
  days: Str? = none,
  age: Str? = none,
  fine: Str? = none,
  rest: Str? = none,
  price: Str? = none,
) {
  // A visit loads the page afresh, which would forget what there is to undo.
  if tab.address() != "/rules" { tab.visit("/rules") }
  tab.click("Record new rules")
  tab.type("In force from January of", "{year}")
  fill_in(tab, "Days owed each year", days)
  fill_in(tab, "Excused from the age of", age)
  fill_in(tab, "Extra days for missing", fine)
  fill_in(tab, "Days of rest between calls", rest)
  fill_in(tab, "Price of a day, in pesos", price)
}

// This is for rules that should be accepted.
pub fn record_rules(
  tab: BrowserTab,
  year: Int,
  days: Str? = none,
  age: Str? = none,
  fine: Str? = none,
  price: Str? = none,
) {
  fill_in_rules(tab, year, days: days, age: age, fine: fine, price: price)
  tab.click("Adopt the rules")
  expect tab.count(css("dialog")) == 0
}

pub fn withdraw(tab: BrowserTab, year: Int) {
  tab.click("Withdraw the rules for {year}")
  tab.click("Withdraw the rules")
}

pub fn fill_in_payment(tab: BrowserTab, id: Int, date: Str, days: Str) {
  tab.visit("/households/{id}")
  tab.click("Settle days")
  tab.type("Date", date)
  tab.type("Days", days)
}

pub fn pay(tab: BrowserTab, id: Int, date: Str, days: Str) {
  fill_in_payment(tab, id, date, days)
  tab.click("Record the payment")
}

pub fn forgive(tab: BrowserTab, id: Int, date: Str, days: Str, reason: Str) {
  fill_in_payment(tab, id, date, days)
  tab.click("Forgiveness")
  tab.type("The assembly’s reason", reason)
  tab.click("Record the forgiveness")
}

// The screens.

// How the household whose page is open stands today, and then why it can't be called, if it can't.
pub fn standing(tab: BrowserTab) -> Text { tab.texts(css(".today")).join(" | ") }

pub fn standing_of(tab: BrowserTab, id: Int) -> Text {
  tab.visit("/households/{id}")
  standing(tab)
}

// A roll's numbers who came, sent a substitute, missed, were excused and are still to mark.
pub fn counts(tab: BrowserTab) -> Text { tab.texts(css(".stats dd")).join(" ") }

// The text of each row of the screen's table, with its cells between bars.
pub fn rows(tab: BrowserTab) -> List<Text> {
  tab.texts(css("tbody td:not([colspan])"))
    .chunks(tab.count(css("thead th")))
    .map(cells => cells.join(" | "))
}
