// Which day the page takes it to be, as a day or a year ends in a village six hours behind UTC.
import test_tabs { BrowserTab, css, open_blank_tab, wait }
import ./book/fixtures { correct, day }
import ./book/household { Details }
import ./el_sauz
import ./secretary { fill_in_rules, record_rules, standing }

with test_tabs

const year_is_over = "That year is over, so its rules are fixed."

// Opens El Sauz's rules when 2027 has this long left there.
fn open_before_midnight(left: Duration) -> BrowserTab { open_before("2028-01-01", left) }

fn open_before(date: Str, left: Duration) -> BrowserTab {
  tab = open_blank_tab()
  tab.set_time_zone("America/Mexico_City")
  midnight = time.parse("{date}T00:00:00-06:00") else panic("that's a moment")
  wait(midnight - Clock.now() - left)
  el_sauz.open_in(tab, el_sauz.book(), "/rules")
  tab
}

// The quota that's saved for 2027, which El Sauz set at 12, after 4 the year before.
fn quota(tab: BrowserTab) -> Int? {
  saved = try json.try_decode<Saved>(try tab.stored(:unsent, storage_key))
  (try saved.book).charter.rules_for(2027).days_per_year
}

// The page looks at the clock once a minute, so this passes midnight without its noticing.
fn pass_midnight_unnoticed(tab: BrowserTab) {
  wait(40s)
  expect tab.texts(css(".era .badge")) == ["In force", "Fixed"]
  expect tab.is_visible("Withdraw the rules for 2027")
}

test "the year lasts until midnight in the village, though it has ended in UTC" {
  tab = open_before_midnight(5m)
  record_rules(tab, 2027, days: "6")
  expect quota(tab) == 6
  secretary.withdraw(tab, 2027)
  expect quota(tab) == 4
  tab.click("Undo")
  expect quota(tab) == 6

  tab.click("Households")
  expect tab.is_visible("How each household stands on December 31, 2027")
  wait(6m)
  expect tab.is_visible("How each household stands on January 1, 2028")
}

test "rules can't be adopted for a year that ended seconds ago" {
  tab = open_before_midnight(20s)
  fill_in_rules(tab, 2027, days: "6")
  pass_midnight_unnoticed(tab)
  tab.click("Adopt the rules")
  expect tab.is_visible(year_is_over)
  expect quota(tab) == 12
}

test "rules can't be withdrawn from a year that ended seconds ago" {
  tab = open_before_midnight(20s)
  pass_midnight_unnoticed(tab)
  secretary.withdraw(tab, 2027)
  expect tab.has_text(css(".toast"), year_is_over)
  expect quota(tab) == 12
}

test "Undo can't change the rules of a year that ended seconds ago" {
  tab = open_before_midnight(20s)
  record_rules(tab, 2027, days: "6")
  pass_midnight_unnoticed(tab)
  tab.click("Undo")
  expect quota(tab) == 6
  expect tab.is_disabled("Undo")
}

test "Redo can't change the rules of a year that ended seconds ago" {
  tab = open_before_midnight(20s)
  record_rules(tab, 2027, days: "6")
  tab.click("Undo")
  pass_midnight_unnoticed(tab)
  tab.click("Redo")
  expect quota(tab) == 12
  expect tab.is_disabled("Redo")
}

test "Undo doesn't charge an elder for the months since a rule excused them" {
  var sauz = el_sauz.book()
  correct(edit sauz, 4, Details { ..sauz.households[4].details, born: day("1965-01-01") })
  tab = el_sauz.open_book(sauz, "/rules")
  record_rules(tab, 2027, age: "60")
  tab.hide()
  wait(24h * 200)
  tab.show()

  expect tab.is_disabled("Undo")
  tab.visit("/households/4")
  expect standing(tab) == "4 days behind Excused for age"
}

test "Undo and Redo change the rules only on the day that they were recorded" {
  (is_withdrawn, button, is_next_day) = (each(false, true), each("Undo", "Redo"), each(false, true))
  tab = open_before("2027-06-01", 20s)
  if is_withdrawn { secretary.withdraw(tab, 2027) } else { record_rules(tab, 2027, days: "6") }

  if button == "Redo" { tab.click("Undo") }
  before = quota(tab)
  if is_next_day { wait(40s) }
  tab.click(button)
  expect (quota(tab) == before) == is_next_day
}

test "any other change can still be undone the next day" {
  tab = open_before("2027-06-01", 20s)
  secretary.withdraw(tab, 2027)
  wait(2m)
  tab.click("The book")
  tab.type("Village’s name", "El Sauzal")
  tab.press("enter")
  wait(24h)
  tab.click("Undo")
  expect tab.value("Village’s name") == "El Sauz"
}
