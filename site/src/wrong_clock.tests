// A book that has a marked roll or a settlement from after the date on the device.
import test_tabs { BrowserTab, css, open_blank_tab }
import ./book/book { Book }
import ./book/fixtures { day, new_book }
import ./book/workday { Job, Mark }
import ./el_sauz
import ./secretary { fill_in_rules, record_rules, standing, standing_of, withdraw }

with test_tabs

const roll = "/workdays/2028-02-06"

const refusal = "The book has a marked roll on February 6, 2028, which is after today. No rules can be recorded or withdrawn until the device’s date or that roll is put right."

// Ana is called for the date, and has this mark.
fn book_with(date: Str, mark: Mark?) -> Book {
  var kept = new_book(["Ana"])
  kept.schedule(day(date), Job { kind: :road }, [1])
  if mark is some(made) { kept.mark(day(date), 1, made, day(date)) }
  kept
}

fn is_warned(tab: BrowserTab) -> Bool { tab.screen().contains("This device’s date may be wrong.") }

test "a slow clock can't change a year that's over, until the later roll is deleted" {
  tab = el_sauz.open_book(book_with("2028-02-06", :came), "/")
  fill_in_rules(tab, 2027, days: "24")
  tab.click("Adopt the rules")
  expect tab.texts(css("form .alert")) == [refusal]
  expect standing_of(tab, 1) == "3 days behind"
  expect is_warned(tab)

  tab.visit(roll)
  tab.click("Delete")
  tab.click("Delete the workday")
  expect not is_warned(tab)
  record_rules(tab, 2027, days: "24")
  expect standing_of(tab, 1) == "6 days behind"
}

test "a roll that's dated after today shows its marks" {
  tab = el_sauz.open_book(book_with("2028-02-06", :came), roll)
  expect tab.texts(css(".roll [aria-pressed=true]")) == ["Came"]
  expect tab.texts(css(".stats dd")) == ["1", "0", "0", "0", "0"]
  expect tab.is_disabled("Came: Ana")
}

test "a roll from a fast clock stops a withdrawal, until it's moved to a past date" {
  var sauz = el_sauz.book()
  sauz.schedule(day("2028-02-06"), Job { kind: :road }, [])
  sauz.mark(day("2028-02-06"), 1, :came, day("2028-02-06"))
  tab = el_sauz.open_book(sauz, "/rules")
  withdraw(tab, 2027)
  expect tab.has_text(css(".toast"), refusal)

  tab.click("Open that roll")
  tab.click("Edit")
  tab.type("Date", "2027-02-06")
  tab.click("Save")
  expect not is_warned(tab)
  expect tab.texts(css(".roll [aria-pressed=true]")) == ["Came"]
  tab.click("Rules")
  withdraw(tab, 2027)
  expect tab.texts(css(".era h2")) == ["From 2026"]
}

test "every screen warns of a mark that's dated after today, and of nothing else" {
  set_time_limit(120s)
  (date, mark) = (each("2027-03-01", "2027-03-02", "2028-02-06"), each(some(Mark.pardoned), none))
  tab = el_sauz.open_book(book_with(date, mark), "/workdays/{date}")
  is_ahead = date != "2027-03-01" and mark is not none
  expect is_warned(tab) == is_ahead
  for address in ["/", "/households/1", "/crew", "/workdays", "/account", "/rules", "/book"] {
    tab.visit(address)
    expect (address, is_warned(tab)) == (address, is_ahead)
  }
}

// What the roll's own screen, the list of workdays and the first screen say of it.
fn looks_of(tab: BrowserTab, date: Str, mark: Mark) -> List<Text> {
  el_sauz.open_in(tab, book_with(date, mark), "/workdays/{date}")
  var looks = tab.texts(css(".stats dd, .roll small, .roll [aria-pressed=true]"))
  tab.visit("/workdays")
  looks += tab.texts(css("tbody td:last-child"))
  tab.visit("/")
  looks + tab.texts(css(".agenda h2"))
}

test "a marked roll looks the same on either side of today" {
  set_time_limit(120s)
  mark = each(Mark.came, :sent(:named("Beto")), :missed, :pardoned)
  tab = open_blank_tab()
  expect looks_of(tab, "2028-02-06", mark) == looks_of(tab, "2027-02-07", mark)
}

// El Sauz with a price, saved after Elena paid for two days on a date.
fn paid_on(date: Str) -> Book {
  var sauz = el_sauz.with_price()
  sauz.record_settlement(5, day(date), 2, :payment(200, ""), day(date))
  sauz
}

test "every screen warns of a settlement that's dated after today" {
  set_time_limit(120s)
  date = each("2027-03-01", "2027-03-02", "2028-02-06")
  tab = el_sauz.open_book(paid_on(date), "/")
  for address in ["/", "/households/1", "/crew", "/workdays", "/account", "/rules", "/book"] {
    tab.visit(address)
    expect (address, is_warned(tab)) == (address, date != "2027-03-01")
  }
}

// What the page says as rules are recorded for 2027 and 2028, and 2027's are withdrawn.
fn refusals_of_rules(tab: BrowserTab) -> List<Text> {
  var told = List<Text>()
  for year in [2027, 2028] {
    tab.visit("/rules")
    fill_in_rules(tab, year)
    tab.click("Adopt the rules")
    told += tab.texts(css("form .alert"))
  }

  tab.visit("/rules")
  withdraw(tab, 2027)
  told + tab.texts(css(".toast"))
}

test "a payment that's dated after today stops all rules, until it's removed" {
  set_time_limit(120s)
  tab = el_sauz.open_book(paid_on("2027-04-10"), "/account")
  expect not tab.screen().contains("400 pesos")
  told = refusals_of_rules(tab)
  expect told.size == 3
  expect told.all(text => text.contains("a settlement for Elena Soto on April 10, 2027"))
  expect tab.texts(css(".era h2")) == ["From 2027", "2026"]

  tab.click("Open that household")
  expect standing(tab) == "5 days behind Away"
  expect tab.texts(css(".settlements li"))
    == ["Paid 400 pesos for 2 days April 10, 2027 · Dated after today, so it doesn’t count yet"]
  tab.click("Remove “April 10, 2027: Paid 400 pesos for 2 days”")
  expect not is_warned(tab)
  expect refusals_of_rules(tab) == []
  expect tab.texts(css(".era h2")) == ["From 2028", "2026 to 2027"]
}

test "so does a marked roll that's later in the same year" {
  set_time_limit(120s)
  var sauz = el_sauz.with_price()
  sauz.schedule(day("2027-04-10"), Job { kind: :road }, [])
  sauz.mark(day("2027-04-10"), 1, :came, day("2027-04-10"))
  told = refusals_of_rules(el_sauz.open_book(sauz, "/"))
  expect told.size == 3 and told.all(text => text.contains("a marked roll on April 10, 2027"))
}
