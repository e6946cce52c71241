// Two quick taps on one spot of a phone's screen, where the first changes what's under the finger.
import test_tabs { BrowserTab, css, open_blank_tab, wait }
import ./book/book { Book }
import ./book/fixtures { day, period }
import ./book/household { Dispute }
import ./desk { storage_key }
import ./el_sauz { last_sunday, the_roll, today }
import ./secretary { standing }

with test_tabs

const screen_height = 800

fn open_phone(book: Book, address: Str) -> BrowserTab {
  tab = open_blank_tab()
  tab.add_touch_screen()
  tab.resize(390, screen_height)
  el_sauz.open_in(tab, book, address)
  tab
}

// Scrolls the target as near to this height on the screen as the page's ends allow.
fn scroll_to(tab: BrowserTab, target: Str, height: Int) {
  tab.scroll_by(target, 0.0, 0.0)
  tab.scroll_by(target, 0.0, tab.bounding_box(target).y - F64(height))
}

fn double_tap(tab: BrowserTab, target: Str) {
  box = tab.bounding_box(target)
  (x, y) = (box.x + box.width / 2.0, box.y + box.height / 2.0)
  for _ in 0..2 {
    surface = css(if tab.count(css("dialog")) > 0 { "dialog" } else { "html" })
    origin = tab.bounding_box(surface)
    tab.finger_down(surface, x - origin.x, y - origin.y)
    tab.finger_up()
    wait(250ms)
  }
}

// Ana has paid for these days, on these dates.
fn with_payments(payments: [(Str, Int)]) -> Book {
  var sauz = el_sauz.with_price()
  for (date, days) in payments {
    sauz.record_settlement(1, day(date), days, :payment(200, ""), today)
  }

  sauz
}

test "a double tap removes one payment, and a later tap removes the next" {
  set_time_limit(120s)
  sauz = with_payments([("2027-02-01", 1), ("2027-02-10", 2), ("2027-02-20", 3)])
  tab = open_phone(sauz, "/households/1")
  expect standing(tab) == "2 days behind"
  bin = "Remove “February 1, 2027: Paid 200 pesos for 1 day”"
  scroll_to(tab, bin, screen_height / 2)
  double_tap(tab, bin)
  expect tab.texts(css(".settlements span"))
    == ["Paid 400 pesos for 2 days", "Paid 600 pesos for 3 days"]
  expect standing(tab) == "3 days behind"

  wait(2s)
  (next, after) = each(
    ("Undo", "2 days behind"),
    ("Remove “February 10, 2027: Paid 400 pesos for 2 days”", "5 days behind"),
  )
  tab.tap(next)
  expect standing(tab) == after
}

test "a double tap on an illness leaves the office that's listed below it" {
  set_time_limit(120s)
  var sauz = el_sauz.with_price()
  sauz.replace_period(3, none, period(:illness, "2026-02-10", "2026-02-20"))
  tab = open_phone(sauz, "/households/3")
  bin = "Remove “Excused for illness: February 10, 2026 to February 20, 2026”"
  scroll_to(tab, bin, screen_height - 120)
  double_tap(tab, bin)
  expect tab.texts(css(".periods span:has(.badge)")) == ["In office Tesorera"]
  expect standing(tab) == "1 day ahead In office"
}

// Each list has several rows. Ana's first two settlements are alike, and are from a year whose
// dates aren't shown above them, so removing one moves nothing but the rows below it.
fn crowded_book() -> Book {
  var sauz = with_payments([("2027-02-20", 3)])
  for _ in 0..2 {
    sauz.record_settlement(1, day("2026-12-13"), 1, :forgiveness("Ill"), today)
  }

  for month in ["02", "03", "05"] {
    sauz.replace_period(1, none, period(:illness, "2026-{month}-10", "2026-{month}-20"))
  }

  for id in [1, 2, 3] {
    sauz.raise_dispute(id, Dispute { year: 2027, figure: :settled })
  }

  sauz.mark(last_sunday, 1, :missed, today)
  sauz
}

// Each control that takes something away, and the screen that it's on.
const removers: List<(Text, Text)> = [
  ("/households/1", ".settlements li:nth-child(1) button"),
  ("/households/1", ".settlements li:nth-child(2) button"),
  ("/households/1", ".settlements li:nth-child(3) button"),
  ("/households/1", ".periods li:nth-child(1) button:last-child"),
  ("/households/1", ".periods li:nth-child(2) button:last-child"),
  ("/households/1", ".periods li:nth-child(3) button:last-child"),
  ("/account", ".dispute:nth-of-type(1) button"),
  ("/account", ".dispute:nth-of-type(3) button"),
  ("/workdays/2027-01-10", ".roll li:first-child .choice-came"),
  (the_roll, ".roll li:first-child .choice-came"),
  (the_roll, "main > header .ghost"),
  ("/rules", ".era:first-child button"),
]

test "a double tap does to the book just what one tap does, however the page is scrolled" {
  set_time_limit(120s)
  (address, selector) = removers[each(0..removers.size)]
  (book, target) = (crowded_book(), css(selector))
  tab = open_phone(book, address)
  tab.tap(target)
  after_one = tab.stored(:unsent, storage_key)
  for height in 150..=screen_height - 120 by 130 {
    el_sauz.open_in(tab, book, address)
    scroll_to(tab, target, height)
    double_tap(tab, target)
    is_same = tab.stored(:unsent, storage_key) == after_one
    expect (selector, height, is_same) == (selector, height, true)
  }
}
