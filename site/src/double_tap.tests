// Two quick taps on one spot of a phone's screen, where the first changes what's under the finger.
import test_tabs { BrowserTab, css, open_blank_tab, wait }
import ./book/book { Book }
import ./book/fixtures { day, period }
import ./el_sauz

with test_tabs

const screen_height = 800

fn open_phone(book: Book, address: Str) -> BrowserTab {
  tab = open_blank_tab()
  tab.add_touch_screen()
  tab.resize(390, screen_height)
  el_sauz.open_in(tab, book, address)
  tab
}

// Scrolls the target as near to this height on the screen as the page's ends allow.
fn scroll_to(tab: BrowserTab, target: Str, height: Int) {
  tab.scroll_by(target, 0.0, 0.0)
  tab.scroll_by(target, 0.0, tab.bounding_box(target).y - F64(height))
}

fn double_tap(tab: BrowserTab, target: Str) {
  box = tab.bounding_box(target)
  for _ in 0..2 {
    page = tab.bounding_box(css("html"))
    tab.finger_down(css("html"), box.x + box.width / 2.0, box.y + box.height / 2.0 - page.y)
    tab.finger_up()
    wait(250ms)
  }
}

fn standing(tab: BrowserTab) -> Text { tab.texts(css(".today .standing-text")).join(" ") }

// Ana has paid for these days, on these dates.
fn with_payments(payments: [(Str, Int)]) -> Book {
  var sauz = el_sauz.with_price()
  for (date, days) in payments {
    sauz.record_settlement(1, day(date), days, :payment(200, ""), day("2027-03-01"))
  }

  sauz
}

test "a double tap removes one payment, and a later tap removes the next" {
  set_time_limit(120s)
  sauz = with_payments([("2027-02-01", 1), ("2027-02-10", 2), ("2027-02-20", 3)])
  tab = open_phone(sauz, "/households/1")
  expect standing(tab) == "2 days behind"
  bin = "Remove “February 1, 2027: Paid 200 pesos for 1 day”"
  scroll_to(tab, bin, screen_height / 2)
  double_tap(tab, bin)
  expect tab.texts(css(".settlements span"))
    == ["Paid 400 pesos for 2 days", "Paid 600 pesos for 3 days"]
  expect standing(tab) == "3 days behind"

  wait(2s)
  (next, after) = each(
    ("Undo", "2 days behind"),
    ("Remove “February 10, 2027: Paid 400 pesos for 2 days”", "5 days behind"),
  )
  tab.tap(next)
  expect standing(tab) == after
}

test "a double tap on an illness leaves the office that's listed below it" {
  set_time_limit(120s)
  var sauz = el_sauz.with_price()
  sauz.replace_period(3, none, period(:illness, "2026-02-10", "2026-02-20"))
  tab = open_phone(sauz, "/households/3")
  bin = "Remove “Excused for illness: February 10, 2026 to February 20, 2026”"
  scroll_to(tab, bin, screen_height - 120)
  double_tap(tab, bin)
  expect tab.texts(css(".periods span:has(.badge)")) == ["In office Tesorera"]
  expect standing(tab) == "1 day ahead"
}
