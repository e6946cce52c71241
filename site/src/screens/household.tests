import test_tabs { BrowserTab, css }
import ../el_sauz { today }
import ../secretary { rows, standing }

with test_tabs

// The numbers of the months, in the first year's band, that match a selector.
fn months_with(tab: BrowserTab, selector: Str) -> List<Int> {
  var found = List<Int>()
  for month in 1..=12 {
    if tab.count(css("button.year:first-of-type .month:nth-child({month}){selector}")) > 0 {
      found.push(month)
    }
  }

  found
}

test "a household's page has the dates behind each year" {
  tab = el_sauz.open("/")
  tab.click("Diego Luna")
  expect standing(tab) == "7 days behind"
  expect tab.texts(css(".figures"))
    == ["4 days behind Owed 5, gave 1", "7 days behind Owed 3, gave 0"]
  expect rows(tab)[0] == "2027 | Carried in |  |  | 4 days behind"

  tab.click("Show the dates behind 2026")
  expect rows(tab) == [
    "2026 | Carried in |  |  | Up to date",
    "Jan 1 | The month’s share fell due | 1 |  | 1 day behind",
    "Feb 8 | Missed · Road, El Ocotal | 1 |  | 2 days behind",
    "Apr 1 | The month’s share fell due | 1 |  | 3 days behind",
    "Jul 1 | The month’s share fell due | 1 |  | 4 days behind",
    "Sep 6 | Sent Elena Soto · Ditch, Los Sabinos |  | 1 | 3 days behind",
    "Oct 1 | The month’s share fell due | 1 |  | 4 days behind",
  ]
}

test "a band has a bead in the month of each day owed or given" {
  tab = el_sauz.open("/households/4")
  expect months_with(tab, " .bead-due") == [1, 2, 4, 7, 10]
  expect months_with(tab, " .bead-missed") == [2]
  expect months_with(tab, " .bead-sent") == [9]
  expect months_with(tab, " .bead-came") == []

  tab.visit("/households/3")
  expect months_with(tab, " .bead-came") == [9]
  expect months_with(tab, ".excused") == [4, 5, 6, 7, 8, 9, 10, 11, 12]
}

test "an elder's page says why nothing falls due" {
  tab = el_sauz.open("/households/2")
  expect tab.is_visible("Aged 65 · Member from January 1, 2026")
  expect rows(tab)[1] == "Jan 1 | Excused for age, so nothing fell due |  |  | 1 day behind"
}

test "a newcomer has no years from before they joined" {
  expect el_sauz.open("/households/7").texts(css(".year b")) == ["2027"]
}

test "an address for a household that isn't there says so" {
  for address in ["/households/99", "/households/0", "/households/ana"] {
    expect el_sauz.open(address).is_visible("The book has no such page")
  }
}

test "a band shades the months spent away, and leaves those to come blank" {
  tab = el_sauz.open("/households/5")
  months = "button.year:last-of-type .month"
  expect tab.count(css("{months}.away")) == 2
  expect tab.count(css("{months}:is(:nth-child(2), :nth-child(3)).away")) == 2
  expect tab.count(css("{months}.uncounted")) == 9
}

test "a band has a tag for each settlement, in its year and month" {
  var book = el_sauz.with_payment()
  book.record_settlement(5, today, 1, :forgiveness("Hardship"), today)
  tab = el_sauz.open_book(book, "/households/5")
  expect tab.texts(css(".figures"))
    == ["2 days behind Owed 4, gave 0", "Up to date Owed 3, gave 0, settled 5"]
  expect tab.texts(css(".month .tag")) == ["4", "1"]
  months = "button.year:last-of-type .month"
  expect tab.texts(css("{months}:nth-child(2) .tag:not(.forgiven)")) == ["4"]
  expect tab.texts(css("{months}:nth-child(3) .tag.forgiven")) == ["1"]
}
