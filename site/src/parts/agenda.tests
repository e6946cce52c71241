import test_tabs { css }
import ../book/fixtures { book_of, day, holder, quota_of }
import ../book/workday { Job }
import ../el_sauz

with test_tabs

test "the first screen leads from a roll that's unfinished to the next crew" {
  tab = el_sauz.open("/")
  expect tab.texts(css(".agenda :is(h2, p)")) == [
    "Next in line for Sunday, March 7, 2027", "Gloria Vega",
    "A roll to finish", "Road, Agua Fría, on February 28, 2027",
  ]

  tab.click("Take the roll")
  tab.click("Came: Ana Ruiz")
  tab.click("Missed: Diego Luna")
  tab.click("Households")
  expect tab.texts(css(".agenda p")) == ["Diego Luna and Gloria Vega"]

  tab.click("Plan the next crew")
  tab.click("Call this crew")
  tab.click("Households")
  expect tab.texts(css(".agenda :is(h2, p)"))
    == ["Called for Sunday, March 7, 2027", "Road. Diego Luna and Gloria Vega"]
}

test "a large crew is named in part" {
  var book =
    book_of(quota_of(12), ["A", "B", "C", "D", "E", "F", "G", "H"].map(name => holder(name)))
  book.schedule(day("2027-03-14"), Job { kind: :ditch }, book.households.keys())
  expect el_sauz.open_book(book, "/").texts(css(".agenda p"))
    == ["Ditch. A, B, C, D, E, F, and 2 more"]
}
