import test_tabs { css }
import ./book/fixtures { holder }
import ./el_sauz

with test_tabs

const screens: List<Text> = [
  "/", "/households/4", "/crew", "/workdays", "/workdays/2027-02-28", "/account", "/rules", "/book",
]

test "every screen fits a phone and a tablet, even with a very long name" {
  set_time_limit(120s)
  var book = el_sauz.book()
  book.revise(4, holder("María de Guadalupe Xochiquétzal Hernández de la Santísima Trinidad"))
  tab = el_sauz.open_book(book, "/")
  for width in [360, 820] {
    tab.resize(width, 800)
    for address in screens {
      tab.visit(address)
      expect (width, address, tab.overflows_horizontally(css("html"))) == (width, address, false)
    }

    tab.visit("/")
    expect tab.bounding_boxes(css(".standing-text")).all(box => box.x + box.width <= F64(width))
  }
}

test "fifteen years of a large village are saved and added up" {
  set_time_limit(120s)
  tab = el_sauz.open_book(el_sauz.large_book(), "/")
  expect tab.texts(css(".stats dd")) == ["3", "270", "1050", "300 of 300"]
  tab.visit("/workdays/2012-01-01")
  tab.click("Missed: Holder 3")
  tab.visit("/crew")
  expect tab.texts(css(".crew li:first-child :is(b, .standing-text)"))
    == ["Holder 3", "5 days behind"]
}

test "nothing that's pressed or typed at random breaks the page" {
  set_time_limit(5m)
  el_sauz.open(screens[each(0..8)]).run_random_steps(40)
}
