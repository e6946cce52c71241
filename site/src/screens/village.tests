import test_tabs { becomes_true, css, open_tab, wait }
import ../book/fixtures { correct, day }
import ../book/household { Details }
import ../el_sauz
import ../secretary { rows }

with test_tabs

test "the first visit shows the example village" {
  tab = open_tab("/")
  expect tab.texts(css("h1")) == ["San Isidro del Monte"]
  expect rows(tab).size > 10
  tab.click("Herminia Ruiz Pacheco")
  expect tab.has_text(css("hgroup"), "Usually sends Toño Ruiz")
}

test "households are listed furthest behind first, with this year's figures" {
  tab = el_sauz.open("/")
  expect tab.is_visible("How each household stands on March 1, 2027")
  expect tab.texts(css(".stats dd")) == ["1", "2", "23", "5 of 6"]
  expect rows(tab) == [
    "Ana Ruiz La Loma | 6 behind | 3 | 1 | 8 days behind",
    "Diego Luna | 4 behind | 3 | 0 | 7 days behind",
    "Elena Soto Away | 2 behind | 3 | 0 | 5 days behind",
    "Gloria Vega | 0 | 2 | 0 | 2 days behind",
    "Bruno Díaz Excused for age | 1 behind | 0 | 0 | 1 day behind",
    "Carmen Paz In office | 0 | 0 | 1 | 1 day ahead",
  ]
}

test "each bar is as long as its figure, and points the other way for days ahead" {
  tab = el_sauz.open("/")
  bars = tab.bounding_boxes(css(".bar"))
  expect bars.map(bar => (bar.width / bars[5].width).round()) == [8.0, 7.0, 5.0, 2.0, 1.0, 1.0]
  expect bars[5].x < bars[4].x
}

test "an earlier year has its own members, under its own rules" {
  tab = el_sauz.open("/")
  tab.type("Year", "2026")
  expect tab.texts(css(".stats dd")) == ["2", "5", "13", "4 of 5"]
  expect rows(tab) == [
    "Ana Ruiz La Loma | 3 behind | 4 | 1 | 6 days behind",
    "Diego Luna | 0 | 5 | 1 | 4 days behind",
    "Elena Soto | 2 ahead | 4 | 0 | 2 days behind",
    "Bruno Díaz Excused for age | 0 | 2 | 1 | 1 day behind",
    "Félix Mora Last day May 31, 2026 | 0 | 2 | 1 | 1 day behind",
    "Carmen Paz In office | 0 | 1 | 1 | Up to date",
  ]
}

test "a year that the book doesn't have shows the present one" {
  expect el_sauz.open("/?year=1900").value("Year") == "2027"
}

test "the search ignores accents" {
  tab = el_sauz.open("/")
  tab.type("Find a household", "diaz")
  wait(1s)
  expect tab.texts(css(".holder-name")) == ["Bruno Díaz"]
}

test "a page that's left open follows the date" {
  tab = el_sauz.open("/")
  wait(24h)
  expect tab.is_visible("How each household stands on March 2, 2027")
}

test "a day that's given after a household has left still shows in that year" {
  var book = el_sauz.book()
  book.mark(day("2027-01-10"), 6, :came, day("2027-01-10"))
  tab = el_sauz.open_book(book, "/")
  expect rows(tab).has("Félix Mora Last day May 31, 2026 | 1 behind | 0 | 1 | Up to date")
  expect tab.texts(css(".stats dd")) == ["1", "3", "23", "5 of 6"]
}

test "a household that worked before it joined adds only to the days given" {
  var book = el_sauz.book()
  correct(edit book, 7, Details { ..book.households[7].details, opening: 4 })
  book.mark(day("2026-09-06"), 7, :came, day("2026-09-06"))
  tab = el_sauz.open_book(book, "/?year=2026")
  expect rows(tab).has("Gloria Vega | 4 behind | 0 | 1 | 3 days behind")
  expect tab.texts(css(".stats dd")) == ["2", "6", "13", "4 of 5"]
  tab.visit("/account?year=2026")
  expect tab.has_text(css(".overview"), "Apart from that, Félix Mora left 1 day behind.")
}

test "a holder who left before turning 65 isn't shown as excused for age" {
  var book = el_sauz.book()
  correct(edit book, 6, Details { ..book.households[6].details, born: day("1961-09-01") })
  expect rows(el_sauz.open_book(book, "/?year=2026"))
    .has("Félix Mora Last day May 31, 2026 | 0 | 2 | 1 | 1 day behind")
}

test "a debt that passes to an heir is counted once" {
  set_time_limit(120s)
  tab = el_sauz.open("/households/1")
  tab.click("Edit")
  tab.type("Last day as a member", "2027-02-10")
  tab.click("Save")
  tab.click("Households")
  tab.click("Add a household")
  tab.type("Holder’s name", "Luis Ruiz")
  tab.type("Member from", "2027-02-11")
  tab.type("Days from an older book", "7")
  tab.click("Save")
  expect tab.texts(css(".stats dd")) == ["1", "2", "23", "5 of 6"]
  expect rows(tab)[..2] == [
    "Luis Ruiz | 7 behind | 1 | 0 | 8 days behind",
    "Ana Ruiz La Loma Last day Feb 10, 2027 | 6 behind | 2 | 1 | 7 days behind",
  ]

  tab.click("Account")
  expect tab.has_text(
    css(".overview"),
    "5 households are behind, by 23 days in all. Apart from that, Ana Ruiz left 7 days behind.",
  )
}

test "a year with days settled shows them, and each row adds up on a phone too" {
  set_time_limit(120s)
  tab = el_sauz.open("/?year=2026")
  last_year = (rows(tab), tab.texts(css(".stats dd")))
  el_sauz.open_in(tab, el_sauz.with_payment(), "/?year=2026")
  expect (rows(tab), tab.texts(css(".stats dd"))) == last_year

  tab.type("Year", "2027")
  for width in [1100, 360] {
    tab.resize(width, 800)
    expect tab.texts(css("tbody td:not([colspan])"))[..30].chunks(6).map(cells => cells.join(" | "))
      == [
        "Ana Ruiz La Loma | 6 behind | 3 | 1 | 0 | 8 days behind",
        "Diego Luna | 4 behind | 3 | 0 | 0 | 7 days behind",
        "Gloria Vega | 0 | 2 | 0 | 0 | 2 days behind",
        "Bruno Díaz Excused for age | 1 behind | 0 | 0 | 0 | 1 day behind",
        "Elena Soto Away | 2 behind | 3 | 0 | 4 | 1 day behind",
      ]
    boxes = tab.bounding_boxes(css("tbody td.figure"))
    expect boxes.size == 24
    expect boxes.all(box => box.width > 0.0 and box.x + box.width <= F64(width))
  }
}

test "on a phone, the four figures are side by side under the name, each with its label" {
  set_time_limit(120s)
  (language, labels, carried) = each(
    ("en", "Carried in, Owed, Given, Settled", "2 behind"),
    ("es", "Saldo anterior, Le tocan, Dados, Saldados", "Debe 2"),
  )
  tab = el_sauz.open_book(el_sauz.with_payment(), "/?lang={language}")
  tab.resize(390, 800)
  elena = "tbody tr:has(a[href='/households/5'])"
  figures = css("{elena} .figure")
  expect becomes_true(10s, () => tab.texts(figures) == [carried, "3", "0", "4"])

  name = tab.bounding_box(css("{elena} .holder"))
  boxes = tab.bounding_boxes(figures)
  var shown_labels = List<Text>()
  for at, box in boxes {
    cell = css("{elena} td:nth-child({at + 2})")
    shown_labels.push(tab.attribute(cell, "data-label") else "")
    expect not tab.overflows_horizontally(cell)
    expect box.y == boxes[0].y and box.y >= name.y + name.height
    expect box.x + box.width <= (boxes.get(at + 1)?.x else 390.0)

    // It has one line for the label, and one for the figure.
    expect 30.0 < box.height < 50.0
  }

  expect shown_labels.join(", ") == labels
}
