import test_tabs { becomes_true, css }
import ./book/fixtures { correct, holder }
import ./el_sauz { the_roll, today }

with test_tabs

const screens: List<Text> = [
  "/",
  "/households/4",
  "/crew",
  "/workdays",
  the_roll,
  "/account",
  "/rules",
  "/book",
]

test "every screen fits a phone and a tablet, even with a very long name" {
  set_time_limit(120s)
  var book = el_sauz.with_price()
  if each(false, true) {
    book.record_settlement(4, today, 2, :payment(200, "0123456789".repeat(8)), today)
  }

  correct(
    edit book,
    4,
    holder("María de Guadalupe Xochiquétzal Hernández de la Santísima Trinidad"),
  )
  tab = el_sauz.open_book(book, "/")
  for (width, language) in [(360, "en"), (360, "es"), (780, "es"), (960, "es"), (1100, "es")] {
    tab.resize(width, 800)
    for address in screens {
      tab.visit("{address}?lang={language}")
      expect (width, address, tab.overflows_horizontally(css("html"))) == (width, address, false)
    }

    tab.visit("/")
    expect tab.bounding_boxes(css(".standing-text")).all(box => box.x + box.width <= F64(width))
  }
}

test "the book can be kept, and its account read, in Spanish" {
  tab = el_sauz.open("/account?year=2026")
  tab.click("Español")
  expect becomes_true(10s, () => tab.is_visible("Informe de faenas de 2026"))
  expect tab.texts(css(".lines p"))[2..5] == [
    "Carmen Paz empezó al corriente, le tocó 1 día, dio 1 y quedó al corriente. Con exención como Tesorera desde el 1 de abril de 2026.",
    "Diego Luna empezó al corriente, le tocaron 5 días, 1 de ellos de multa, dio 1 y quedó debiendo 4 días.",
    "Elena Soto empezó con 2 días a favor, le tocaron 4 días, no dio ninguno y quedó debiendo 2 días.",
  ]

  tab.click("Hogares")
  tab.reload()
  expect becomes_true(10s, () => tab.is_visible("Debe 8 días"))
  tab.click("English")
  expect becomes_true(10s, () => tab.is_visible("8 days behind"))
}

test "a settlement is recorded and read out in Spanish" {
  set_time_limit(120s)
  tab = el_sauz.open_book(el_sauz.with_payment(), "/households/5?lang=es")
  expect becomes_true(10s, () => tab.is_visible("Saldar días"))
  tab.click("Saldar días")
  tab.click("Condonación")
  tab.type("Días", "1")
  tab.type("Motivo de la asamblea", "Enfermedad")
  tab.click("Anotar la condonación")
  tab.click("Informe")
  expect tab.has_text(css(".overview"), "Se pagaron 4 días, con 800 pesos. Se condonó 1 día.")
  expect tab.has_text(
    css(".lines"),
    "no dio ninguno, pagó 800 pesos por 4, se le condonó 1 y quedó al corriente.",
  )
}

test "fifteen years of a large village are saved and added up" {
  set_time_limit(120s)
  tab = el_sauz.open_book(el_sauz.large_book(), "/")
  expect tab.texts(css(".stats dd")) == ["3", "270", "1050", "300 of 300"]
  tab.visit("/workdays/2012-01-01")
  tab.click("Missed: Holder 3")
  tab.visit("/crew")
  expect tab.texts(css(".crew li:first-child :is(b, .standing-text)"))
    == ["Holder 3", "5 days behind"]
}

test "nothing that's pressed or typed at random breaks the page" {
  set_time_limit(5m)
  el_sauz.open(screens[each(0..8)]).run_random_steps(40)
}
