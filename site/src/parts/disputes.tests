import test_tabs { BrowserTab, css }
import ../book/book { Book }
import ../book/fixtures { correct, day }
import ../book/household { Details }
import ../el_sauz { last_sunday, today }

with test_tabs

fn dispute(year: Int, holder: Str, figure: Str) -> BrowserTab {
  dispute_in(el_sauz.book(), year, holder, figure)
}

fn dispute_in(book: Book, year: Int, holder: Str, figure: Str) -> BrowserTab {
  tab = el_sauz.open_book(book, "/account?year={year}")
  tab.click("Dispute: {holder}")
  tab.click(figure)
  tab.click("Add its dates to the account")
  tab
}

fn dates(tab: BrowserTab) -> List<Text> { tab.texts(css(".dispute li")) }

test "the days owed are traced to their dates, with fines and exemptions" {
  expect dates(dispute(2026, "Diego Luna", "Owed 5 days")) == [
    "January 1, 2026: 1 day fell due.",
    "February 8, 2026: missed the workday, which added 1 day. Road, El Ocotal.",
    "April 1, 2026: 1 day fell due.",
    "July 1, 2026: 1 day fell due.",
    "October 1, 2026: 1 day fell due.",
  ]
  expect dates(dispute(2026, "Bruno Díaz", "Owed 2 days"))[2]
    == "July 1, 2026: nothing fell due. Excused for age."
}

test "a substitute who disputes their days hears which household was credited" {
  expect dates(dispute(2026, "Elena Soto", "Gave no days"))
    == ["September 6, 2026: worked for Diego Luna, who was credited with the day."]
  expect dates(dispute(2026, "Diego Luna", "Gave 1 day"))[1]
    == "September 6, 2026: sent Elena Soto. Ditch, Los Sabinos."
  expect dates(dispute(2027, "Elena Soto", "Gave no days"))
    == ["The book has no dates for this figure."]
}

test "so does one who was entered by name, before the register had them" {
  var book = el_sauz.book()
  _ = book.register(fixtures.holder("Beto Gil"))
  tab = el_sauz.open_book(book, "/account?year=2026")
  tab.click("Dispute: Beto Gil")
  tab.click("Add its dates to the account")
  expect dates(tab) == ["February 8, 2026: worked for Bruno Díaz, who was credited with the day."]
}

test "a standing is traced from the start of its year" {
  expect dates(dispute(2027, "Carmen Paz", "Ended 1 day ahead"))[..3] == [
    "Began the year up to date.",
    "January 1, 2027: nothing fell due. In office.",
    "January 10, 2027: came. Firebreak, Loma Larga.",
  ]
}

test "a figure that was carried in is traced through the years before" {
  expect dates(dispute(2027, "Ana Ruiz", "Began the year 6 days behind")) == [
    "The household entered this book 3 days behind.",
    "January 1, 2026: 1 day fell due.",
    "February 8, 2026: came. Road, El Ocotal.",
    "April 1, 2026: 1 day fell due.",
    "July 1, 2026: 1 day fell due.",
    "September 6, 2026: was excused from the workday. Ditch, Los Sabinos.",
    "October 1, 2026: 1 day fell due.",
    "It ended 2026 6 days behind.",
  ]
}

test "one who disputes what they carried in hears of a day that they stood in that year" {
  expect dates(dispute(2027, "Elena Soto", "Began the year 2 days behind"))
    .has("September 6, 2026: worked for Diego Luna, who was credited with the day.")
}

test "a dispute is listed once, in its own year, until it's resolved" {
  tab = dispute(2026, "Ana Ruiz", "Gave 1 day")
  tab.click("Dispute: Ana Ruiz")
  tab.type("What they say", "I came in September")
  tab.click("Add its dates to the account")
  tab.reload()
  expect tab.texts(css(".dispute > :is(h4, p)"))
    == ["Ana Ruiz: Gave 1 day", "“I came in September”"]
  expect tab.texts(css(".lines em")) == ["In dispute: see below."]

  tab.type("Year", "2027")
  expect not tab.is_visible("Figures in dispute")
  tab.type("Year", "2026")
  expect tab.is_visible("Figures in dispute")
  tab.click("Resolved: Ana Ruiz: Gave 1 day")
  expect not tab.is_visible("Figures in dispute")
}

test "the same figure can be disputed in two years, and resolved in one" {
  tab = dispute(2026, "Ana Ruiz", "Gave 1 day")
  tab.type("Year", "2027")
  tab.click("Dispute: Ana Ruiz")
  tab.click("Add its dates to the account")
  tab.click("Resolved: Ana Ruiz: Gave 1 day")
  expect not tab.is_visible("Figures in dispute")
  tab.type("Year", "2026")
  expect tab.texts(css(".dispute h4")) == ["Ana Ruiz: Gave 1 day"]
}

test "the days settled are traced to each payment and forgiveness, and to nothing else" {
  var book = el_sauz.with_payment()
  book.record_settlement(5, today, 1, :forgiveness("Hardship"), today)
  expect dates(dispute_in(book, 2027, "Elena Soto", "Settled 5 days")) == [
    "February 15, 2027: paid 800 pesos for 4 days. “Receipt 31”",
    "March 1, 2027: was forgiven 1 day. “Hardship”",
  ]
  expect dates(dispute_in(book, 2026, "Elena Soto", "Settled no days"))
    == ["The book has no dates for this figure."]
}

test "a dispute of days settled is closed by Resolved" {
  tab = dispute_in(el_sauz.with_payment(), 2027, "Elena Soto", "Settled 4 days")
  expect tab.texts(css(".dispute button")) == ["Resolved"]
  tab.click("Resolved: Elena Soto: Settled 4 days")
  expect not tab.is_visible("Figures in dispute")
}

test "a forgiveness is behind a beginning and an ending, but not the days owed or given" {
  var book = el_sauz.book()
  book.record_settlement(4, day("2026-12-13"), 1, :forgiveness("Fine lifted"), today)
  (year, figure, is_listed) = each(
    (2027, "Began the year 3 days behind", true),
    (2026, "Ended 3 days behind", true),
    (2026, "Gave 1 day", false),
    (2026, "Owed 5 days", false),
  )
  expect dates(dispute_in(book, year, "Diego Luna", figure))
      .has("December 13, 2026: was forgiven 1 day. “Fine lifted”")
    == is_listed
}

test "a holder who's marked as having missed after their last day isn't read out as excused" {
  var book = el_sauz.book()
  correct(edit book, 4, Details { ..book.households[4].details, left: day("2027-02-20") })
  book.mark(last_sunday, 4, :missed, today)
  expect dates(dispute_in(book, 2027, "Diego Luna", "Gave no days"))
    == ["February 28, 2027: missed the workday. Road, Agua Fría."]
}
