import json
import test_tabs { BrowserTab, becomes_true, css, open_tab }
import ../desk { Saved, storage_key }
import ../el_sauz { the_roll }
import ../secretary { edit_names, rows, standing, start_book }

with test_tabs

fn choose_file(tab: BrowserTab, contents: [u8]) {
  tab.add_file("copy.json", "application/json", contents)
  tab.type(css("input[type=file]"), "copy.json")

  // The browser reads the file in its own time, and then the page asks or refuses.
  expect becomes_true(10s, () => tab.count(css("dialog, .toast")) > 0)
}

test "a village starts its own book from a list of names" {
  tab = open_tab("/")
  tab.click("Start your own book")
  start_book(tab, " ", "")
  expect tab.is_visible("Give the village’s name.")
  start_book(tab, "La Ciénega", "Rosa Gil\nLuis Paz\nrosa gil")
  expect tab.has_text(css("form .alert"), "rosa gil is on the list twice.")

  tab.type("First year", "2026")
  start_book(tab, "La Ciénega", "Rosa Gil\n\n  Luis Paz \n")
  tab.reload()
  expect tab.texts(css("h1")) == ["La Ciénega"]
  expect rows(tab) == [
    "Rosa Gil | 12 behind | 3 | 0 | 15 days behind",
    "Luis Paz | 12 behind | 3 | 0 | 15 days behind",
  ]
  expect not tab.is_visible("Start your own book")
}

test "a holder whose name was pasted with an invisible character isn't credited twice" {
  set_time_limit(120s)
  tab = open_tab("/")
  tab.click("Start your own book")
  start_book(tab, "La Ciénega", "\u{2060}Rosa Gil\n\u{2060}\nLuis Paz")
  tab.click("Workdays")
  tab.click("Log a workday")
  tab.click("Open its roll")
  tab.click("Came: \u{2060}Rosa Gil")
  tab.click("Substitute: Luis Paz")
  tab.type("Substitute’s name", "Rosa Gil")
  tab.press("enter")
  expect tab.has_text(css("form .alert"), "One person’s day goes to one household.")
  expect tab.texts(css(".stats dd"))[..2] == ["1", "0"]
}

test "an empty book has something to say on every screen, and can be undone" {
  tab = el_sauz.open("/book")
  tab.click("Start a new book")
  expect tab.has_text(css("form .alert"), "This takes the place of the book of El Sauz.")
  start_book(tab, "La Ciénega", "")
  expect tab.is_visible("There are no households in this year.")
  tab.click("Next crew")
  expect tab.is_visible("No household is available.")
  tab.click("Workdays")
  expect tab.is_visible("No workday has been logged yet.")
  tab.click("Account")
  expect tab.is_visible(
    "The village held no workdays, and no days were given. No household is behind."
  )

  tab.click("Undo")
  expect tab.texts(css(".sheet .village")) == ["El Sauz"]
}

test "a copy carries the whole book to another device" {
  tab = el_sauz.open("/")
  standings = rows(tab)
  tab.click("The book")
  tab.click("Download a copy")
  expect tab.downloads()[0].name == "faenas-2027-03-01.json"

  phone = open_tab("/book", browser: "phone")
  choose_file(phone, tab.downloads()[0].body)
  expect phone.has_text(css("dialog"), "It has 7 households and 4 workdays")
  phone.click("Open the book")
  expect rows(phone) == standings
}

test "a copy carries a usual substitute" {
  set_time_limit(120s)
  tab = el_sauz.open("/")
  edit_names(tab, 1, usual_substitute: "Beto Gil")
  tab.click("The book")
  tab.click("Download a copy")
  phone = open_tab("/book", browser: "phone")
  choose_file(phone, tab.downloads()[0].body)
  phone.click("Open the book")
  expect phone.texts(css(".stats dd")) == ["1", "2", "23", "5 of 6"]
  phone.click("Ana Ruiz")
  expect phone.has_text(css("hgroup"), "Usually sends Beto Gil")
  expect standing(phone) == "8 days behind"
  phone.visit(the_roll)
  expect phone.texts(css(".roll small")) == ["Called · Usually sends Beto Gil", "Called"]
}

test "a copy carries a payment, with its pesos and its note" {
  tab = el_sauz.open_book(el_sauz.with_payment(), "/book")
  tab.click("Download a copy")
  phone = open_tab("/book", browser: "phone")
  choose_file(phone, tab.downloads()[0].body)
  phone.click("Open the book")
  expect phone.texts(css(".stats dd")) == ["1", "2", "19", "5 of 6"]
  phone.click("Elena Soto")
  expect phone.has_text(css(".settlements"), "Paid 800 pesos for 4 days · Receipt 31")
  phone.click("Account")
  expect phone.has_text(css(".lines"), "gave none, paid 800 pesos for 4, and ended 1 day behind.")
}

test "a file that isn't a sound book changes nothing" {
  set_time_limit(120s)
  tab = el_sauz.open("/book")
  tab.click("Download a copy")
  sound = tab.downloads()[0].text()
  credited_twice = sound.replace(`{"holder":5}`, `{"holder":3}`)
  spelled_twice = sound.replace(`[6,"came"]`, `[6,{"sent":{"named":"beto gil"}}]`)
  two_anas = sound.replace("Gloria Vega", "Ana Ruiz")
  unknown_substitute = sound.replace(`{"holder":5}`, `{"holder":9}`)
  unknown_call = sound.replace(`"called":[1,4]`, `"called":[1,9]`)
  before = tab.stored(:unsent, storage_key)
  for contents in [
    "",
    `{}`,
    sound[..200],
    credited_twice,
    spelled_twice,
    two_anas,
    unknown_substitute,
    unknown_call,
  ] {
    tab.reload()
    choose_file(tab, contents.bytes)
    expect tab.has_text(css(".toast"), "Nothing has changed.")
  }

  expect tab.stored(:unsent, storage_key) == before
}

test "the village can be renamed, but not left without a name" {
  tab = el_sauz.open("/book")
  for name in ["El Sauzal", " "] {
    tab.type("Village’s name", name)
    tab.press("enter")
    expect tab.value("Village’s name") == "El Sauzal"
  }
}

test "Undo goes back 50 changes" {
  set_time_limit(120s)
  tab = el_sauz.open("/book")
  for number in 1..=51 {
    tab.type("Village’s name", "Village {number}")
    tab.press("enter")
  }

  for _ in 0..50 { tab.click("Undo") }
  expect tab.value("Village’s name") == "Village 1"
  expect tab.is_disabled("Undo")
}

test "the page says when it can't save, and the change is still in a copy" {
  tab = el_sauz.open("/book")
  tab.set_storage_full(true)
  tab.type("Village’s name", "El Sauz de Arriba")
  tab.press("enter")
  expect tab.has_text(css(".banner"), "This browser couldn’t save your last change.")
  tab.click("Download a copy")
  expect tab.downloads()[0].text().contains("El Sauz de Arriba")
}

test "a saved book that can't be read is reported, and can be rescued" {
  tab = open_tab("/book")
  tab.store(:unsent, storage_key, `{"book": {"village": "El Sa`)
  tab.reload()
  tab.click("Download what was saved")
  expect tab.downloads()[0].text() == `{"book": {"village": "El Sa`
}

// El Sauz's saved book, with one name damaged so that it can't be read.
fn damaged_book() -> Text {
  json.encode(Saved { book: el_sauz.book(), is_example: false }).replace("Gloria Vega", "Ana Ruiz")
}

fn open_damaged_book() -> BrowserTab {
  tab = open_tab("/")
  tab.store(:unsent, storage_key, damaged_book())
  tab.reload()
  tab
}

test "it can still be rescued after the example has been tried" {
  tab = open_damaged_book()
  tab.click("Take the roll")
  tab.click("The rest of the crew came")
  tab.click("Download what was saved")
  expect tab.downloads()[0].text() == damaged_book()
}

type Replacement = change_the_example | start_a_book | open_a_copy

test "whatever takes its place, it can be rescued from any tab and after a reload" {
  set_time_limit(120s)
  tab = open_damaged_book()
  other = open_tab("/book")
  tab.click("The book")
  match each(Replacement.change_the_example, :start_a_book, :open_a_copy) {
    :change_the_example => {
      tab.type("Village’s name", "La Ciénega")
      tab.press("enter")
    }
    :start_a_book => {
      tab.click("Start a new book")
      start_book(tab, "La Ciénega", "")
    }
    :open_a_copy => {
      choose_file(tab, json.encode(el_sauz.book()).bytes)
      tab.click("Open the book")
    }
  }

  if each(false, true) { tab.click("Undo") }
  tab.click("The book")
  tab.click("Download what was saved")
  tab.reload()
  tab.click("Download what was saved")
  other.click("Download what was saved")
  expect tab.downloads().map(file => file.text()) == List.filled(3, damaged_book())
}

test "what was rescued can be opened once it has been put right" {
  tab = open_damaged_book()
  tab.click("Download what was saved")
  tab.click("The book")
  choose_file(
    tab,
    tab.downloads()[0].text().replace(`"Ana Ruiz","barrio":""`, `"Eva","barrio":""`).bytes,
  )
  tab.click("Open the book")
  expect rows(tab)[3] == "Eva | 0 | 2 | 0 | 2 days behind"
}

// The first version of the page saved this, after "Diego Luna" was corrected to "Diego Luna Paz".
const counted_twice: Str = embed "counted_twice.json"

const taken_off = "Diego Luna Paz was counted for two households on February 28, 2027, so the mark for Ana Ruiz was taken off that roll."

fn expect_mended(tab: BrowserTab) {
  tab.reload()
  expect tab.texts(css(".banner span")) == [taken_off]
  expect rows(tab)
    == ["Ana Ruiz | 0 | 3 | 0 | 3 days behind", "Diego Luna Paz | 0 | 3 | 1 | 2 days behind"]

  tab.click("Take the roll")
  tab.click("Excused: Ana Ruiz")
  tab.reload()
  expect tab.texts(css(".banner span")) == [taken_off]
  tab.click("Noted")
  tab.reload()
  expect tab.count(css(".banner")) == 0
  expect tab.texts(css(".stats dd")) == ["1", "0", "0", "1", "0"]
}

test "a book that was saved with a holder counted twice is mended, and the page says so" {
  tab = open_tab("/")
  tab.store(:unsent, storage_key, "\{\"book\":{counted_twice},\"is_example\":false}")
  expect_mended(tab)
}

test "so is a copy of one" {
  tab = open_tab("/book")
  choose_file(tab, counted_twice.bytes)
  tab.click("Open the book")
  expect_mended(tab)
}

// The first version kept a tab that was pasted inside a name, and took that for another person's.
test "a book whose names differ only by a tab still opens, and the page says what it mended" {
  saved = json.encode(Saved { book: el_sauz.book(), is_example: false })
  (was, pasted, told) = each(
    (
      "Gloria Vega",
      `Ana\tRuiz`,
      "Two holders had the same name, so the later one is now Ana Ruiz (2). Check whether they’re one person.",
    ),
    (
      `[6,"came"]`,
      `[6,{"sent":{"named":"Beto\tGil"}}]`,
      "Beto Gil was counted for two households on February 8, 2026, so the mark for Félix Mora was taken off that roll.",
    ),
  )
  tab = open_tab("/")
  tab.store(:unsent, storage_key, saved.replace(was, pasted))
  tab.reload()
  expect tab.texts(css("h1, .banner span")) == [told, "El Sauz"]
  tab.click("Noted")
  tab.reload()
  expect tab.texts(css("h1, .banner span")) == ["El Sauz"]
}

// El Sauz with one dispute, as the page saved it before there were prices or settlements.
const before_settlements: Str = embed "before_settlements.json"

test "a book from before settlements opens as it was, with no price or usual substitute" {
  tab = el_sauz.open("/")
  standings = rows(tab)
  tab.store(:unsent, storage_key, before_settlements)
  tab.reload()
  expect rows(tab) == standings
  tab.visit("/account?year=2026")
  expect tab.has_text(css(".rules"), "No price is set for a day.")
  expect tab.texts(css(".dispute h4")) == ["Diego Luna: Ended 4 days behind"]
  tab.visit(the_roll)
  expect tab.texts(css(".roll small")) == ["Called", "Called"]
}
