// A household's usual substitute, from its form to a roll. Ana and Diego are called and unmarked.
import json
import test_tabs { BrowserTab, becomes_true, css, open_blank_tab, open_tab }
import ./book/fixtures { day, usually_send }
import ./book/household { Details }
import ./book/names
import ./desk { Saved, storage_key }
import ./el_sauz { the_roll }
import ./secretary { counts, edit_names, rows, standing, standing_of }

with test_tabs

const the_rest = "The rest of the crew came"
const field = "Usual substitute, if any"

fn open_with(habits: [(Int, Str)], address: Str) -> BrowserTab {
  var book = el_sauz.book()
  for (id, name) in habits { usually_send(edit book, id, name) }
  el_sauz.open_book(book, address)
}

fn lines(tab: BrowserTab) -> List<Text> { tab.texts(css(".roll small")) }

// What a household's page says of whom it sends, and its standing.
fn page_of(tab: BrowserTab, id: Int) -> Text {
  tab.visit("/households/{id}")
  habit =
    tab.texts(css("hgroup p"))[0].split_text(" · ").list().filter(fact => fact.contains("Usually"))
  (habit.map(fact => "{fact}") + [standing(tab)]).join(", ")
}

test "a usual substitute shows on the household's page and its line, and changes no standing" {
  set_time_limit(120s)
  tab = el_sauz.open("/")
  edit_names(tab, 1, usual_substitute: "Beto Gil")
  for _ in 0..2 {
    expect page_of(tab, 1) == "Usually sends Beto Gil, 8 days behind"
    expect page_of(tab, 4) == "7 days behind"
    tab.visit(the_roll)
    expect lines(tab) == ["Called · Usually sends Beto Gil", "Called"]
    tab.click("Households")
    expect tab.texts(css(".stats dd")) == ["1", "2", "23", "5 of 6"]
    tab.reload()
  }
}

test "a new household can be given a usual substitute, from the names that the book knows" {
  set_time_limit(120s)
  tab = open_with([(1, "Lupe Ríos")], "/")
  tab.click("Add a household")
  tab.type("Holder’s name", "Hugo Gil")
  tab.type(field, "lupe")
  tab.click(css("[role=option]", text: "Lupe Ríos"))
  tab.click("Save")
  expect page_of(tab, 8) == "Usually sends Lupe Ríos, 1 day behind"
}

test "a name that shows nothing is no usual substitute" {
  set_time_limit(120s)
  tab = open_with([(1, "Beto Gil")], "/")
  edit_names(tab, 1, usual_substitute: each("", "  ", "\u{a0}\u{2060}"))
  expect page_of(tab, 1) == "8 days behind"
}

test "a household's own holder is refused, and nothing changes" {
  set_time_limit(120s)
  why = "A household’s own holder can’t be its usual substitute."
  tab = el_sauz.open("/")
  before = tab.stored(:unsent, storage_key)
  edit_names(tab, 1, usual_substitute: " ana  RUIZ")
  expect tab.has_text(css("form .alert"), why)

  tab.visit("/")
  tab.click("Add a household")
  tab.type("Holder’s name", "Hugo Gil")
  tab.type(field, "Hugo Gil")
  tab.click("Save")
  expect tab.has_text(css("form .alert"), why)
  expect tab.stored(:unsent, storage_key) == before
}

test "a holder who's a usual substitute stays so through a new name, even with a form left open" {
  set_time_limit(120s)
  (first, second) = (open_with([(4, "gloria vega")], "/households/4"), open_tab("/households/7"))
  first.click("Edit")
  expect first.value(field) == "Gloria Vega"
  second.click("Edit")
  second.type("Holder’s name", "Gloria Vega Paz")
  second.click("Save")
  first.type("Barrio", "El Centro")
  first.click("Save")
  expect first.has_text(css("hgroup"), "El Centro")
  expect page_of(first, 4) == "Usually sends Gloria Vega Paz, 7 days behind"

  second.click("Remove")
  second.click("Remove the household")
  expect page_of(first, 4) == "Usually sends Gloria Vega Paz, 7 days behind"
}

test "Substitute opens with the usual name, which can be kept or typed over for the day" {
  set_time_limit(120s)
  tab = open_with([(1, "Beto Gil")], the_roll)
  tab.click("Substitute: Diego Luna")
  expect tab.value("Substitute’s name") == ""
  tab.click("Cancel")

  tab.click("Substitute: Ana Ruiz")
  expect tab.value("Substitute’s name") == "Beto Gil"
  tab.click("Credit the day")
  expect lines(tab) == ["Called · Sent Beto Gil", "Called"]

  tab.click("Undo")
  tab.click("Substitute: Ana Ruiz")
  tab.type("Substitute’s name", "Lupe Ríos")
  tab.press("enter")
  expect lines(tab) == ["Called · Sent Lupe Ríos", "Called"]
  expect page_of(tab, 1) == "Usually sends Beto Gil, 7 days behind"
}

test "Came still means that the holder came in person" {
  tab = open_with([(1, "Beto Gil")], the_roll)
  tab.click("Came: Ana Ruiz")
  expect lines(tab) == ["Called", "Called"]
  expect counts(tab) == "1 0 0 0 1"
}

test "the rest of the crew sent their usual substitutes or came, and one Undo takes it back" {
  set_time_limit(120s)
  tab = open_with([(1, "Beto Gil")], the_roll)
  tab.click(the_rest)
  expect lines(tab) == ["Called · Sent Beto Gil", "Called"]
  expect counts(tab) == "1 1 0 0 0"
  expect tab.count(css(".toast")) == 0

  // These follow links, since a reload would forget what there is to undo.
  tab.click("Households")
  expect tab.texts(css(".stats dd"))[1..3] == ["4", "21"]
  expect rows(tab)[..2] == [
    "Ana Ruiz La Loma | 6 behind | 3 | 2 | 7 days behind",
    "Diego Luna | 4 behind | 3 | 1 | 6 days behind",
  ]

  tab.click("Undo")
  tab.visit(the_roll)
  expect lines(tab) == ["Called · Usually sends Beto Gil", "Called"]
  expect counts(tab) == "0 0 0 0 2"
}

test "a household that's marked as having missed isn't given its usual substitute" {
  tab = open_with([(1, "Beto Gil")], the_roll)
  tab.click("Missed: Ana Ruiz")
  tab.click(the_rest)
  expect counts(tab) == "1 0 1 0 0"
  expect page_of(tab, 1) == "Usually sends Beto Gil, 9 days behind"
}

test "a holder who's usually sent gets no mark, credit or rest for it" {
  set_time_limit(120s)
  tab = el_sauz.open("/")
  edit_names(tab, 4, usual_substitute: "gloria vega")
  tab.visit(the_roll)
  tab.click(the_rest)
  expect lines(tab) == ["Called", "Called · Sent Gloria Vega"]
  expect counts(tab) == "1 1 0 0 0"
  expect page_of(tab, 4) == "Usually sends Gloria Vega, 6 days behind"
  expect page_of(tab, 7) == "2 days behind"
  tab.click("Next crew")
  expect (tab.value("Date"), tab.texts(css(".crew b"))) == ("2027-03-07", ["Gloria Vega"])
}

test "changing or clearing a usual substitute leaves the roll as it was" {
  set_time_limit(120s)
  tab = open_with([(1, "Beto Gil")], the_roll)
  tab.click(the_rest)
  for (name, page) in [
    ("Lupe Ríos", "Usually sends Lupe Ríos, 7 days behind"),
    ("", "7 days behind"),
  ] {
    edit_names(tab, 1, usual_substitute: name)
    expect page_of(tab, 1) == page
    tab.visit(the_roll)
    expect lines(tab) == ["Called · Sent Beto Gil", "Called"]
  }
}

test "someone who's away is still away, with a usual substitute" {
  set_time_limit(120s)
  tab = open_with([(5, "Lupe Ríos")], "/crew")
  tab.type("Date", "2027-04-04")
  tab.type("Households needed", "4")
  expect tab.texts(css(".crew :is(b, .standing-text)"))
    == ["Ana Ruiz", "9 days behind", "Diego Luna", "8 days behind", "Gloria Vega", "3 days behind"]
  expect tab.texts(css(".unavailable li")).has("Elena Soto Away")
  tab.visit(the_roll)
  tab.click(the_rest)
  expect counts(tab) == "2 0 0 0 0"
  expect page_of(tab, 5) == "Usually sends Lupe Ríos, 5 days behind Away"
}

test "of two households that usually send one person, the second is left unmarked and named" {
  set_time_limit(120s)
  (first, second) = (open_with([(1, "Beto Gil"), (4, "beto gil")], the_roll), open_tab(the_roll))
  first.click(the_rest)
  second.click(the_rest)
  for tab in [first, second] {
    expect lines(tab) == ["Called · Sent Beto Gil", "Called · Usually sends beto gil"]
    expect counts(tab) == "0 1 0 0 1"
    expect tab.has_text(
      css(".toast"),
      "No mark was made for Diego Luna, whose usual substitute is already counted",
    )
  }
}

test "a called holder who's usually sent by another stood in, whichever was called first" {
  (habit, said) = each(
    ((1, "Diego Luna"), "Called · Sent Diego Luna | Called · Worked for Ana Ruiz"),
    ((4, "Ana Ruiz"), "Called · Worked for Diego Luna | Called · Sent Ana Ruiz"),
  )
  tab = open_with([habit], the_roll)
  tab.click(the_rest)
  expect lines(tab).join(" | ") == said
  expect counts(tab) == "0 1 0 0 1"
}

test "two called holders who usually send each other are each credited once" {
  set_time_limit(120s)
  tab = open_with([(1, "Diego Luna"), (4, "Ana Ruiz")], the_roll)
  tab.click(the_rest)
  expect lines(tab) == [
    "Called · Sent Diego Luna · Worked for Diego Luna",
    "Called · Sent Ana Ruiz · Worked for Ana Ruiz",
  ]
  expect counts(tab) == "0 2 0 0 0"
  expect tab.count(css(".toast")) == 0
  expect [1, 4].map(id => standing_of(tab, id)) == ["7 days behind", "6 days behind"]
}

test "a usual substitute is refused, named and sent in Spanish" {
  set_time_limit(120s)
  tab = open_with([(4, "Beto Gil")], "/households/1?lang=es")
  expect becomes_true(10s, () => tab.is_visible("Editar"))
  tab.click("Editar")
  tab.type("Suplente habitual, si lo hay", "Ana Ruiz")
  tab.click("Guardar")
  expect tab.has_text(css("form .alert"), "no puede ser su suplente habitual.")
  tab.type("Suplente habitual, si lo hay", "Beto Gil")
  tab.click("Guardar")
  expect tab.has_text(css("hgroup"), "Suele mandar a Beto Gil")

  tab.visit("{the_roll}?lang=es")
  expect becomes_true(10s, () => tab.is_visible("El resto de la cuadrilla vino"))
  tab.click("El resto de la cuadrilla vino")
  expect lines(tab) == ["Con cita · Mandó a Beto Gil", "Con cita · Suele mandar a Beto Gil"]
  expect tab.has_text(css(".toast"), "No se marcó a Diego Luna, porque")
}

fn add_hugo(tab: BrowserTab) {
  tab.visit("/")
  tab.click("Add a household")
  tab.type("Holder’s name", "Hugo Gil")
  tab.type("Member from", "2027-01-01")
  tab.click("Save")
}

// Earlier versions kept Ana's usual substitute as a name, after Hugo had joined.
fn saved_with_hugo_by_name() -> Text {
  var book = el_sauz.book()
  usually_send(edit book, 1, "Beto Luna")
  _ = book.register(Details { holder: "Hugo Gil", joined: day("2027-01-01") })
  json.encode(Saved { book, is_example: false }).replace("Beto Luna", "Hugo Gil")
}

test "a usual substitute who joins the register is one person under a later name" {
  set_time_limit(120s)
  tab = open_with([(1, "Hugo Gil")], "/")
  if each(false, true) {
    tab.store(:unsent, storage_key, saved_with_hugo_by_name())
  } else {
    add_hugo(tab)
  }

  edit_names(tab, 8, holder: "Hugo Gil Mora")
  expect page_of(tab, 1) == "Usually sends Hugo Gil Mora, 8 days behind"
  expect tab.count(css(".banner")) == 0

  tab.visit(the_roll)
  tab.click("Whole village")
  tab.click("Came: Hugo Gil Mora")
  tab.click(the_rest)
  expect tab.has_text(css(".toast"), "No mark was made for Ana Ruiz,")
  expect counts(tab) == "2 0 0 0 1"
  expect [1, 4, 8].map(id => page_of(tab, id))
    == ["Usually sends Hugo Gil Mora, 8 days behind", "6 days behind", "2 days behind"]
}

test "a usual substitute whose household was removed becomes the next holder of that name" {
  set_time_limit(120s)
  tab = open_with([(1, "Gloria Vega")], "/households/7")
  tab.click("Remove")
  tab.click("Remove the household")
  edit_names(tab, 5, holder: "gloria vega")
  edit_names(tab, 5, holder: "Elena Soto")
  expect page_of(tab, 1) == "Usually sends Elena Soto, 8 days behind"
}

test "Substitute, left open on a usual substitute's old name, doesn't credit their day again" {
  set_time_limit(120s)
  (first, second) = (open_with([(1, "Hugo Gil")], the_roll), open_tab("/"))
  first.click("Substitute: Ana Ruiz")
  add_hugo(second)
  edit_names(second, 8, holder: "Hugo Gil Mora")
  second.visit(the_roll)
  second.click("Whole village")
  second.click("Came: Hugo Gil Mora")
  first.click("Credit the day")
  expect counts(second) == "1 0 0 0 2"
  expect first.has_text(css("form .alert"), "This has been changed in another tab")
}

test "a holder and their usual substitute can swap names in one Save" {
  set_time_limit(120s)
  tab = open_with([(1, "Lupe Ríos")], "/")
  edit_names(tab, 1, holder: "lupe rios")
  expect tab.has_text(css("form .alert"), "own holder can’t be its usual substitute.")

  edit_names(tab, 1, holder: "Lupe Ríos", usual_substitute: "Ana Ruiz")
  expect tab.texts(css("h1")) == ["Lupe Ríos"]
  expect page_of(tab, 1) == "Usually sends Ana Ruiz, 8 days behind"
}

test "a Save is refused as naming the own holder just when the two names would be one" {
  set_time_limit(120s)

  // Each name has the number of the person that it stands for. The first two are Ana's as they are.
  spellings = [("Ana Ruiz", 1), ("Lupe Ríos", 2), ("ANA  ruiz", 1), ("Eva Paz", 3)]
  (holder, one) = spellings[each(0..4)]
  tab = open_blank_tab()
  for (substitute, other) in spellings {
    var book = el_sauz.book()
    usually_send(edit book, 1, "Lupe Ríos")
    el_sauz.open_in(tab, book, "/nowhere")
    edit_names(tab, 1, holder: holder, usual_substitute: substitute)
    is_refused = tab.screen().contains("own holder can’t be its usual substitute")
    expect (holder, substitute, is_refused) == (holder, substitute, one == other)
    if not is_refused {
      expect tab.has_text(css("hgroup"), "sends {names.tidy(substitute)}")
    }
  }
}
