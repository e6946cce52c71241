// What each form makes of a name that shows nothing. names.shows_nothing says why they differ.
import test_tabs { css, open_tab }
import ./el_sauz { the_roll }
import ./secretary { counts, edit_names, rows, send, start_book }

with test_tabs

// A no-break space and a word joiner are blank. A left-to-right mark is unseen, but isn't blank.
const blank = "\u{a0}\u{2060}"
const unseen = "\u{200e}"

test "a usual substitute is cleared by a blank name, and by an unseen one" {
  set_time_limit(120s)
  tab = el_sauz.open("/")
  edit_names(tab, 1, usual_substitute: "Beto Gil")
  expect tab.has_text(css("hgroup"), "Usually sends")
  edit_names(tab, 1, usual_substitute: each(blank, unseen))
  expect tab.count(css("dialog")) == 0 and not tab.has_text(css("hgroup"), "Usually sends")
}

test "a holder's name is refused only if it's blank" {
  set_time_limit(120s)
  (name, told) = each((blank, "Give the holder’s name."), (unseen, ""))
  tab = el_sauz.open("/")
  edit_names(tab, 1, holder: name)
  expect tab.texts(css("form .alert")).join(" ") == told
}

test "a substitute's name is refused only if it's blank" {
  set_time_limit(120s)
  (name, counted) = each((blank, "0 0 0 0 2"), (unseen, "0 1 0 0 1"))
  tab = el_sauz.open(the_roll)
  send(tab, "Ana Ruiz", name)
  expect tab.is_visible("Give the substitute’s name.") == (name == blank)
  tab.reload()
  expect counts(tab) == counted
}

test "a line of a new book's names is skipped only if it's blank" {
  set_time_limit(120s)
  (line, households) = each((blank, 2), (unseen, 3))
  tab = open_tab("/")
  tab.click("Start your own book")
  start_book(tab, "La Ciénega", "Rosa Gil\n{line}\nJuan Peña")
  tab.reload()
  expect rows(tab).size == households
}
