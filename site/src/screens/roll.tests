import test_tabs { css, open_tab }
import ../book/fixtures { day }
import ../book/workday { Job }
import ../el_sauz { the_roll }
import ../secretary { counts, edit_names, send, standing_of }

with test_tabs

test "a roll starts with those who were called, and names those who were excused" {
  tab = el_sauz.open(the_roll)
  expect tab.texts(css(".roll a")) == ["Ana Ruiz", "Diego Luna"]
  expect tab.texts(css(".exempt li")) == ["Bruno Díaz Excused for age", "Carmen Paz In office"]
  expect counts(tab) == "0 0 0 0 2"

  tab.click("Whole village")
  expect tab.texts(css(".roll a"))
    == ["Ana Ruiz", "Bruno Díaz", "Carmen Paz", "Diego Luna", "Elena Soto", "Gloria Vega"]
  expect tab.is_disabled("Missed: Carmen Paz") and tab.is_enabled("Missed: Elena Soto")
  tab.type("Find a household", "diaz")
  expect tab.texts(css(".roll a")) == ["Bruno Díaz"]
}

test "coming is credited, missing is fined, and being excused is neither" {
  tab = el_sauz.open(the_roll)
  tab.click("Whole village")
  for button in [
    "Came: Ana Ruiz",
    "Came: Bruno Díaz",
    "Missed: Diego Luna",
    "Excused: Gloria Vega",
  ] {
    tab.click(button)
  }

  expect counts(tab) == "2 0 1 1 0"
  expect tab.is_visible("Called · Fined 1 day")
  expect [1, 4, 7].map(id => standing_of(tab, id))
    == ["7 days behind", "8 days behind", "2 days behind"]
}

test "pressing a mark again takes it back" {
  tab = el_sauz.open(the_roll)
  tab.click("Came: Ana Ruiz")
  expect tab.attribute("Came: Ana Ruiz", "aria-pressed") == "true"
  tab.click("Came: Ana Ruiz")
  expect counts(tab) == "0 0 0 0 2"
}

test "a holder who stands in is credited to the sender alone" {
  tab = el_sauz.open(the_roll)
  send(tab, "Ana Ruiz", "diego luna")
  expect tab.texts(css(".roll small"))
    == ["Called · Sent Diego Luna", "Called · Worked for Ana Ruiz"]

  tab.click("Came: Diego Luna")
  expect tab.has_text(css(".toast"), "Diego Luna is already counted for Ana Ruiz that day.")
  expect counts(tab) == "0 1 0 0 1"
  expect [1, 4].map(id => standing_of(tab, id)) == ["7 days behind", "7 days behind"]
}

test "a holder who's entered as their own substitute came" {
  tab = el_sauz.open(the_roll)
  send(tab, "Ana Ruiz", "ana ruiz")
  expect counts(tab) == "1 0 0 0 1"
  expect standing_of(tab, 1) == "7 days behind"
}

test "one substitute can't be entered for two households, under any spelling" {
  tab = el_sauz.open(the_roll)
  send(tab, "Ana Ruiz", "Tomás Gil")
  send(tab, "Diego Luna", " ")
  expect tab.is_visible("Give the substitute’s name.")
  tab.type("Substitute’s name", "TOMAS  gil")
  tab.press("enter")
  expect tab.has_text(css("form .alert"), "is already counted for Ana Ruiz that day.")
  tab.click("Cancel")
  expect counts(tab) == "0 1 0 0 1"
}

test "correcting a holder's name can't credit their day to two households" {
  set_time_limit(120s)
  tab = el_sauz.open(the_roll)
  send(tab, "Ana Ruiz", "Diego Luna Paz")
  tab.click("Came: Diego Luna")
  edit_names(tab, 4, holder: "Diego Luna Paz")
  expect tab.has_text(css("form .alert"), "already counted for Ana Ruiz on February 28, 2027")
  tab.click("Cancel")
  expect tab.texts(css("h1")) == ["Diego Luna"]

  tab.visit(the_roll)
  tab.click("Came: Diego Luna")
  edit_names(tab, 4, holder: "Diego Luna Paz")
  expect tab.texts(css("h1")) == ["Diego Luna Paz"]
  tab.visit(the_roll)
  expect tab.texts(css(".roll small"))
    == ["Called · Sent Diego Luna Paz", "Called · Worked for Ana Ruiz"]
}

test "one tab can't rename a holder to the substitute that another has just entered" {
  set_time_limit(120s)
  (first, second) = (el_sauz.open(the_roll), open_tab("/households/4"))
  first.click("Came: Diego Luna")
  second.click("Edit")
  second.type("Holder’s name", "Diego Luna Paz")
  send(first, "Ana Ruiz", "Diego Luna Paz")
  second.click("Save")
  expect second.has_text(css("form .alert"), "already counted for Ana Ruiz on February 28, 2027")
  expect first.texts(css(".roll a")) == ["Ana Ruiz", "Diego Luna"]
}

test "two tabs can't each credit the same substitute" {
  (first, second) = (el_sauz.open(the_roll), open_tab(the_roll))
  second.click("Substitute: Diego Luna")
  second.type("Substitute’s name", "Tomás Gil")
  send(first, "Ana Ruiz", "Tomás Gil")
  second.press("enter")
  expect second.has_text(css("form .alert"), "is already counted for Ana Ruiz that day.")
  expect counts(first) == "0 1 0 0 1"
}

test "earlier substitutes are suggested" {
  tab = el_sauz.open(the_roll)
  tab.click("Substitute: Ana Ruiz")
  tab.type("Substitute’s name", "bet")
  tab.click(css("[role=option]", text: "Beto Gil"))
  tab.click("Credit the day")
  expect tab.is_visible("Called · Sent Beto Gil")
}

test "marking the rest as having come leaves other marks, and those who stood in, alone" {
  var book = el_sauz.book()
  book.schedule(day("2027-02-14"), Job { kind: :road }, [1, 4, 5, 7])
  tab = el_sauz.open_book(book, "/workdays/2027-02-14")
  send(tab, "Ana Ruiz", "Diego Luna")
  tab.click("Missed: Elena Soto")
  tab.click("The rest of the crew came")
  expect counts(tab) == "1 1 1 0 1"
  tab.click("Undo")
  expect counts(tab) == "0 1 1 0 2"
}

test "before its day, a workday's call can be changed but its roll can't be taken" {
  var book = el_sauz.book()
  book.schedule(day("2027-03-02"), Job { kind: :road }, [1])
  tab = el_sauz.open_book(book, "/workdays/2027-03-02")
  expect not tab.is_visible("Came: Ana Ruiz")
  tab.click("Whole village")
  tab.click("Call Gloria Vega")
  tab.click("Call Ana Ruiz")
  tab.click("On the roll")
  expect tab.texts(css(".roll a")) == ["Gloria Vega"]
}
