// Earlier versions of the page could save a book that has one person twice. They let a holder's
// name be corrected to that of a substitute beside whom they'd worked, and they told apart names
// that differ only in spacing or in characters that can't be seen. A village shouldn't lose its
// book for that, so it's mended as it's read, and the secretary is told. Nothing else is mended.
import json { Json }
import text_search
import time { Date }
import ./book { Book, Draft }
import ./household { HouseholdId }
import ./names
import ./people { Register }
import ./workday { Workday }

// A mark that was taken off: `sender` had sent `substitute` on `date`.
pub data TakenOff is Json { date: Date, sender: HouseholdId, substitute: Text }

// `numbered` has the new name of each holder who had another's.
pub data Mended { book: Book, taken_off: List<TakenOff> = [], numbered: List<Text> = [] }

// This gives none if the book breaks any other rule.
pub fn mend(take draft: Draft) -> Mended? {
  numbered = try number_namesakes(edit draft.households)
  keys = try people.holder_keys(draft.households)
  var taken_off = List<TakenOff>()
  for date, workday in draft.workdays { taken_off += try doubled_marks(date, workday, keys) }

  for TakenOff { date, sender, .. } in taken_off {
    draft.workdays[date].unmark(sender)

    // The roll now counts as unfinished, until the household is marked again.
    draft.workdays[date].set_called(sender, true)
  }

  Mended { book: try Book.of(draft), taken_off, numbered }
}

// No version has let one register, or one roll, have two names that are the same by this.
fn spelling(name: Str) -> Text { text_search.fold(name) }

// The first holder of a name keeps it, and a later one gets a number after it.
fn number_namesakes(edit register: Register) -> List<Text>? {
  var taken = Set.of(register.filter_map((_, household) => names.key(household.details.holder)))
  var spellings = Set<Text>(), kept = Set<Text>(), numbered = List<Text>()
  for id in register.keys().sorted() {
    name = copy register[id].details.holder
    if not spellings.add(spelling(name)) { return none }
    if kept.add(try names.key(name)) { continue }

    var number = 2
    while not taken.add(try names.key("{name} ({number})")) { number += 1 }
    register[id].details.holder = names.tidy("{name} ({number})")
    numbered.push(register[id].details.holder)
  }

  numbered
}

// The substitutes, entered by name, who also worked as a holder or for an earlier line of the roll.
fn doubled_marks(date: Date, workday: Workday, keys: Map<HouseholdId, Text>) -> List<TakenOff>? {
  var counted = Set<Text>()
  for id, mark in workday.marks {
    if mark.worker(id) is some(:holder(holder)) { counted.add(try keys.get(holder)) }
  }

  var spellings = Set<Text>(), doubled = List<TakenOff>()
  for sender, mark in workday.marks {
    :sent(:named(substitute)) = mark else continue
    if not spellings.add(spelling(substitute)) { return none }
    if not counted.add(try names.key(substitute)) {
      doubled.push(TakenOff { date, sender, substitute })
    }
  }

  doubled
}
