// An earlier version of the page let a holder's name be corrected to that of a substitute beside
// whom they'd worked. A village shouldn't lose its book for that, so the substitute's mark is taken
// off as the book is read, and the secretary is told. Nothing else is mended.
import json { Json }
import time { Date }
import ./book { Book, Draft }
import ./household { HouseholdId }
import ./names
import ./people

// A mark that was taken off: `sender` had sent `substitute` on `date`.
pub data TakenOff is Json { date: Date, sender: HouseholdId, substitute: Text }

pub data Mended { book: Book, taken_off: List<TakenOff> }

// This gives none if the book breaks any other rule.
pub fn mend(take draft: Draft) -> Mended? {
  taken_off = try doubled_marks(draft)
  for TakenOff { date, sender, .. } in taken_off {
    draft.workdays[date].unmark(sender)

    // The roll now counts as unfinished, until the household is marked again.
    draft.workdays[date].set_called(sender, true)
  }

  Mended { book: try Book.of(draft), taken_off }
}

fn doubled_marks(draft: Draft) -> List<TakenOff>? {
  keys = try people.holder_keys(draft.households)
  holders = Map.of_pairs(keys.map((id, key) => (copy key, id)))
  var doubled = List<TakenOff>()
  for date, workday in draft.workdays {
    for sender, mark in workday.marks {
      if mark is :sent(:named(substitute))
          and names.key(substitute) is some(key)
          and holders.get(key) is some(holder)
          and workday.credited_for(:holder(holder)) is not none {
        doubled.push(TakenOff { date, sender, substitute })
      }
    }
  }

  doubled
}
