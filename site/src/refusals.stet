// What the secretary is told when the book refuses a change.
import messages
import time { Date }
import widgets/toasts
import ./book/book { Refusal }
import ./book/charter { CharterRefusal }
import ./book/household { HouseholdId }
import ./book/workday { AlreadyCounted, Mark }
import ./desk

table Say                                     | text: Literal? {
  name_is_blank                               | `Give the holder’s name.`
  name_is_taken                               | `Another household has that name. Add a second surname or a nickname to tell them apart.`
  name_is_counted(date: Date, holder: Text)   | `Someone of that name is already counted for {holder} on {date, date, long}, when this holder worked too. Correct that roll first, or add a nickname to tell them apart.`
  household_has_history                       | `This household is on a roll, so it stays in the book. Give it a last day instead.`
  date_is_taken                               | `That date already has a workday.`
  before_the_book(year: Text)                 | `The book begins in {year}.`
  not_held_yet                                | `A roll can’t be taken before its day.`
  gone                                        | `That’s no longer in the book.`
  changed                                     | `This has been changed in another tab, so nothing was saved. Open it again to see how it stands.`
  already_counted(worker: Text, holder: Text) | `{worker} is already counted for {holder} that day. One person’s day goes to one household.`
  year_is_over                                | `That year is over, so its rules are fixed.`
  later_roll(date: Date)                      | `The book has a marked roll on {date, date, long}, so the rules of earlier years are fixed.`
  agreed_in_future                            | `That assembly hasn’t been held yet.`
}

Say is translated

pub fn explain(refusal: Refusal) -> Text {
  match refusal {
    :name_is_blank => say(:name_is_blank)
    :name_is_taken => say(:name_is_taken)
    :name_is_counted(date, id) => say(:name_is_counted(date, desk.book.holder_of(id)))
    :household_has_history => say(:household_has_history)
    :date_is_taken => say(:date_is_taken)
    :before_the_book => say(:before_the_book("{desk.book.charter.first_year}"))
    :not_held_yet => say(:not_held_yet)
    :gone => say(:gone)
    :changed => say(:changed)
  }
}

pub fn explain_charter(refusal: CharterRefusal) -> Text {
  match refusal {
    :year_is_over => say(:year_is_over)
    :later_roll(date) => say(:later_roll(date))
    :agreed_in_future => say(:agreed_in_future)
  }
}

// This is for a change that has no form in which to show the reason.
pub fn announce(refusal: Refusal) { toasts.show(explain(refusal), kind: :error) }

// Marks a roll, or returns why it couldn't.
pub fn try_marking(date: Date, id: HouseholdId, mark: Mark) -> Text? {
  desk.set_mark(date, id, mark) catch failure {
    return match failure {
      Refusal(refusal) => explain(refusal)
      AlreadyCounted(counted) => {
        worker = mark.worker(id).map(worker => desk.book.name_of(worker)) else ""
        say(:already_counted(worker, desk.book.holder_of(counted.household)))
      }
    }
  }

  none
}
