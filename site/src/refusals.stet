// What the secretary is told when the book refuses a change.
import messages
import time { Date }
import widgets/toasts
import ./book/refusal { Refusal }
import ./book/workday { AlreadyCounted, Worker }
import ./desk

table Say                                     | text: Literal? {
  name_is_blank                               | `Give the holder’s name.`
  name_is_taken                               | `Another household has that name. Add a second surname or a nickname to tell them apart.`
  name_is_counted(date: Date, holder: Text)   | `Someone of that name is already counted for {holder} on {date, date, long}, when this holder worked too. Correct that roll first, or add a nickname to tell them apart.`
  sends_own_holder                            | `A household’s own holder can’t be its usual substitute. Name someone else, or leave it blank.`
  household_has_history                       | `This household is on a roll or has a settlement, so it stays in the book. Give it a last day instead.`
  date_is_taken                               | `That date already has a workday.`
  before_the_book(year: Text)                 | `The book begins in {year}.`
  not_held_yet                                | `A roll can’t be taken before its day.`
  no_days                                     | `Give the days, as a whole number of 1 or more.`
  reason_is_blank                             | `Give the assembly’s reason for forgiving the days.`
  no_price(year: Text)                        | `The rules of {year} set no price for a day, so no payment can be dated in that year.`
  after_today                                 | `A settlement can’t be dated after today.`
  before_joining(joined: Date)                | `A settlement can’t be dated before the household joined, on {joined, date, long}.`
  in_advance(most: Int)                       | `Nobody settles in advance. That would put the household ahead, on this date or on that of a later settlement. {most, plural, =0 {No days} one {Only # day} other {Only # days}} could be settled on this date.`
  gone                                        | `That’s no longer in the book.`
  changed                                     | `This has been changed in another tab, so nothing was saved. Open it again to see how it stands.`
  already_counted(worker: Text, holder: Text) | `{worker} is already counted for {holder} that day. One person’s day goes to one household.`
  year_is_over                                | `That year is over, so its rules are fixed.`
  later_roll(date: Date)                      | `The book has a marked roll on {date, date, long}, which is after today. No rules can be recorded or withdrawn until the device’s date or that roll is put right.`
  later_settlement(date: Date, holder: Text)  | `The book has a settlement for {holder} on {date, date, long}, which is after today. No rules can be recorded or withdrawn until the device’s date is put right or that settlement is removed.`
  agreed_in_future                            | `That assembly hasn’t been held yet.`
}

Say is translated

pub fn explain(refusal: Refusal) -> Text {
  match refusal {
    :name_is_blank => say(:name_is_blank)
    :name_is_taken => say(:name_is_taken)
    :name_is_counted(date, id) => say(:name_is_counted(date, desk.book.holder_of(id)))
    :sends_own_holder => say(:sends_own_holder)
    :household_has_history => say(:household_has_history)
    :date_is_taken => say(:date_is_taken)
    :before_the_book => say(:before_the_book("{desk.book.charter.first_year}"))
    :not_held_yet => say(:not_held_yet)
    :no_days => say(:no_days)
    :reason_is_blank => say(:reason_is_blank)
    :no_price(year) => say(:no_price("{year}"))
    :after_today => say(:after_today)
    :before_joining(joined) => say(:before_joining(joined))
    :in_advance(most) => say(:in_advance(most))
    :year_is_over => say(:year_is_over)
    :agreed_in_future => say(:agreed_in_future)
    :later_roll(date) => say(:later_roll(date))
    :later_settlement(date, holder) => say(:later_settlement(date, holder))
    :gone => say(:gone)
    :changed => say(:changed)
  }
}

pub fn explain_counted(counted: AlreadyCounted, worker: Worker) -> Text {
  say(:already_counted(desk.book.name_of(worker), desk.book.holder_of(counted.household)))
}

// This is for a change that has no form in which to show the reason.
pub fn announce(refusal: Refusal) { toasts.show(explain(refusal), kind: :error) }
