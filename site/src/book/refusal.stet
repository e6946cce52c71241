// Why the book refuses a change.
import time { Date, Year }
import ./household { HouseholdId }

pub type Refusal =
  | name_is_blank
  | name_is_taken
  // Someone of the holder's new name is already counted for this household, on this date.
  | name_is_counted(Date, HouseholdId)
  | sends_own_holder
  | household_has_history
  | date_is_taken
  | before_the_book
  | not_held_yet
  | no_days
  | reason_is_blank
  | no_price(Year)
  | after_today
  | before_joining(Date)
  // The settlement would put the household ahead. It could have been for this many days.
  | in_advance(most: Int)
  | year_is_over
  | agreed_in_future
  // These are dated after today, so the clock may be wrong.
  | later_roll(Date)
  | later_settlement(Date, holder: Text)
  // Another tab has removed the household, the workday or the settlement.
  | gone
  // Another tab has changed what a form saw. Only subjects/other_tabs.stet fails with this.
  | changed
