// Short ways to write the values that the tests need.
import time { Date, Year }
import ./book { Book }
import ./charter { Age, Amendment, Charter, Quota, Rules }
import ./household { Details, HouseholdId, Period, Reason }
import ./workday { Mark }

pub fn day(text: Str) -> Date { Date.parse(text) else panic("{text} isn't a date") }

pub fn quota_of(days: Quota) -> Rules {
  Rules { days_per_year: days, excused_age: 65, fine: 1, rest_days: 14 }
}

pub fn holder(name: Str) -> Details { Details { holder: name, joined: day("2024-01-01") } }

pub fn period(reason: Reason, from: Str, until: Str) -> Period {
  Period { reason, from: day(from), until: Date.parse(until) }
}

// A book that began in 2024, whose households have the ids 1, 2, 3 and so on.
pub fn book_of(rules: Rules, holders: [Details]) -> Book {
  var book = Book("El Sauz", Charter(2024, rules))
  for details in holders { _ = book.register(details) }
  book
}

// A book as "Start your own book" makes it in 2027, with 12 days a year and 7 days of rest.
pub fn new_book(names: [Str], excused_age: Age = 65) -> Book {
  rules = Rules { days_per_year: 12, excused_age, fine: 0, rest_days: 7 }
  var book = Book("La Ciénega", Charter(2027, rules))
  for name in names {
    _ = book.register(Details { holder: name, joined: day("2027-01-01") })
  }

  book
}

// A correction that nothing else has got ahead of.
pub fn correct(edit book: Book, id: HouseholdId, details: Details) {
  seen = copy book.households[id].details
  book.revise(id, seen, details)
}

pub fn remove_household(edit book: Book, id: HouseholdId) {
  seen = copy book.households[id]
  book.unregister(id, seen)
}

// This takes the place of any mark that's there.
pub fn mark_afresh(edit book: Book, date: Date, id: HouseholdId, mark: Mark, today: Date) {
  seen = copy book.workdays[date].marks.get(id)
  book.mark(date, id, mark, today, seen: seen)
}

pub fn usually_send(edit book: Book, id: HouseholdId, name: Str) {
  details = Details { ..book.households[id].details, usual_substitute: book.worker_named(name) }
  correct(edit book, id, details)
}

// A change of rules that nothing else has got ahead of.
pub fn adopt_rules(edit book: Book, year: Year, rules: Rules, today: Date) {
  book.amend(year, book.charter.rules_for(year), Amendment { rules, agreed_on: today }, today)
}

pub fn withdraw_rules(edit book: Book, year: Year, today: Date) {
  book.withdraw(year, book.charter.rules_for(year), today)
}
