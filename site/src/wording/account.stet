// The sentences of the account. They're written to be heard, so they have no signs or columns.
import locale
import messages
import time { Date }
import ../book/book { Book }
import ../book/evidence { Excess }
import ../book/household { Household, Period }
import ../book/ledger { Statement }
import ../book/summary { Line, Summary }

table Say                                    | text: Literal? {
  behind(days: Int)                          | `{days, plural, one {# day} other {# days}} behind`
  ahead(days: Int)                           | `{days, plural, one {# day} other {# days}} ahead`
  even                                       | `up to date`
  held(workdays: Int, days: Int)             | `The village held {workdays, plural, =0 {no workdays} one {# workday} other {# workdays}}, and {days, plural, =0 {no days were} one {# day was} other {# days were}} given.`
  all_paid(days: Int, pesos: Int)            | `{days, plural, one {# day was} other {# days were}} paid for, with {pesos, plural, one {# peso} other {# pesos}}.`
  all_forgiven(days: Int)                    | `{days, plural, one {# day was} other {# days were}} forgiven.`
  arrears(households: Int, days: Int)        | `{households, plural, one {# household is} other {# households are}} behind, by {days, plural, one {# day} other {# days}} in all.`
  no_arrears                                 | `No household is behind.`
  apart(holders: Text)                       | `Apart from that, {holders}.`
  left_owing(holder: Text, days: Int)        | `{holder} left {days, plural, one {# day} other {# days}} behind`
  still_owing(holder: Text, days: Int)       | `{holder} has left and is still {days, plural, one {# day} other {# days}} behind`
  began(standing: Text)                      | `began {standing}`
  owed(days: Int)                            | `owed {days, plural, =0 {no days} one {# day} other {# days}}`
  fines(fines: Int)                          | `{fines, plural, one {# of them a fine} other {# of them fines}}`
  only_a_fine                                | `which was a fine`
  gave(days: Int)                            | `gave {days, plural, =0 {none} other {#}}`
  paid(pesos: Int, days: Int)                | `paid {pesos, plural, one {# peso} other {# pesos}} for {days, number}`
  forgiven(days: Int)                        | `was forgiven {days, number}`
  ended(standing: Text)                      | `ended {standing}`
  excess_payment(date: Date, standing: Text) | `The payment of {date, date, long} is more than was owed, and left the household {standing} that day. That’s for the assembly to decide.`
  excess_forgiveness(date: Date, standing: Text) | `The forgiveness of {date, date, long} is more than was owed, and left the household {standing} that day. That’s for the assembly to decide.`
  joined(date: Date)                         | `Joined on {date, date, long}.`
  left(date: Date)                           | `Left on {date, date, long}.`
  elder                                      | `Excused for age.`
  elder_from(birthday: Date)                 | `Excused for age from {birthday, date, long}.`
  office(dates: Text)                        | `Excused for office {dates}.`
  named_office(office: Text, dates: Text)    | `Excused as {office} {dates}.`
  age(dates: Text)                           | `Excused for age {dates}.`
  illness(dates: Text)                       | `Excused for illness {dates}.`
  away(dates: Text)                          | `Away {dates}.`
  away_unexcused(dates: Text)                | `Away, but not excused, {dates}.`
  between(from: Date, until: Date)           | `from {from, date, long} to {until, date, long}`
  since(from: Date)                          | `since {from, date, long}`
}

Say is translated

pub fn standing(behind: Int) -> Text {
  if behind == 0 { return say(:even) }
  if behind > 0 { say(:behind(behind)) } else { say(:ahead(-behind)) }
}

pub fn overview(book: Book, totals: Summary) -> Text {
  var sentences: List<Text> = [say(:held(totals.dates_held(book).size, totals.days_given()))]
  if totals.days_paid() > 0 {
    sentences.push(say(:all_paid(totals.days_paid(), totals.pesos())))
  }

  if totals.days_forgiven() > 0 { sentences.push(say(:all_forgiven(totals.days_forgiven()))) }
  if totals.households_behind() == 0 {
    sentences.push(say(:no_arrears))
  } else {
    sentences.push(say(:arrears(totals.households_behind(), totals.days_behind())))
  }

  leavers = totals.left_owing().map(line => leaver(book, line))
  if not leavers.is_empty() { sentences.push(say(:apart(locale.list(leavers)))) }
  sentences.join(" ")
}

// One who has settled since their last day no longer owes what they left with.
fn leaver(book: Book, line: Line) -> Text {
  (holder, days) = (book.holder_of(line.id), line.statement.behind())
  has_settled = line.membership is :left(last)
    and line.statement.settlements().any(settlement => settlement.date > last)
  if has_settled { say(:still_owing(holder, days)) } else { say(:left_owing(holder, days)) }
}

// What's read out after a holder's name.
pub fn household(book: Book, line: Line, through: Date) -> Text {
  var sentences: List<Text> = [figures(line.statement)]
  sentences += circumstances(book, book.households[line.id], through)
  sentences += evidence.excesses(book, line.id, line.statement.settlements()).map(point_out)
  sentences.join(" ")
}

pub fn point_out(excess: Excess) -> Text {
  (date, ahead) = (excess.settlement.date, standing(-excess.ahead))
  match excess.settlement.means {
    :payment(_, _) => say(:excess_payment(date, ahead))
    :forgiveness(_) => say(:excess_forgiveness(date, ahead))
  }
}

fn figures(statement: Statement) -> Text {
  var clauses: List<Text> = [
    say(:began(standing(statement.carried))),
    owed(statement.owed(), statement.fines()),
    say(:gave(statement.given())),
  ]

  if statement.paid() > 0 {
    clauses.push(say(:paid(statement.pesos(), statement.paid())))
  }

  if statement.forgiven() > 0 { clauses.push(say(:forgiven(statement.forgiven()))) }
  clauses.push(say(:ended(standing(statement.behind()))))
  "{locale.list(clauses)}."
}

fn owed(days: Int, fines: Int) -> Text {
  if fines == 0 { return say(:owed(days)) }
  "{say(:owed(days))}, {if days == 1 { say(:only_a_fine) } else { say(:fines(fines)) }}"
}

// Whatever explains why a household owed less than the rest, or gave less, in the year of
// `through`.
fn circumstances(book: Book, member: Household, through: Date) -> List<Text> {
  new_year = Date { year: through.year, month: 1, day: 1 }
  var sentences = List<Text>()
  if new_year < member.details.joined <= through {
    sentences.push(say(:joined(member.details.joined)))
  }

  // Only a member is excused or away.
  first_day = max(member.details.joined, new_year)
  last_day = min(member.details.left else through, through)
  rules = book.charter.rules_for(through.year)
  if first_day <= last_day and member.is_elder_on(last_day, rules) {
    birthday = member.excusing_birthday(through.year, rules)
    sentences.push(if birthday is some(date) { say(:elder_from(date)) } else { say(:elder) })
  }

  for period in member.periods {
    (from, until) = period.part_within(first_day, last_day) else continue
    sentences.push(describe(period, member.is_exempt_within(from, until, rules)))
  }

  if member.details.left is some(left) and left <= through { sentences.push(say(:left(left))) }
  sentences
}

fn describe(period: Period, was_excused: Bool) -> Text {
  dates = if period.until is some(until) {
    say(:between(period.from, until))
  } else {
    say(:since(period.from))
  }

  match period.reason {
    :office if period.note.is_empty() => say(:office(dates))
    :office => say(:named_office(period.note, dates))
    :age => say(:age(dates))
    :illness => say(:illness(dates))
    :away if was_excused => say(:away(dates))
    :away => say(:away_unexcused(dates))
  }
}
