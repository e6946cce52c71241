// Compares what the account says of who was excused with a walk through the calendar.
import ../book/charter { Rules }
import ../book/fixtures { adopt_rules, book_of, day, holder, quota_of }
import ../book/household { Details, Reason }

with messages.Intl = messages.English {}

// The dates are few, so that they often meet. They fall on both sides of each end of the account.
const dates: List<Text> = [
  "2024-06-01", "2024-12-31", "2025-01-01", "2025-02-10", "2025-02-11", "2025-06-30", "2025-07-01",
]

const through = day("2025-06-30")

type Place = Int where 0 <= it <= 6

data Span { one: Place, other: Place? }

fn Span.from(self) -> Date { day(dates[min(@one, @other else @one)]) }

fn Span.until(self) -> Date? { day(dates[max(@one, try @other)]) }

fn Span.has(self, date: Date) -> Bool { @from() <= date and date <= (@until() else date) }

test "the account says that a holder was or wasn't excused only if that's so" (
  membership: Span,
  sixtieth_birthday: Place?,
  absence: Span,
  exemptions: List<(Reason, Span)>,
) {
  birthday = sixtieth_birthday.map(place => day(dates[place]))
  born = birthday.map(date => Date.of(date.year - 60, date.month, date.day) else panic("a date"))
  var book = book_of(quota_of(12), [
    Details { ..holder("Ana"), born, joined: membership.from(), left: membership.until() },
  ])
  adopt_rules(edit book, 2025, Rules { ..quota_of(12), excused_age: 60 }, day("2024-12-01"))
  reasons = exemptions[..min(2, exemptions.size)].filter(((reason, _)) => reason != :away)
  for (reason, span) in reasons + [(Reason.away, absence)] {
    book.replace_period(1, none, Period { reason, from: span.from(), until: span.until() })
  }

  covered = day("2025-01-01").through(through).filter(date => membership.has(date))
  excused = covered.filter(date => {
    (birthday is some(first) and first <= date) or reasons.any(((_, span)) => span.has(date))
  })

  said = circumstances(book, book.households[1], through)
  expect said.any(sentence => sentence.starts_with("Excused")) == not excused.is_empty()

  is_away = covered.any(date => absence.has(date))
  is_excused_away = excused.any(date => absence.has(date))
  expect said.any(sentence => sentence.starts_with("Away")) == is_away
  expect said.any(sentence => sentence.contains("but not excused"))
    == (is_away and not is_excused_away)
}
