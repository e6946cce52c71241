// What's read out for a disputed figure.
import messages
import time { Date }
import ../book/book { Book }
import ../book/evidence
import ../book/household { Figure, HouseholdId }
import ../book/ledger { Entry, Statement }
import ../book/settlement { Settlement }
import ../words
import ./account

table Say                                  | text: Literal? {
  carried(standing: Text)                  | `Began the year {standing}`
  owed(days: Int)                          | `Owed {days, plural, =0 {no days} one {# day} other {# days}}`
  given(days: Int)                         | `Gave {days, plural, =0 {no days} one {# day} other {# days}}`
  settled(days: Int)                       | `Settled {days, plural, =0 {no days} one {# day} other {# days}}`
  opening(standing: Text)                  | `The household entered this book {standing}.`
  closing(year: Text, standing: Text)      | `It ended {year} {standing}.`
  nothing                                  | `The book has no dates for this figure.`
  due(date: Date, days: Int)               | `{date, date, long}: {days, plural, one {# day} other {# days}} fell due.`
  waived(date: Date, reason: Text)         | `{date, date, long}: nothing fell due. {reason}.`
  came(date: Date, job: Text)              | `{date, date, long}: came. {job}.`
  sent(date: Date, name: Text, job: Text)  | `{date, date, long}: sent {name}. {job}.`
  missed(date: Date, days: Int, job: Text) | `{date, date, long}: missed the workday{days, plural, =0 {} one {, which added # day} other {, which added # days}}. {job}.`
  pardoned(date: Date, job: Text)          | `{date, date, long}: was excused from the workday. {job}.`
  paid(date: Date, pesos: Int, days: Int)  | `{date, date, long}: paid {pesos, plural, one {# peso} other {# pesos}} for {days, plural, one {# day} other {# days}}.`
  forgiven(date: Date, days: Int)          | `{date, date, long}: was forgiven {days, plural, one {# day} other {# days}}.`
  stood_in(date: Date, holder: Text)       | `{date, date, long}: worked for {holder}, who was credited with the day.`
  ended(standing: Text)                    | `Ended {standing}`
}

Say is translated

// A figure, with its value.
pub fn figure(statement: Statement, which: Figure) -> Text {
  match which {
    :carried => say(:carried(account.standing(statement.carried)))
    :owed => say(:owed(statement.owed()))
    :given => say(:given(statement.given()))
    :settled => say(:settled(statement.settled()))
    :standing => say(:ended(account.standing(statement.behind())))
  }
}

// The sentences behind one figure of the year that `through` is in.
pub fn dates(book: Book, id: HouseholdId, which: Figure, through: Date) -> List<Text> {
  var earlier = book.statements(id, through)
  statement = earlier.pop() else return []
  if which == :carried { return history(book, id, earlier) }

  var sentences = in_year(book, id, statement, which)
  if which == :standing { sentences.insert(0, "{figure(statement, :carried)}.") }
  if sentences.is_empty() { [say(:nothing)] } else { sentences }
}

// One year's dated sentences that bear on a figure, in order.
fn in_year(book: Book, id: HouseholdId, statement: Statement, which: Figure) -> List<Text> {
  var dated =
    evidence.entries(statement, which).map(entry => (entry.date, describe(book, id, entry)))
  if which is :carried | :given | :standing {
    for (date, sender) in evidence.days_stood_in(book, id, statement.year) {
      dated.push((date, say(:stood_in(date, book.holder_of(sender)))))
    }
  }

  dated.sort_by(((date, _)) => date)
  dated.map(((_, sentence)) => copy sentence)
}

// A figure that's carried in rests on every year before it.
fn history(book: Book, id: HouseholdId, earlier: [Statement]) -> List<Text> {
  var sentences: List<Text> = [say(:opening(account.standing(book.households[id].details.opening)))]
  for statement in earlier {
    dated = in_year(book, id, statement, :carried)
    if dated.is_empty() { continue }
    sentences += dated
    sentences.push(say(:closing("{statement.year}", account.standing(statement.behind()))))
  }

  sentences
}

fn describe(book: Book, id: HouseholdId, entry: Entry) -> Text {
  date = entry.date
  job = words.job_on(book, date)
  match entry.event {
    :due => say(:due(date, entry.owed))
    :waived(reason) => say(:waived(date, words.reason(reason)))
    :worked(worker) if worker == :holder(id) => say(:came(date, job))
    :worked(worker) => say(:sent(date, book.name_of(worker), job))
    :missed => say(:missed(date, entry.owed, job))
    :pardoned => say(:pardoned(date, job))
    :settled(settlement) => describe_settlement(settlement)
  }
}

fn describe_settlement(made: Settlement) -> Text {
  (what, why) = match made.means {
    :payment(_, note) => (say(:paid(made.date, made.pesos(), made.days)), note)
    :forgiveness(reason) => (say(:forgiven(made.date, made.days)), reason)
  }

  if why.is_empty() { what } else { "{what} “{why}”" }
}
