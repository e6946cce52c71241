// Wording that several screens share.
import messages
import time { Date }
import ./book/book { Book }
import ./book/household { Details, Reason }
import ./book/settlement { Settlement }
import ./book/workday { Job, Kind }

table Say                     | text: Literal? {
  behind(days: Int)           | `{days, plural, one {# day behind} other {# days behind}}`
  ahead(days: Int)            | `{days, plural, one {# day ahead} other {# days ahead}}`
  even                        | `Up to date`
  short_behind(days: Int)     | `{days} behind`
  short_ahead(days: Int)      | `{days} ahead`
  office                      | `In office`
  age                         | `Excused for age`
  illness                     | `Excused for illness`
  away                        | `Away`
  usually_sends(name: Text)   | `Usually sends {name}`
  road                        | `Road`
  ditch                       | `Ditch`
  firebreak                   | `Firebreak`
  other                       | `Other work`
  paid(pesos: Int, days: Int) | `Paid {pesos, plural, one {# peso} other {# pesos}} for {days, plural, one {# day} other {# days}}`
  forgiven(days: Int)         | `Forgiven {days, plural, one {# day} other {# days}}`
}

Say is translated

pub fn standing(behind: Int) -> Text {
  if behind > 0 {
    say(:behind(behind))
  } else if behind < 0 {
    say(:ahead(-behind))
  } else {
    say(:even)
  }
}

pub fn short_standing(behind: Int) -> Text {
  if behind == 0 { return "0" }
  if behind > 0 { say(:short_behind(behind)) } else { say(:short_ahead(-behind)) }
}

pub fn reason(why: Reason) -> Text {
  match why {
    :office => say(:office)
    :age => say(:age)
    :illness => say(:illness)
    :away => say(:away)
  }
}

pub fn usually_sends(book: Book, details: Details) -> Text? {
  say(:usually_sends(try book.usual_substitute_name(details)))
}

pub fn kind(work: Kind) -> Text {
  match work {
    :road => say(:road)
    :ditch => say(:ditch)
    :firebreak => say(:firebreak)
    :other => say(:other)
  }
}

pub fn job(work: Job) -> Text {
  if work.place.is_empty() { return kind(work.kind) }
  if work.kind == :other { work.place } else { "{kind(work.kind)}, {work.place}" }
}

pub fn job_on(book: Book, date: Date) -> Text {
  if book.workdays.get(date) is some(workday) { job(workday.job) } else { "" }
}

// A payment with its pesos and any note, or a forgiveness with its reason.
pub fn settlement(made: Settlement) -> Text {
  (what, why) = match made.means {
    :payment(_, note) => (say(:paid(made.pesos(), made.days)), note)
    :forgiveness(reason) => (say(:forgiven(made.days)), reason)
  }

  if why.is_empty() { what } else { "{what} · {why}" }
}
