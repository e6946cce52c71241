// The dates that bear on a disputed figure, and the settlements that the assembly should look at.
import time { Date, Year }
import ./book { Book }
import ./household { Figure, HouseholdId }
import ./ledger { Entry, Statement }
import ./reckoning { behind }
import ./settlement { Settlement }

// The entries to read out. A day that was missed or excused is read with the days given, since
// that's often the day in question.
pub fn entries(statement: Statement, figure: Figure) -> List<Entry> {
  claim every entry in result { statement.entries.has(entry) }
  claim if figure is :carried | :owed | :standing {
    result.sum(entry => entry.owed) == statement.entries.sum(entry => entry.owed)
  }

  claim if figure is :carried | :given | :standing {
    result.sum(entry => entry.given) == statement.entries.sum(entry => entry.given)
  }

  claim if figure is :carried | :settled | :standing {
    result.sum(entry => entry.settled()) == statement.entries.sum(entry => entry.settled())
  }

  statement.entries.filter(entry => {
    match figure {
      :carried | :standing => true
      :owed => entry.owed > 0 or entry.event is :waived(_)
      :given => entry.given > 0 or entry.event is :missed | :pardoned
      :settled => entry.event is :settled(_)
    }
  })
}

// The days that the holder worked as a substitute, each with the household that was credited.
pub fn days_stood_in(book: Book, id: HouseholdId, year: Year) -> List<(Date, HouseholdId)> {
  claim every date: Date {
    every sender: HouseholdId {
      result.has((date, sender)) == (date.year == year and book.was_sent_by(date, id, sender))
    }
  }

  var days = List<(Date, HouseholdId)>()
  for date, _ in book.workdays {
    invariant every day in days { day.0.year == year and book.was_sent_by(day.0, id, day.1) }

    if date.year == year and book.sender_of(date, id) is some(sender) { days.push((date, sender)) }
  }

  days.sorted()
}

// A correction has made this settlement too large, and the household ends its date so many days
// ahead.
pub data Excess { settlement: Settlement, ahead: Int }

// Those of a household's settlements that are now too large.
pub fn excesses(book: Book, id: HouseholdId, settlements: [Settlement]) -> List<Excess> {
  require book.households.has(id)
  claim every excess: Excess {
    standing = behind(id, book.households[id], book.charter, book.workdays, excess.settlement.date)
    result.has(excess)
      == (settlements.has(excess.settlement) and standing < 0 and excess.ahead == -standing)
  }

  var found = List<Excess>()
  for settlement in settlements {
    ahead = -book.behind_on(id, settlement.date)
    if ahead > 0 { found.push(Excess { settlement, ahead }) }
  }

  found
}
