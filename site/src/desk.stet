// The page's state: the book that's open on the secretary's desk, and today's date.
import json { Json }
import locale
import storage
import time { Date }
import ./book/book { Book }
import ./book/example

// Until something is saved there's no book, and the example village stands in.
pub data Saved is Json { book: Book? = none, is_example: Bool = true }

pub var today = local_today()

live slot = storage.slot("workday-book", Saved {}, area: :unsent)

pub live book = @slot.value.book else example.book(@today)
pub live is_example = @slot.value.is_example

fn local_today() -> Date { locale.local_date(Clock.now()) else time.date(Clock.now()) }

// The page may be left open overnight, or over the new year.
task follow_the_date {
  loop {
    await sleep(1m)
    @today = local_today()
  }
}
