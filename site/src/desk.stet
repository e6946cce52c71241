// The page's state: the book that's open on the secretary's desk, and today's date.
import json { Json }
import locale
import storage
import tab
import time { Date, Year }
import extra/undo
import ./book/book { Book, Draft }
import ./book/charter { Amendment, Rules }
import ./book/example
import ./book/household { Details, Dispute, Household, HouseholdId, Period }
import ./book/mending { Mended, TakenOff }
import ./book/settlement { Means, Settlement }
import ./book/workday { Job, Mark, Workday }

pub const storage_key = "workday-book"

// Until something is saved there's no book, and the example village stands in.
pub data Saved is Json {
  book: Book? = none,
  is_example: Bool = true,
  // What mending changed in the book, until the secretary has seen it.
  taken_off: List<TakenOff> = [],
  numbered: List<Text> = [],
}

data SavedDraft is Json { book: Draft, is_example: Bool = true, taken_off: List<TakenOff> = [] }

fn read_saved(text: Str) -> Saved? {
  if json.try_decode<Saved>(text) is some(saved) { return saved }
  unsound = try json.try_decode<SavedDraft>(text)
  mended = try mending.mend(unsound.book)
  Saved {
    book: mended.book,
    is_example: unsound.is_example,
    taken_off: unsound.taken_off + mended.taken_off,
    numbered: mended.numbered,
  }
}

// A copy holds just the book, but a file that was rescued holds all that was saved.
pub fn read_copy(text: Str) -> Mended? {
  mending.mend(try (json.try_decode<Draft>(text) else json.try_decode<SavedDraft>(text)?.book))
}

pub var today = local_today()

var history = undo.History<Saved>.new(max_steps: 50)

// The date of the history's first change to the rules.
var rules_changed_on: Date? = none

// Undoing past another tab's change would erase it, so such a change ends the history.
live slot = storage.slot(
  storage_key,
  Saved {},
  from_text: read_saved,
  area: :unsent,
  shows_notice: false,
  on.outside_change: forget_history(),
)

// When it saves over a text that it couldn't read, the slot above copies that text to this key.
live set_aside = storage.slot(
  "workday-book.unread",
  Text(),
  from_text: any_text,
  to_text: same_text,
  area: :unsent,
)

fn any_text(text: Str) -> Text? { same_text(text) }

fn same_text(text: Str) -> Text { text }

pub live book = @slot.value.book else example.book(@today)
pub live is_example = @slot.value.is_example
pub live taken_off = @slot.value.taken_off
pub live numbered = @slot.value.numbered
pub live has_unread_book = @slot.is_unreadable or not @set_aside.value.is_empty()
pub live has_save_failed = @slot.has_failed
pub live can_undo = @history.can_undo()
pub live can_redo = @history.can_redo()

// Makes a change to the newest saved book, and saves it. A change that fails is dropped whole.
fn change<R: Owned, E>(make_change: pure fn(edit Book) -> R fails E) -> R fails E {
  shown = copy @book
  (before, outcome) = @slot.change(saved => {
    var changed = copy saved.book else shown
    result = make_change(edit changed)
    (replace(edit saved, Saved { ..saved, book: changed }), result)
  })

  if before != @slot.value { @history.record(before) }
  outcome
}

// Puts another book on the desk, in place of the one that's there.
pub fn open(other: Mended) {
  @history.record(@slot.value)
  @slot.set(Saved {
    book: other.book,
    is_example: false,
    taken_off: other.taken_off,
    numbered: other.numbered,
  })
}

pub fn forget_mending() {
  @slot.change(saved => {
    saved.taken_off.clear()
    saved.numbered.clear()
  })
}

pub fn unread_text() -> Text {
  if @slot.is_unreadable { Storage.get(:unsent, storage_key) else "" } else { @set_aside.value }
}

pub fn undo_change() {
  catch_up_with_the_clock()
  var saved = copy @slot.value
  if @history.undo(edit saved) { @slot.set(saved) }
}

pub fn redo_change() {
  catch_up_with_the_clock()
  var saved = copy @slot.value
  if @history.redo(edit saved) { @slot.set(saved) }
}

fn forget_history() {
  @history.clear()
  @rules_changed_on = none
}

fn local_today() -> Date { locale.local_date(Clock.now()) else time.date(Clock.now()) }

fn catch_up_with_the_clock() {
  date = local_today()

  // Otherwise Undo could change the rules of a year that has ended, or take back an exemption that
  // someone has had since a rule was recorded.
  if date.year != @today.year or (@rules_changed_on else date) != date { forget_history() }
  @today = date
}

// The page may be left open overnight, or over the new year.
task follow_the_date {
  run while tab.visible

  loop {
    catch_up_with_the_clock()
    await sleep(1m)
  }
}

// The changes that the screens can make. A form or a question may be left open while another tab
// works, so its change carries what was `seen`, as book/subjects/other_tabs.stet describes.

pub fn rename(village: Str) { change(book => book.village = village) }

pub fn register(details: Details) { _ = change(book => book.register(details)) }

pub fn revise(id: HouseholdId, seen: Details, details: Details) {
  change(book => book.revise(id, seen, details))
}

pub fn unregister(id: HouseholdId, seen: Household) { change(book => book.unregister(id, seen)) }

pub fn replace_period(id: HouseholdId, seen: Period?, after: Period?) {
  change(book => book.replace_period(id, seen, after))
}

pub fn raise_dispute(id: HouseholdId, seen: Dispute?, dispute: Dispute) {
  change(book => book.raise_dispute(id, dispute, seen: seen))
}

pub fn resolve_dispute(id: HouseholdId, dispute: Dispute) {
  change(book => book.resolve_dispute(id, dispute))
}

pub fn record_settlement(id: HouseholdId, date: Date, days: Int, means: Means) {
  now = @today
  change(book => book.record_settlement(id, date, days, means, now))
}

pub fn remove_settlement(id: HouseholdId, settlement: Settlement) {
  change(book => book.remove_settlement(id, settlement))
}

pub fn schedule(date: Date, job: Job, called: [HouseholdId]) {
  change(book => book.schedule(date, job, called))
}

pub fn reschedule(from: Date, seen: Job, to: Date, job: Job) {
  now = @today
  change(book => book.reschedule(from, seen, to, job, now))
}

pub fn cancel(date: Date, seen: Workday) { change(book => book.cancel(date, seen)) }

pub fn set_called(date: Date, id: HouseholdId, is_called: Bool) {
  change(book => book.set_called(date, id, is_called))
}

pub fn set_mark(date: Date, id: HouseholdId, seen: Mark?, mark: Mark) {
  now = @today
  change(book => book.mark(date, id, mark, now, seen: seen))
}

pub fn mark_by_name(date: Date, id: HouseholdId, seen: Mark?, seen_usual: Str, name: Str) {
  now = @today
  change(book => {
    mark = book.mark_for_name(id, seen_usual, name)
    book.mark(date, id, mark, now, seen: seen)
  })
}

pub fn unmark(date: Date, id: HouseholdId) { change(book => book.unmark(date, id)) }

pub fn mark_rest_as_usual(date: Date) {
  now = @today
  change(book => book.mark_rest_as_usual(date, now))
}

// These read the clock, since `today` may be a minute behind it as a year ends.
pub fn amend(year: Year, seen: Rules, amendment: Amendment) {
  now = local_today()
  change(book => book.amend(year, seen, amendment, now))
  @rules_changed_on = @rules_changed_on else now
}

pub fn withdraw(year: Year, seen: Rules) {
  now = local_today()
  change(book => book.withdraw(year, seen, now))
  @rules_changed_on = @rules_changed_on else now
}
