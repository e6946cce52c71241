// The whole book: the assembly's rules, the register of households and every workday. Other files
// can change it only through these methods, each of which has to keep the claims below.
import json { Json }
import time { Date, Year }
import ./charter { Amendment, Charter, CharterRefusal }
import ./household { Details, Dispute, Household, HouseholdId, Period, Reason, is_exempt }
import ./ledger { Entry, Statement }
import ./names
import ./people
import ./reckoning { behind }
import ./workday { AlreadyCounted, Job, Mark, Workday, Workdays, Worker }

pub type Book {
  pub village: Text,
  pub readonly charter: Charter,
  pub readonly households: Map<HouseholdId, Household>,
  pub readonly workdays: Workdays,
  next_id: HouseholdId,
}
  claim every id, _ in @households { id < @next_id }
  // No day's work is lost, by going to a household or a year that the book doesn't have.
  claim every date, workday in @workdays {
    date.year >= @charter.first_year and people.knows_everyone(workday, @households)
  }
  claim people.has_distinct_holders(@households)
  // Nobody's day is credited to two households, whatever is later done to the register.
  claim every _, workday in @workdays { people.counts_each_person_once(workday, @households) }
  claim every method except [amend, withdraw] { identical(@charter, old @charter) }

// A book as it's written down, before it's known to keep the rules.
pub data Draft is Json {
  village: Text,
  charter: Charter,
  households: Map<HouseholdId, Household>,
  workdays: Workdays,
  next_id: HouseholdId,
}

pub Book is StandIn {
  fn stand_in(self) -> Draft { @draft() }

  fn from_stand_in(take draft: Draft) -> Book? { Book.of(draft) }
}

pub Book is Json

pub type Refusal =
  | name_is_blank
  | name_is_taken
  // Someone of the holder's new name is already counted for this household, on this date.
  | name_is_counted(Date, HouseholdId)
  | household_has_history
  | date_is_taken
  | before_the_book
  | not_held_yet
  // Another tab has removed the household or the workday.
  | gone

pub fn Book.new(village: Str, charter: Charter) -> Book {
  Book { village, charter, households: Map(), workdays: Map(), next_id: 1 }
}

pub fn Book.draft(self) -> Draft {
  claim result.keeps_the_rules()

  Draft {
    village: @village,
    charter: @charter,
    households: @households,
    workdays: @workdays,
    next_id: @next_id,
  }
}

// Every saved book and every copy is read by this. It refuses only what no Book could have written.
pub fn Book.of(take draft: Draft) -> Book? {
  claim (result is not none) == draft.keeps_the_rules()
  claim if result is some(book) { identical(book.draft(), draft) }

  Draft { village, charter, households, workdays, next_id } = take draft
  keys = try people.holder_keys(households)
  if households.any((id, _) => id >= next_id) { return none }
  for date, workday in workdays {
    if date.year < charter.first_year or not people.is_sound(workday, households, keys) {
      return none
    }
  }

  Book { village, charter, households, workdays, next_id }
}

spec fn Draft.keeps_the_rules(self) -> Bool {
  people.has_distinct_holders(@households)
    and (every id, _ in @households { id < @next_id })
    and every date, workday in @workdays {
      date.year >= @charter.first_year
        and people.knows_everyone(workday, @households)
        and people.counts_each_person_once(workday, @households)
    }
}

pub fn Book.statements(self, id: HouseholdId, through: Date) -> List<Statement> {
  ledger.statements(id, @households[id], @charter, @workdays, through)
}

pub fn Book.behind_on(self, id: HouseholdId, date: Date) -> Int {
  claim result == behind(id, @households[id], @charter, @workdays, date)

  ledger.behind_on(id, @households[id], @charter, @workdays, date)
}

// What a household's mark on one roll comes to.
pub fn Book.entry_on(self, date: Date, id: HouseholdId) -> Entry? {
  mark = try (try @workdays.get(date)).marks.get(id)
  ledger.roll_entry(id, @households[id], @charter.rules_for(date.year), date, mark)
}

// The rules

// Whether every household stands just as it did in `before`, on each date of an earlier year.
spec fn Book.agrees_with(self, before: Book, until: Year) -> Bool {
  every id, household in before.households {
    every date: Date {
      date.year >= until
        or behind(id, @households[id], @charter, @workdays, date)
          == behind(id, household, before.charter, before.workdays, date)
    }
  }
}

// Whether everyone who was exempt in `before`, on any day up to today, still is for that day.
spec fn Book.keeps_exemptions_of(self, before: Book, today: Date) -> Bool {
  every _, household in before.households {
    every date: Date {
      if date <= today and is_exempt(household, date, before.charter.governing(date.year)) {
        is_exempt(household, date, @charter.governing(date.year))
      }
    }
  }
}

pub fn Book.amend(edit self, year: Year, amendment: Amendment, today: Date) {
  claim @agrees_with(old self, max(year, today.year))
  claim @keeps_exemptions_of(old self, today)
  claim if succeeds { @charter.governing(year) == amendment.rules }
  claim if year > today.year >= @charter.first_year and amendment.agreed_on <= today { succeeds }

  var amended = copy @charter
  amended.amend(year, amendment, today)
  @check_spares_elders(amended, today)
  @charter = amended
}

pub fn Book.withdraw(edit self, year: Year, today: Date) {
  claim @agrees_with(old self, max(year, today.year))
  claim @keeps_exemptions_of(old self, today)

  var amended = copy @charter
  amended.withdraw(year, today)
  @check_spares_elders(amended, today)
  @charter = amended
}

// Rules for the year under way reach back to January. If they raised the age of exemption, an elder
// could be charged for months in which they'd been told to stay home.
fn Book.check_spares_elders(self, amended: Charter, today: Date) {
  (was, now) = (@charter.rules_for(today.year), amended.rules_for(today.year))
  is_raised = was.excused_age is some(age) and (now.excused_age else Int.max_value()) > age
  new_year = Date { year: today.year, month: 1, day: 1 }
  for _, household in @households {
    if is_raised
        and household.is_elder_on(today, was)
        and not household.is_elder_on(new_year, now) {
      fail CharterRefusal.takes_back_exemption
    }
  }
}

// The register

pub fn Book.holder_of(self, id: HouseholdId) -> Text { @households.get(id)?.details.holder else "" }

// The members who are exempt on a date, and why.
pub fn Book.exempt_on(self, date: Date) -> Map<HouseholdId, Reason> {
  rules = @charter.rules_for(date.year)
  Map.of_pairs(@households.filter_map((id, household) => {
    if household.is_member_on(date) {
      some((id, try household.exemption_on(date, rules)))
    } else {
      none
    }
  }))
}

fn Book.household_keyed(self, key: Str) -> HouseholdId? {
  claim every id: HouseholdId {
    (result == id) == (people.holder_key(id, @households) == key)
  }

  for id, household in @households {
    if names.key(household.details.holder) == key { return id }
  }

  none
}

pub fn Book.register(edit self, details: Details) -> HouseholdId {
  claim if succeeds {
    not (old @households).has(result) and @households.has(result)
  }

  key = names.key(details.holder) else fail Refusal.name_is_blank
  if @household_keyed(key) is not none { fail Refusal.name_is_taken }
  id = @next_id
  @next_id += 1
  @households[id] = Household { details }
  id
}

pub fn Book.revise(edit self, id: HouseholdId, details: Details) {
  key = names.key(details.holder) else fail Refusal.name_is_blank
  if (@household_keyed(key) else id) != id { fail Refusal.name_is_taken }
  @check_rolls_allow(id, key)
  edit household = @households.get(id) else fail Refusal.gone
  household.details = details
}

// A holder's new name can show that they and a substitute on the same roll are one person.
fn Book.check_rolls_allow(self, id: HouseholdId, key: Str) {
  claim succeeds
    == every _, workday in @workdays { people.allows_name(workday, id, key, @households) }

  for date, workday in @workdays {
    invariant every held, done in @workdays {
      _rest.has(held) or people.allows_name(done, id, key, @households)
    }

    if workday.credited_for(:holder(id)) is some(credited)
        and @namesake_at(date, credited, key) is some(other) {
      fail Refusal.name_is_counted(date, other)
    }
  }
}

pub fn Book.has_history(self, id: HouseholdId) -> Bool {
  @workdays.any((_, workday) => {
    workday.lists(id) or workday.marks.any((_, mark) => mark == :sent(:holder(id)))
  })
}

// This is for a household that was entered by mistake. One that leaves gets a leaving date instead.
pub fn Book.unregister(edit self, id: HouseholdId) {
  if @has_history(id) { fail Refusal.household_has_history }
  @households.swap_remove(id)
}

// Adds a period, removes one, or puts one in the place of another.
pub fn Book.replace_period(edit self, id: HouseholdId, before: Period?, after: Period?) {
  edit household = @households.get(id) else fail Refusal.gone
  household.periods.retain(period => period != before and period != after)
  if after is some(period) { household.periods.push(period) }
  household.periods.sort_by(period => period.from)
}

// A figure has one dispute at a time, so a second takes the place of the first.
pub fn Book.raise_dispute(edit self, id: HouseholdId, dispute: Dispute) {
  @settle_dispute(id, dispute)
  @households[id].disputes.push(dispute)
}

pub fn Book.settle_dispute(edit self, id: HouseholdId, dispute: Dispute) {
  edit household = @households.get(id) else fail Refusal.gone
  household.disputes.retain(other => (other.year, other.figure) != (dispute.year, dispute.figure))
}

// The workdays

pub fn Book.check_date_is_free(self, date: Date) {
  if date.year < @charter.first_year { fail Refusal.before_the_book }
  if @workdays.has(date) { fail Refusal.date_is_taken }
}

pub fn Book.schedule(edit self, date: Date, job: Job, called: [HouseholdId]) {
  @check_date_is_free(date)
  if not called.all(id => @households.has(id)) { fail Refusal.gone }
  @workdays[date] = Workday(job, called)
}

pub fn Book.reschedule(edit self, from: Date, to: Date, job: Job, today: Date) {
  var workday = copy (@workdays.get(from) else fail Refusal.gone)
  if to != from { @check_date_is_free(to) }
  if to > today and not workday.marks.is_empty() { fail Refusal.not_held_yet }
  workday.job = job
  @workdays.swap_remove(from)
  @workdays[to] = workday
}

pub fn Book.cancel(edit self, date: Date) { @workdays.swap_remove(date) }

pub fn Book.set_called(edit self, date: Date, id: HouseholdId, is_called: Bool) {
  if not @households.has(id) { fail Refusal.gone }
  edit workday = @workdays.get(date) else fail Refusal.gone
  workday.set_called(id, is_called)
}

pub fn Book.mark(edit self, date: Date, id: HouseholdId, mark: Mark, today: Date) {
  claim if succeeds { @workdays[date].marks.get(id) == mark }

  // Marking one household leaves every other line of every roll as it was.
  claim every held, workday in old @workdays {
    every other: HouseholdId {
      (held == date and other == id) or @workdays[held].marks.get(other) == workday.marks.get(other)
    }
  }

  if date > today { fail Refusal.not_held_yet }
  if not @households.has(id) or not @workdays.has(date) { fail Refusal.gone }
  if mark is :sent(:holder(substitute)) and not @households.has(substitute) { fail Refusal.gone }
  if mark.is_work() {
    key = @key_of(id, mark) else fail Refusal.name_is_blank
    if @namesake_at(date, id, key) is some(household) { fail AlreadyCounted { household } }
  }

  spec before = @workdays[date]
  prove not mark.is_work() or every other, its in before.marks {
    other == id or people.counted(other, its, @households) != people.counted(id, mark, @households)
  }

  @workdays[date].mark(id, mark)
  proof people.a_new_person_counts_once(before, @workdays[date], id, mark, @households)
}

// A holder who has stood in for someone else is left unmarked.
pub fn Book.mark_rest_as_came(edit self, date: Date, today: Date) {
  awaited = (@workdays.get(date) else fail Refusal.gone).awaited()
  for id in awaited {
    @mark(date, id, :came, today) catch AlreadyCounted(_) { continue }
  }
}

pub fn Book.unmark(edit self, date: Date, id: HouseholdId) {
  edit workday = @workdays.get(date) else fail Refusal.gone
  workday.unmark(id)
}

// The workers

pub fn Book.name_of(self, worker: Worker) -> Text {
  match worker {
    :holder(id) => @holder_of(id)
    :named(name) => name
  }
}

pub fn Book.worker_named(self, name: Str) -> Worker {
  if names.key(name) is some(key) and @household_keyed(key) is some(id) {
    :holder(id)
  } else {
    :named(names.tidy(name))
  }
}

// The names of the holders, and of everyone who has been a substitute.
pub fn Book.known_workers(self) -> List<Text> {
  var known = Set.of(@households.map((_, household) => copy household.details.holder))
  for _, workday in @workdays {
    for _, mark in workday.marks {
      if mark is :sent(:named(name)) { known.add(name) }
    }
  }

  known.keys()
}

fn Book.key_of(self, id: HouseholdId, mark: Mark) -> Text? {
  claim result == people.counted(id, mark, @households)

  match try mark.worker(id) {
    :holder(holder) => names.key((try @households.get(holder)).details.holder)
    :named(name) => names.key(name)
  }
}

// A roll can't tell that "Jose Luna" is "José Luna", or that a substitute has since become a
// holder. This finds the other household for which someone with that key is counted.
fn Book.namesake_at(self, date: Date, id: HouseholdId, key: Str) -> HouseholdId? {
  proved require @workdays.has(date)
  claim (result is none) == every other, mark in @workdays[date].marks {
    other == id or people.counted(other, mark, @households) != key
  }

  marks = @workdays[date].marks
  for other, mark in marks {
    invariant every line, done in marks {
      _rest.has(line) or line == id or people.counted(line, done, @households) != key
    }

    if other != id and @key_of(other, mark) == key { return other }
  }

  none
}
