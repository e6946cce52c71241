// The whole book: the assembly's rules, the register of households and every workday. Other files
// can change it only through these methods, each of which has to keep the claims below.
import json { Json }
import time { Date, Year }
import ./charter { Amendment, Charter, CharterRefusal, Rules }
import ./household {
  Details, Dispute, Household, HouseholdId, Period, Reason, a_new_dispute_is_distinct, are_apart,
  is_left_out,
}
import ./ledger { Entry, Statement }
import ./names
import ./people
import ./reckoning { behind, is_liable }
import ./settlement { Means, Settlement }
import ./workday { AlreadyCounted, Job, Mark, Workday, Workdays, Worker }

pub type Book {
  pub village: Text,
  pub readonly charter: Charter,
  pub readonly households: Map<HouseholdId, Household>,
  pub readonly workdays: Workdays,
  next_id: HouseholdId,
}
  claim every id, household in @households { id < @next_id and household.has_distinct_disputes() }
  // No day's work is lost, by going to a household or a year that the book doesn't have.
  claim every date, workday in @workdays {
    date.year >= @charter.first_year and people.knows_everyone(workday, @households)
  }
  // Nor is a settlement.
  claim every _, household in @households { household.settles_from(@charter.first_year) }
  claim people.has_distinct_holders(@households)
  claim people.knows_usual_substitutes(@households)
  claim people.links_usual_substitutes(@households)
  // Nobody's day is credited to two households, whatever is later done to the register.
  claim every _, workday in @workdays { people.counts_each_person_once(workday, @households) }
  claim every method except [amend, withdraw, adopt] { identical(@charter, old @charter) }
  claim every method except [
    amend,
    withdraw,
    adopt,
    register,
    revise,
    unregister,
    replace_period,
    raise_dispute,
    settle_dispute,
    record_settlement,
    remove_settlement,
  ] { identical(@households, old @households) }
  // No change of rules, and no correction, alters a settlement or its pesos.
  claim every method except [record_settlement, remove_settlement] {
    every id: HouseholdId {
      settlements_of(id, @households) == settlements_of(id, old @households)
    }
  }
  claim every method except [
    schedule,
    reschedule,
    cancel,
    set_called,
    mark,
    mark_rest_as_came,
    mark_unless_counted,
    unmark,
  ] { identical(@workdays, old @workdays) }
  // A change that's refused changes nothing.
  claim every method {
    succeeds
      or identical((@charter, @households, @workdays), old (@charter, @households, @workdays))
  }

// A book as it's written down, before it's known to keep the rules.
pub data Draft is Json {
  village: Text,
  charter: Charter,
  households: Map<HouseholdId, Household>,
  workdays: Workdays,
  next_id: HouseholdId,
}

pub Book is StandIn {
  fn stand_in(self) -> Draft { @draft() }

  fn from_stand_in(take draft: Draft) -> Book? { Book.of(draft) }
}

pub Book is Json

pub type Refusal =
  | name_is_blank
  | name_is_taken
  // Someone of the holder's new name is already counted for this household, on this date.
  | name_is_counted(Date, HouseholdId)
  | sends_own_holder
  | household_has_history
  | date_is_taken
  | before_the_book
  | not_held_yet
  | no_days
  | reason_is_blank
  | no_price(Year)
  | after_today
  | before_joining(Date)
  // The settlement would put the household ahead. It could have been for this many days.
  | in_advance(most: Int)
  // Another tab has removed the household, the workday or the settlement.
  | gone
  // Another tab has changed what's being corrected, since the correction was begun.
  | changed

// Something that the book says has happened, on a date that the clock hasn't reached.
pub type Postdated = roll(Date) | settlement(Date, HouseholdId)

pub fn Book.new(village: Str, charter: Charter) -> Book {
  Book { village, charter, households: Map(), workdays: Map(), next_id: 1 }
}

pub fn Book.draft(self) -> Draft {
  claim result.keeps_the_rules()

  Draft {
    village: @village,
    charter: @charter,
    households: @households,
    workdays: @workdays,
    next_id: @next_id,
  }
}

// Every saved book and every copy is read by this. It refuses only what no Book could have written.
// An earlier version may have saved a usual substitute by name, though they'd become a holder.
pub fn Book.of(take draft: Draft) -> Book? {
  claim (result is not none) == draft.keeps_the_rules()
  claim if result is some(book) {
    identical(book.draft(), Draft { ..draft, households: book.households })
      and book.households.keys() == draft.households.keys()
      and every id, saved in draft.households {
        people.only_links(book.households[id], saved, book.households)
      }
  }

  Draft { village, charter, households, workdays, next_id } = take draft
  keys = try people.holder_keys(households)
  if households.any((id, household) => id >= next_id or not household.has_distinct_disputes()) {
    return none
  }

  if households.any((_, household) => not household.settles_from(charter.first_year)) {
    return none
  }

  if households.any((id, household) => {
    usual_substitute_refusal(id, household.details, households) is not none
  }) {
    return none
  }

  for date, workday in workdays {
    if date.year < charter.first_year or not people.is_sound(workday, households, keys) {
      return none
    }
  }

  var linked = households
  people.link_usual_substitutes(edit linked)
  Book { village, charter, households: linked, workdays, next_id }
}

spec fn Draft.keeps_the_rules(self) -> Bool {
  people.has_distinct_holders(@households)
    and people.knows_usual_substitutes(@households)
    and (every id, household in @households { id < @next_id and household.has_distinct_disputes() })
    and (every _, household in @households { household.settles_from(@charter.first_year) })
    and every date, workday in @workdays {
      date.year >= @charter.first_year
        and people.knows_everyone(workday, @households)
        and people.counts_each_person_once(workday, @households)
    }
}

pub fn Book.statements(self, id: HouseholdId, through: Date) -> List<Statement> {
  claim result.size == max(0, through.year + 1 - @charter.first_year)
  claim every at, statement in result {
    statement.year == @charter.first_year + at
      and ledger.is_right(statement, id, @households[id], @charter, @workdays, through)
  }

  ledger.statements(id, @households[id], @charter, @workdays, through)
}

pub fn Book.behind_on(self, id: HouseholdId, date: Date) -> Int {
  claim result == behind(id, @households[id], @charter, @workdays, date)

  ledger.behind_on(id, @households[id], @charter, @workdays, date)
}

// What a household's mark on one roll comes to.
pub fn Book.entry_on(self, date: Date, id: HouseholdId) -> Entry? {
  claim (result is not none) == (@workdays.has(date) and @workdays[date].marks.has(id))
  claim if result is some(entry) {
    entry.date == date
      and ledger.is_for_mark(
        entry,
        @workdays[date].marks[id],
        id,
        @households[id],
        @charter.governing(date.year),
      )
  }

  mark = try (try @workdays.get(date)).marks.get(id)
  ledger.roll_entry(id, @households[id], @charter.rules_for(date.year), date, mark)
}

// The rules

// Whether every household stands just as it did in `before`, on each date of an earlier year.
spec fn Book.agrees_with(self, before: Book, until: Year) -> Bool {
  every id, household in before.households {
    every date: Date {
      date.year >= until
        or behind(id, @households[id], @charter, @workdays, date)
          == behind(id, household, before.charter, before.workdays, date)
    }
  }
}

spec fn Book.has_marks_after(self, year: Year) -> Bool {
  any date, workday in @workdays { date.year > year and not workday.marks.is_empty() }
}

spec fn Book.has_settlements_after(self, date: Date) -> Bool {
  any _, household in @households {
    any settlement in household.settlements { settlement.date > date }
  }
}

spec fn Book.is_ahead_of(self, today: Date) -> Bool {
  @has_settlements_after(today)
    or any date, workday in @workdays { date > today and not workday.marks.is_empty() }
}

// Whatever the clock says, a year is finished once a later year has a marked roll or a settlement.
spec fn Book.keeps_rules_of_finished_years(self, before: Book) -> Bool {
  every year: Year {
    if before.has_marks_after(year)
        or before.has_settlements_after(Date { year, month: 12, day: 31 }) {
      @charter.governing(year) == before.charter.governing(year)
    }
  }
}

// Whether no member has become liable for a day, up to today, on which they weren't in `before`.
spec fn Book.keeps_exemptions_of(self, before: Book, today: Date) -> Bool {
  every id, household in before.households {
    every date: Date {
      if date <= today and is_liable(@households[id], date, @charter.governing(date.year)) {
        is_liable(household, date, before.charter.governing(date.year))
      }
    }
  }
}

// Whether the register is as it was in `before`, but for the exemptions that are kept under
// `rules`.
spec fn Book.only_keeps_days_of(self, before: Book, rules: Rules, today: Date) -> Bool {
  was = before.charter.governing(today.year)
  @households.keys() == before.households.keys() and every id, household in before.households {
    @households[id].only_keeps_days_of(household, was, rules, today)
  }
}

// Those who would be given an exemption if these rules were to govern `year`.
pub fn Book.elders_left_out_by(self, year: Year, rules: Rules, today: Date) -> List<HouseholdId> {
  claim every id: HouseholdId {
    result.has(id)
      == (year == today.year and @households.has(id) and any date: Date {
        is_left_out(@households[id], date, @charter.governing(year), rules, today)
      })
  }

  if year != today.year { return [] }
  was = @charter.rules_for(year)
  @households.keys().filter(id => @households[id].exemption_to_keep(was, rules, today) is not none)
}

// `seen` has the rules that governed the year when the change was begun.
pub fn Book.amend(edit self, year: Year, seen: Rules, amendment: Amendment, today: Date) {
  claim @agrees_with(old self, max(year, today.year))
  claim @keeps_rules_of_finished_years(old self)
  claim @keeps_exemptions_of(old self, today)
  claim @only_keeps_days_of(old self, @charter.governing(today.year), today)
  claim @charter.keeps_amendments_of(old @charter, year)
  claim if succeeds { @charter.governing(year) == amendment.rules }
  claim succeeds
    == (year >= max(today.year, @charter.first_year)
      and amendment.agreed_on <= today
      and (old @charter).governing(year) == seen
      and not (old self).is_ahead_of(today))

  @check_the_clock(today)
  var amended = copy @charter
  amended.amend(year, amendment, today)
  if @charter.rules_for(year) != seen { fail CharterRefusal.changed }
  @adopt(amended, today)
  proof earlier_years_agree(self, old self, max(year, today.year), today)
}

pub fn Book.withdraw(edit self, year: Year, seen: Rules, today: Date) {
  claim @agrees_with(old self, max(year, today.year))
  claim @keeps_rules_of_finished_years(old self)
  claim @keeps_exemptions_of(old self, today)
  claim @only_keeps_days_of(old self, @charter.governing(today.year), today)
  claim @charter.keeps_amendments_of(old @charter, year)
  claim if succeeds { not @charter.amendments.has(year) }
  claim succeeds
    == (year >= today.year
      and (old @charter).governing(year) == seen
      and not (old self).is_ahead_of(today))

  @check_the_clock(today)
  var amended = copy @charter
  amended.withdraw(year, today)
  if @charter.rules_for(year) != seen { fail CharterRefusal.changed }
  @adopt(amended, today)
  proof earlier_years_agree(self, old self, max(year, today.year), today)
}

// A slow clock can make a year that's over look like the one under way, or hide days on which an
// elder has been excused.
fn Book.check_the_clock(self, today: Date) {
  claim fails == @is_ahead_of(today)

  sign = @dated_after(today) else return
  match sign {
    :roll(date) => fail CharterRefusal.later_roll(date)
    :settlement(date, id) => fail CharterRefusal.later_settlement(date, @holder_of(id))
  }
}

// The sign that the clock may be wrong, if the book has one.
pub fn Book.dated_after(self, today: Date) -> Postdated? {
  claim (result is not none) == @is_ahead_of(today)
  claim if result is some(:roll(date)) {
    date > today and @workdays.has(date) and not @workdays[date].marks.is_empty()
  }

  claim if result is some(:settlement(date, id)) {
    date > today and any settlement in settlements_of(id, @households) { settlement.date == date }
  }

  if @latest_marked_roll() is some(date) and date > today { return :roll(date) }
  var latest = today, settler: HouseholdId? = none
  for id, household in @households {
    invariant if settler is some(found) {
      latest > today and @households.has(found) and @households[found].last_settled_on() == latest
    } else {
      latest == today
    }

    invariant every done, its in @households {
      _rest.has(done) or every settlement in its.settlements { settlement.date <= latest }
    }

    if household.last_settled_on() is some(date) and date > latest {
      (latest, settler) = (date, id)
    }
  }

  :settlement(latest, try settler)
}

// Rules for the year under way reach back to January. If they raised the age of exemption, an elder
// could be charged for months in which they'd been told to stay home.
fn Book.adopt(edit self, amended: Charter, today: Date) {
  proved require amended.first_year == @charter.first_year
  claim identical(@charter, amended)
  claim @only_keeps_days_of(old self, amended.governing(today.year), today)

  (was, now) = (@charter.rules_for(today.year), amended.rules_for(today.year))
  ids = @households.keys()
  for at, id in ids {
    invariant identical(self, Book { ..old self, households: @households })
    invariant @households.keys() == ids
    invariant every other, before in old @households {
      if ids[..at].has(other) {
        @households[other].only_keeps_days_of(before, was, now, today)
      } else {
        @households[other] == before
      }
    }

    @households[id].keep_excused_days(was, now, today)
  }

  @charter = amended
}

proof fn earlier_years_agree(after: Book, before: Book, until: Year, today: Date) {
  require after.only_keeps_days_of(before, after.charter.governing(today.year), today)
  require identical(after.workdays, before.workdays)
  require after.charter.first_year == before.charter.first_year
  require every year: Year {
    year >= until or after.charter.governing(year) == before.charter.governing(year)
  }

  claim after.agrees_with(before, until)

  prove every id, household in before.households {
    every period in after.households[id].periods {
      household.periods.has(period) or period.from.year >= until
    }
  }

  prove every id, household in before.households {
    every date: Date {
      if date.year < until {
        behind(id, after.households[id], after.charter, after.workdays, date)
          == behind(id, household, before.charter, before.workdays, date)
      }
    }
  } by {
    reckoning.later_exemptions_change_nothing(
      id,
      household,
      after.households[id],
      before.charter,
      after.charter,
      before.workdays,
      date,
      date.year + 1,
    )
  }
}

// The register

// Whether every household but this one is just as it was in `before`, with none added or removed.
spec fn Book.keeps_households_of(self, before: Book, but: HouseholdId) -> Bool {
  every other: HouseholdId {
    other == but or identical(@households.get(other), before.households.get(other))
  }
}

// The same, except that a usual substitute who now has a holder's name has become that holder.
spec fn Book.only_links_households_of(self, before: Book, but: HouseholdId) -> Bool {
  (every other: HouseholdId {
    other == but or @households.has(other) == before.households.has(other)
  })
    and every other, was in before.households {
      other == but or people.only_links(@households[other], was, @households)
    }
}

// Whether a name isn't blank, and is no other holder's.
spec fn Book.is_name_free(self, name: Str, but: HouseholdId?) -> Bool {
  names.key(name) is some(key) and every other, _ in @households {
    other == but or people.holder_key(other, @households) != key
  }
}

pub fn Book.holder_of(self, id: HouseholdId) -> Text { @households.get(id)?.details.holder else "" }

// The members who are exempt on a date, and why.
pub fn Book.exempt_on(self, date: Date) -> Map<HouseholdId, Reason> {
  rules = @charter.rules_for(date.year)
  Map.of_pairs(@households.filter_map((id, household) => {
    if household.is_member_on(date) {
      some((id, try household.exemption_on(date, rules)))
    } else {
      none
    }
  }))
}

fn Book.household_keyed(self, key: Str) -> HouseholdId? {
  claim every id: HouseholdId {
    (result == id) == (people.holder_key(id, @households) == key)
  }

  for id, household in @households {
    if names.key(household.details.holder) == key { return id }
  }

  none
}

fn usual_substitute_refusal(
  id: HouseholdId,
  details: Details,
  register: people.Register,
) -> Refusal? {
  claim (result is none) == people.allows_usual_substitute(id, details, register)

  match try details.usual_substitute {
    :holder(other) if not register.has(other) => :gone
    :holder(other) if other == id => :sends_own_holder
    :named(name) if names.key(name) is none => :name_is_blank
    :named(name) if names.key(name) == names.key(details.holder) => :sends_own_holder
    else => none
  }
}

pub fn Book.register(edit self, details: Details) -> HouseholdId {
  claim succeeds
    == ((old self).is_name_free(details.holder, none)
      and people.allows_usual_substitute(old @next_id, details, old @households))
  claim if succeeds {
    not (old @households).has(result) and @households.has(result)
  }

  claim if succeeds {
    people.only_links(@households[result], Household { details }, @households)
      and @only_links_households_of(old self, result)
  }

  key = names.key(details.holder) else fail Refusal.name_is_blank
  if @household_keyed(key) is not none { fail Refusal.name_is_taken }
  id = @next_id
  if usual_substitute_refusal(id, details, @households) is some(refusal) { fail refusal }
  @next_id += 1
  @households[id] = Household { details }
  prove every _, workday in @workdays { people.knows_everyone(workday, @households) }
  prove every _, workday in @workdays { people.counts_each_person_once(workday, @households) }
  people.link_usual_substitutes(edit @households)
  id
}

// `seen` is what the register said when the correction was begun.
pub fn Book.revise(edit self, id: HouseholdId, seen: Details, details: Details) {
  claim succeeds
    == (old @households.has(id)
      and old @households[id].details == seen
      and (old self).is_name_free(details.holder, id)
      and people.allows_usual_substitute(id, details, old @households)
      and names.key(details.holder) is some(key)
      and every _, workday in @workdays { people.allows_name(workday, id, key, old @households) })
  claim if succeeds {
    people.only_links(@households[id], Household { ..old @households[id], details }, @households)
  }

  claim @only_links_households_of(old self, id)

  // Naming, changing or clearing a usual substitute changes no standing.
  claim if seen.matches_but_for_substitute(details) {
    every other, _ in old @households {
      every when: Date { @standing(other, when) == (old self).standing(other, when) }
    }
  }

  if (@households.get(id) else fail Refusal.gone).details != seen { fail Refusal.changed }
  key = names.key(details.holder) else fail Refusal.name_is_blank
  if (@household_keyed(key) else id) != id { fail Refusal.name_is_taken }
  if usual_substitute_refusal(id, details, @households) is some(refusal) { fail refusal }
  @check_rolls_allow(id, key)
  @households[id].details = details
  prove every _, workday in @workdays { people.knows_everyone(workday, @households) }
  prove every _, workday in @workdays { people.counts_each_person_once(workday, @households) }
  people.link_usual_substitutes(edit @households)
  prove @only_links_households_of(old self, id)
  prove every other, was in old @households { @households[other].settlements == was.settlements }

  prove every other, was in old @households {
    every when: Date {
      if seen.matches_but_for_substitute(details) {
        @standing(other, when) == (old self).standing(other, when)
      }
    }
  } by {
    reckoning.later_exemptions_change_nothing(
      other,
      was,
      @households[other],
      @charter,
      @charter,
      @workdays,
      when,
      when.year + 1,
    )
  }
}

// A holder's new name can show that they and a substitute on the same roll are one person.
fn Book.check_rolls_allow(self, id: HouseholdId, key: Str) {
  claim succeeds
    == every _, workday in @workdays { people.allows_name(workday, id, key, @households) }

  for date, workday in @workdays {
    invariant every held, done in @workdays {
      _rest.has(held) or people.allows_name(done, id, key, @households)
    }

    if workday.credited_for(:holder(id)) is some(credited)
        and @namesake_at(date, credited, key) is some(other) {
      fail Refusal.name_is_counted(date, other)
    }
  }
}

pub fn Book.has_history(self, id: HouseholdId) -> Bool {
  has_settled = @households.get(id) is some(household) and not household.settlements.is_empty()
  has_settled or @workdays.any((_, workday) => {
    workday.lists(id) or workday.marks.any((_, mark) => mark == :sent(:holder(id)))
  })
}

// This is for a household that was entered by mistake. One that leaves gets a leaving date instead.
pub fn Book.unregister(edit self, id: HouseholdId) {
  claim fails
    == (not settlements_of(id, old @households).is_empty() or any _, workday in @workdays {
      workday.called.has(id)
        or any line, mark in workday.marks { line == id or mark == :sent(:holder(id)) }
    })

  claim if succeeds { not @households.has(id) }
  claim every other: HouseholdId {
    other == id or @households.has(other) == old @households.has(other)
  }

  claim every other, was in old @households {
    if succeeds and other != id and old @households.get(id) is some(removed) {
      @households[other].only_unlinks(was, id, removed.details.holder)
    } else {
      other == id or identical(@households[other], was)
    }
  }

  if @has_history(id) { fail Refusal.household_has_history }
  removed = @households.swap_remove(id) else return
  spec remaining = @households
  ids = @households.keys()
  for at, other in ids {
    invariant identical(self, Book { ..old self, households: @households })
    invariant @households.keys() == ids
    invariant every kept, was in remaining {
      if ids[..at].has(kept) {
        @households[kept].only_unlinks(was, id, removed.details.holder)
      } else {
        identical(@households[kept], was)
      }
    }

    if @households[other].details.usual_substitute == some(Worker.holder(id)) {
      @households[other].details.usual_substitute = :named(removed.details.holder)
    }
  }

  prove every other: HouseholdId {
    other == id
      or people.holder_key(other, @households) == people.holder_key(other, old @households)
  }

  prove not people.is_holders_name(removed.details.holder, @households)
  prove every name: Text {
    if people.is_holders_name(name, @households) { people.is_holders_name(name, old @households) }
  }
}

// Adds a period, removes one, or puts one in the place of another.
pub fn Book.replace_period(edit self, id: HouseholdId, before: Period?, after: Period?) {
  spec was = old @households[id]
  claim succeeds == (old @households.has(id) and if before is some(seen) { was.periods.has(seen) })
  claim if succeeds {
    @households[id] == Household { ..was, periods: @households[id].periods }
  }

  claim if succeeds {
    every period: Period {
      @households[id].periods.has(period)
        == (period == after or (period != before and was.periods.has(period)))
    }
  }

  claim @keeps_households_of(old self, id)

  edit household = @households.get(id) else fail Refusal.gone
  if before is some(seen) and not household.periods.has(seen) { fail Refusal.changed }
  household.replace_period(before, after)
}

// A figure has one dispute at a time, so a second takes the place of the first.
pub fn Book.raise_dispute(edit self, id: HouseholdId, dispute: Dispute) {
  spec was = old @households[id]
  claim succeeds == old @households.has(id)
  claim if succeeds {
    @households[id] == Household { ..was, disputes: @households[id].disputes }
  }

  claim if succeeds {
    every other: Dispute {
      @households[id].disputes.has(other)
        == (other == dispute or (was.disputes.has(other) and are_apart(other, dispute)))
    }
  }

  claim @keeps_households_of(old self, id)

  @settle_dispute(id, dispute)
  spec before = @households
  prove every other in before[id].disputes { are_apart(other, dispute) }
  @households[id].disputes.push(dispute)
  proof a_new_dispute_is_distinct(before[id], @households[id], dispute)
  prove every other: HouseholdId {
    people.holder_key(other, @households) == people.holder_key(other, before)
  }

  prove every name: Text {
    people.is_holders_name(name, @households) == people.is_holders_name(name, before)
  }
}

pub fn Book.settle_dispute(edit self, id: HouseholdId, dispute: Dispute) {
  spec was = old @households[id]
  claim succeeds == old @households.has(id)
  claim if succeeds {
    @households[id] == Household { ..was, disputes: @households[id].disputes }
  }

  claim if succeeds {
    every other: Dispute {
      @households[id].disputes.has(other) == (was.disputes.has(other) and are_apart(other, dispute))
    }
  }

  claim @keeps_households_of(old self, id)

  edit household = @households.get(id) else fail Refusal.gone
  household.disputes.retain(other => (other.year, other.figure) != (dispute.year, dispute.figure))
}

// The settlements

spec fn settlements_of(id: HouseholdId, register: people.Register) -> [Settlement] {
  if register.get(id) is some(household) { household.settlements } else { [] }
}

spec fn Book.standing(self, id: HouseholdId, date: Date) -> Int {
  behind(id, @households[id], @charter, @workdays, date)
}

// Whether the household owes this many days at the end of the date, and of the date of each of its
// later settlements.
spec fn Book.owes_from(self, id: HouseholdId, date: Date, days: Int) -> Bool {
  @standing(id, date) >= days and every later in @households[id].settlements {
    later.date <= date or @standing(id, later.date) >= days
  }
}

// The most days that a household could settle on a date.
fn Book.days_to_settle(self, id: HouseholdId, date: Date) -> Int {
  proved require @households.has(id)
  claim result >= 0
  claim every days: Int {
    if days >= 1 { (days <= result) == @owes_from(id, date, days) }
  }

  var most = @behind_on(id, date)
  for later in @households[id].settlements {
    if later.date > date { most = min(most, @behind_on(id, later.date)) }
  }

  max(0, most)
}

// A payment's price is the one that the secretary was shown.
pub fn Book.record_settlement(
  edit self,
  id: HouseholdId,
  date: Date,
  days: Int,
  means: Means,
  today: Date,
) {
  spec was = old @households[id]
  claim succeeds
    == (old @households.has(id)
      and days >= 1
      and was.details.joined <= date <= today
      and date.year >= @charter.first_year
      and (old self).owes_from(id, date, days)
      and match means {
        :payment(price, _) => @charter.governing(date.year).price == price
        :forgiveness(reason) => not reason.is_blank()
      })

  claim if succeeds {
    @households[id] == Household { ..was, settlements: @households[id].settlements }
  }

  claim if succeeds {
    @households[id].settlements.last() is some(made)
      and (made.date, Int(made.days), made.means) == (date, days, means)
      and @households[id].settlements == was.settlements + [made]
  }

  claim @keeps_households_of(old self, id)

  // The days come off from their date, and no other standing changes.
  claim every other, _ in old @households {
    every when: Date {
      @standing(other, when)
        == (old self).standing(other, when)
          - if succeeds and other == id and when >= date { days } else { 0 }
    }
  }

  // Nobody is left ahead, on this date or on that of a later settlement.
  claim if succeeds { @owes_from(id, date, 0) }

  joined = (@households.get(id) else fail Refusal.gone).details.joined
  if days < 1 { fail Refusal.no_days }
  if date > today { fail Refusal.after_today }
  if date.year < @charter.first_year { fail Refusal.before_the_book }
  if date < joined { fail Refusal.before_joining(joined) }
  if means.lacks_reason() { fail Refusal.reason_is_blank }
  if means is :payment(shown, _) {
    price = @charter.rules_for(date.year).price else fail Refusal.no_price(date.year)
    if price != shown { fail Refusal.changed }
  }

  most = @days_to_settle(id, date)
  if days > most { fail Refusal.in_advance(most) }
  settlement = Settlement { date, days, means }
  spec made = settlement
  @households[id].settlements.push(settlement)
  prove every when: Date {
    @standing(id, when) == (old self).standing(id, when) - if when >= date { days } else { 0 }
  } by {
    reckoning.a_settlement_counts_from_its_date(
      id,
      was,
      @households[id],
      made,
      @charter,
      @workdays,
      when,
      when.year + 1,
    )
  }
}

// Of two settlements that are alike, this removes just one.
pub fn Book.remove_settlement(edit self, id: HouseholdId, settlement: Settlement) {
  spec was = old @households[id]
  claim succeeds == settlements_of(id, old @households).has(settlement)
  claim if succeeds {
    @households[id] == Household { ..was, settlements: @households[id].settlements }
  }

  claim if succeeds {
    is_permutation(@households[id].settlements + [settlement], was.settlements)
  }

  claim @keeps_households_of(old self, id)

  edit household = @households.get(id) else fail Refusal.gone
  at = household.settlements.find(settlement) else fail Refusal.gone
  household.settlements.remove(at)
}

// The workdays

// Whether every workday but this one is just as it was in `before`, with none added or removed.
spec fn Book.keeps_workdays_of(self, before: Book, but: Date) -> Bool {
  every other: Date {
    other == but or identical(@workdays.get(other), before.workdays.get(other))
  }
}

spec fn Book.is_date_free(self, date: Date) -> Bool {
  date.year >= @charter.first_year and not @workdays.has(date)
}

fn Book.latest_marked_roll(self) -> Date? {
  claim if result is some(latest) {
    @workdays.has(latest) and not @workdays[latest].marks.is_empty()
  }

  claim every date, workday in @workdays {
    workday.marks.is_empty() or (result is some(latest) and date <= latest)
  }

  @workdays.keys().filter(date => not @workdays[date].marks.is_empty()).max()
}

// A workday whose roll is marked has been held, whatever the clock says.
pub fn Book.is_upcoming(self, date: Date, today: Date) -> Bool {
  date > today and @workdays.get(date) is some(workday) and workday.marks.is_empty()
}

pub fn Book.check_date_is_free(self, date: Date) {
  if date.year < @charter.first_year { fail Refusal.before_the_book }
  if @workdays.has(date) { fail Refusal.date_is_taken }
}

pub fn Book.schedule(edit self, date: Date, job: Job, called: [HouseholdId]) {
  claim succeeds == ((old self).is_date_free(date) and every id in called { @households.has(id) })
  claim if succeeds {
    @workdays[date].job == job
      and @workdays[date].marks.is_empty()
      and every id: HouseholdId { @workdays[date].called.has(id) == called.has(id) }
  }

  claim @keeps_workdays_of(old self, date)

  @check_date_is_free(date)
  if not called.all(id => @households.has(id)) { fail Refusal.gone }
  @workdays[date] = Workday(job, called)
}

// `seen` is the workday's job when the correction was begun.
pub fn Book.reschedule(edit self, from: Date, seen: Job, to: Date, job: Job, today: Date) {
  claim succeeds
    == (old @workdays.get(from) is some(was)
      and was.job == seen
      and (to == from or (old self).is_date_free(to))
      and (to <= today or was.marks.is_empty()))

  // The call and the roll move with the workday, and nothing is left behind.
  claim if succeeds {
    @workdays[to].job == job
      and identical(@workdays[to].called, old @workdays[from].called)
      and identical(@workdays[to].marks, old @workdays[from].marks)
      and (to == from or not @workdays.has(from))
  }

  claim every other: Date {
    other == from or other == to or identical(@workdays.get(other), (old @workdays).get(other))
  }

  var workday = copy (@workdays.get(from) else fail Refusal.gone)
  if workday.job != seen { fail Refusal.changed }
  if to != from { @check_date_is_free(to) }
  if to > today and not workday.marks.is_empty() { fail Refusal.not_held_yet }
  workday.job = job
  @workdays.swap_remove(from)
  @workdays[to] = workday
}

pub fn Book.cancel(edit self, date: Date) {
  claim not @workdays.has(date) and @keeps_workdays_of(old self, date)

  @workdays.swap_remove(date)
}

pub fn Book.set_called(edit self, date: Date, id: HouseholdId, is_called: Bool) {
  spec was = old @workdays[date]
  claim succeeds == (@households.has(id) and old @workdays.has(date))
  claim if succeeds {
    @workdays[date].job == was.job
      and identical(@workdays[date].marks, was.marks)
      and every other: HouseholdId {
        @workdays[date].called.has(other)
          == if other == id { is_called } else { was.called.has(other) }
      }
  }

  claim @keeps_workdays_of(old self, date)

  if not @households.has(id) { fail Refusal.gone }
  edit workday = @workdays.get(date) else fail Refusal.gone
  workday.set_called(id, is_called)
}

pub fn Book.mark(edit self, date: Date, id: HouseholdId, mark: Mark, today: Date) {
  claim succeeds
    == (date <= today
      and @households.has(id)
      and old @workdays.get(date) is some(was)
      and people.allows_mark(was, id, mark, @households))
  claim if succeeds { @workdays[date].marks.get(id) == mark }
  claim if succeeds { @workdays[date].has_call_of(old @workdays[date]) }
  claim @keeps_workdays_of(old self, date)

  // Marking one household leaves every other line of every roll as it was.
  claim every held, workday in old @workdays {
    every other: HouseholdId {
      (held == date and other == id) or @workdays[held].marks.get(other) == workday.marks.get(other)
    }
  }

  if date > today { fail Refusal.not_held_yet }
  if not @households.has(id) or not @workdays.has(date) { fail Refusal.gone }
  if mark is :sent(:holder(substitute)) and not @households.has(substitute) { fail Refusal.gone }
  if mark.is_work() {
    key = @key_of(id, mark) else fail Refusal.name_is_blank
    if @namesake_at(date, id, key) is some(household) { fail AlreadyCounted { household } }
  }

  spec before = @workdays[date]
  prove people.allows_mark(before, id, mark, @households)

  @workdays[date].mark(id, mark)
  proof people.a_new_person_counts_once(before, @workdays[date], id, mark, @households)
}

// Each household that's awaited sent its usual substitute, or came if it has none. It's left
// unmarked if that person is counted for another.
pub fn Book.mark_rest_as_came(edit self, date: Date, today: Date) {
  spec was = old @workdays[date]
  claim if old @workdays.has(date) and date <= today { succeeds }
  claim @keeps_workdays_of(old self, date)
  claim if succeeds {
    people.adds_only_usual_marks(@workdays[date], was, @households)
  }

  claim if succeeds {
    every id in was.called { people.is_accounted_for(@workdays[date], id, @households) }
  }

  // No mark that's already there is changed, and nobody is marked who wasn't called.
  claim every held, workday in old @workdays {
    every id: HouseholdId {
      if workday.marks.has(id) or not workday.called.has(id) {
        @workdays[held].marks.get(id) == workday.marks.get(id)
      }
    }
  }

  // Substitutes go first, so that a holder who's sent isn't taken to have come for themselves.
  var awaited = (@workdays.get(date) else fail Refusal.gone).awaited()
  awaited.sort_by(id => @households[id].details.usual_substitute is none)
  prove every id in was.called { was.marks.has(id) or awaited.has(id) }
  for at, id in awaited {
    invariant identical(@charter, old @charter) and identical(@households, old @households)
    invariant date <= today or identical(@workdays, old @workdays)
    invariant @keeps_workdays_of(old self, date)
    invariant @workdays.has(date)
      and people.adds_only_usual_marks(@workdays[date], old @workdays[date], @households)
    invariant every done in awaited[..at] {
      people.is_accounted_for(@workdays[date], done, @households)
    }

    spec before = @workdays[date]
    @mark_unless_counted(date, id, today)
    prove every done in awaited[..at] {
      people.is_accounted_for(@workdays[date], done, @households)
    } by {
      people.stays_accounted_for(before, @workdays[date], id, done, @households)
    }
  }

  prove every id in awaited { people.is_accounted_for(@workdays[date], id, @households) }
  prove every id, _ in was.marks { people.is_accounted_for(@workdays[date], id, @households) }
}

fn Book.mark_unless_counted(edit self, date: Date, id: HouseholdId, today: Date) {
  proved require @workdays.has(date) and @households.has(id)
  claim succeeds == (date <= today)
  claim @keeps_workdays_of(old self, date)
  claim @workdays.has(date)
    and people.at_most_marks_as_usual(@workdays[date], old @workdays[date], id, @households)
  claim if succeeds { people.is_accounted_for(@workdays[date], id, @households) }

  @mark(date, id, @usual_mark(id), today) catch AlreadyCounted(_) { return }
}

fn Book.usual_mark(self, id: HouseholdId) -> Mark {
  proved require @households.has(id)
  claim people.is_usual(result, id, @households)

  :sent(@households[id].details.usual_substitute else return :came)
}

pub fn Book.unmark(edit self, date: Date, id: HouseholdId) {
  spec was = old @workdays[date]
  claim succeeds == old @workdays.has(date)
  claim if succeeds {
    @workdays[date].has_call_of(was) and every other: HouseholdId {
      @workdays[date].marks.get(other) == if other == id { none } else { was.marks.get(other) }
    }
  }

  claim @keeps_workdays_of(old self, date)

  edit workday = @workdays.get(date) else fail Refusal.gone
  workday.unmark(id)
}

// The workers

pub fn Book.name_of(self, worker: Worker) -> Text {
  match worker {
    :holder(id) => @holder_of(id)
    :named(name) => name
  }
}

pub fn Book.worker_named(self, name: Str) -> Worker {
  if names.key(name) is some(key) and @household_keyed(key) is some(id) {
    :holder(id)
  } else {
    :named(names.tidy(name))
  }
}

pub fn Book.usual_substitute_name(self, details: Details) -> Text? {
  @name_of(try details.usual_substitute)
}

// The names of the holders, and of everyone who has been a substitute or is a usual one.
pub fn Book.known_workers(self) -> List<Text> {
  var known = Set.of(@households.map((_, household) => copy household.details.holder))
  for _, workday in @workdays {
    for _, mark in workday.marks {
      if mark is :sent(:named(name)) { known.add(name) }
    }
  }

  for _, household in @households {
    if household.details.usual_substitute is some(:named(name)) { known.add(name) }
  }

  known.keys()
}

// The household that sent this one's holder in its place on a date, however the name was entered.
pub fn Book.sender_of(self, date: Date, id: HouseholdId) -> HouseholdId? {
  claim every sender: HouseholdId { (result == sender) == @was_sent_by(date, id, sender) }

  key = try @key_of(id, :came)
  marks = (try @workdays.get(date)).marks
  for sender, mark in marks {
    invariant every line, _ in marks { _rest.has(line) or not @was_sent_by(date, id, line) }

    if sender != id and mark is :sent(_) and @key_of(sender, mark) == key { return sender }
  }

  none
}

pub spec fn Book.was_sent_by(self, date: Date, id: HouseholdId, sender: HouseholdId) -> Bool {
  sender != id
    and people.holder_key(id, @households) is some(key)
    and @workdays.get(date) is some(workday)
    and workday.marks.get(sender) is some(mark)
    and people.counted(sender, mark, @households) == key
}

fn Book.key_of(self, id: HouseholdId, mark: Mark) -> Text? {
  claim result == people.counted(id, mark, @households)

  match try mark.worker(id) {
    :holder(holder) => names.key((try @households.get(holder)).details.holder)
    :named(name) => names.key(name)
  }
}

// A roll can't tell that "Jose Luna" is "José Luna", or that a substitute has since become a
// holder. This finds the other household for which someone with that key is counted.
fn Book.namesake_at(self, date: Date, id: HouseholdId, key: Str) -> HouseholdId? {
  proved require @workdays.has(date)
  claim (result is none) == every other, mark in @workdays[date].marks {
    other == id or people.counted(other, mark, @households) != key
  }

  marks = @workdays[date].marks
  for other, mark in marks {
    invariant every line, done in marks {
      _rest.has(line) or line == id or people.counted(line, done, @households) != key
    }

    if other != id and @key_of(other, mark) == key { return other }
  }

  none
}
