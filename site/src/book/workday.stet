// One faena: its job, who was called to it, and its roll.
import json { Json }
import time { Date }
import ./household { HouseholdId }

pub type Kind = road | ditch | firebreak | other

pub data Job is Json { kind: Kind, place: Text = "" }

// A substitute may be the holder of another household, or anyone else.
pub type Worker = holder(HouseholdId) | named(Text)

// `pardoned` excuses a household for the one day, so that it's neither credited nor fined.
pub type Mark = came | sent(Worker) | missed | pardoned

pub Mark is Json

pub fn Mark.is_work(self) -> Bool { self is :came | :sent(_) }

// Who did the work that this mark credits to `household`.
pub fn Mark.worker(self, household: HouseholdId) -> Worker? {
  claim (result is not none) == @is_work()
  claim if self == :came { result == some(Worker.holder(household)) }

  match self {
    :came => :holder(household)
    :sent(worker) => worker
    :missed | :pardoned => none
  }
}

pub type Workday {
  pub job: Job,
  pub readonly called: Set<HouseholdId>,
  pub readonly marks: Map<HouseholdId, Mark>,
}
  // Nobody's day is credited to two households.
  // allow(slow-guard): a roll has at most one line for each household of one village.
  claim every first, first_mark in @marks {
    every second, second_mark in @marks {
      first == second
        or not first_mark.is_work()
        or first_mark.worker(first) != second_mark.worker(second)
    }
  }

pub Workday is Json

// The village holds at most one workday on a date, so nobody can be counted at two.
pub type Workdays = Map<Date, Workday>

pub data AlreadyCounted { household: HouseholdId }

pub fn Workday.new(job: Job, called: [HouseholdId]) -> Workday {
  Workday { job, called: Set.of(called), marks: Map() }
}

pub fn Workday.credits(self, household: HouseholdId) -> Bool {
  @marks.get(household) is some(mark) and mark.is_work()
}

// Whether the household has worked on this day, or is still expected to.
pub fn Workday.engages(self, household: HouseholdId) -> Bool {
  if @marks.get(household) is some(mark) { mark.is_work() } else { @called.has(household) }
}

pub fn Workday.worker_for(self, household: HouseholdId) -> Worker? {
  (try @marks.get(household)).worker(household)
}

// The household that's credited with a worker's day, if they worked.
pub fn Workday.credited_for(self, worker: Worker) -> HouseholdId? {
  claim every household: HouseholdId { (result == household) == (@worker_for(household) == worker) }

  for household, mark in @marks {
    if mark.worker(household) == worker { return household }
  }

  none
}

pub fn Workday.lists(self, household: HouseholdId) -> Bool {
  @called.has(household) or @marks.has(household)
}

pub fn Workday.days_given(self) -> Int { @marks.count((_, mark) => mark.is_work()) }

// Those who were called, and haven't been marked yet.
pub fn Workday.awaited(self) -> List<HouseholdId> {
  claim every household: HouseholdId {
    result.has(household) == (@called.has(household) and not @marks.has(household))
  }

  claim result.is_empty() == every household in @called { @marks.has(household) }

  var awaited = List<HouseholdId>()
  for household in @called {
    if not @marks.has(household) { awaited.push(household) }
  }

  awaited
}

pub spec fn Workday.has_call_of(self, before: Workday) -> Bool {
  @job == before.job and identical(@called, before.called)
}

pub fn Workday.mark(edit self, household: HouseholdId, mark: Mark) {
  spec is_counted = mark.is_work() and any other, other_mark in old @marks {
    other != household and other_mark.worker(other) == mark.worker(household)
  }

  claim fails == is_counted
  claim @has_call_of(old self)
  claim if succeeds { @marks.get(household) == mark } else { identical(self, old self) }
  claim every other: HouseholdId {
    other == household or @marks.get(other) == (old @marks).get(other)
  }

  if mark.worker(household) is some(worker) {
    for other, other_mark in @marks {
      if other != household and other_mark.worker(other) == worker {
        fail AlreadyCounted { household: other }
      }
    }
  }

  @marks[household] = mark
}

pub fn Workday.unmark(edit self, household: HouseholdId) { @marks.swap_remove(household) }

pub fn Workday.set_called(edit self, household: HouseholdId, is_called: Bool) {
  if is_called { @called.add(household) } else { @called.swap_remove(household) }
}

// A substitute's day goes to the household that sent them. It goes to no other, not even their own.
pub proof fn a_substitute_counts_once(workday: Workday, sender: HouseholdId, substitute: Worker) {
  require workday.marks.get(sender) == some(Mark.sent(substitute))

  claim workday.credits(sender)
  claim every household: HouseholdId {
    (workday.worker_for(household) == substitute) == (household == sender)
  }
}
