// Finding people by their names, in the register and on a roll.
part of book

pub fn Book.holder_of(self, id: HouseholdId) -> Text { @households.get(id)?.details.holder else "" }

pub fn Book.name_of(self, worker: Worker) -> Text {
  match worker {
    :holder(id) => @holder_of(id)
    :named(name) => name
  }
}

fn Book.household_keyed(self, key: Str) -> HouseholdId? {
  claim every id: HouseholdId {
    (result == id) == (people.holder_key(id, @households) == key)
  }

  for id, household in @households {
    if names.key(household.details.holder) == key { return id }
  }

  none
}

pub fn Book.worker_named(self, name: Str) -> Worker {
  if names.key(name) is some(key) and @household_keyed(key) is some(id) {
    :holder(id)
  } else {
    :named(names.tidy(name))
  }
}

// The names of the holders, and of everyone who has been a substitute or is a usual one.
pub fn Book.known_workers(self) -> List<Text> {
  var known = Set.of(@households.map((_, household) => copy household.details.holder))
  for _, workday in @workdays {
    for _, mark in workday.marks {
      if mark is :sent(:named(name)) { known.add(name) }
    }
  }

  for _, household in @households {
    if household.details.usual_substitute is some(:named(name)) { known.add(name) }
  }

  known.keys()
}

// The household that sent this one's holder in its place on a date, however the name was entered.
pub fn Book.sender_of(self, date: Date, id: HouseholdId) -> HouseholdId? {
  claim every sender: HouseholdId { (result == sender) == @was_sent_by(date, id, sender) }

  key = try @key_of(id, :came)
  marks = (try @workdays.get(date)).marks
  for sender, mark in marks {
    invariant every line, _ in marks { _rest.has(line) or not @was_sent_by(date, id, line) }

    if sender != id and mark is :sent(_) and @key_of(sender, mark) == key { return sender }
  }

  none
}

pub spec fn Book.was_sent_by(self, date: Date, id: HouseholdId, sender: HouseholdId) -> Bool {
  sender != id
    and people.holder_key(id, @households) is some(key)
    and @workdays.get(date) is some(workday)
    and workday.marks.get(sender) is some(mark)
    and people.counted(sender, mark, @households) == key
}

fn Book.key_of(self, id: HouseholdId, mark: Mark) -> Text? {
  claim result == people.counted(id, mark, @households)

  match try mark.worker(id) {
    :holder(holder) => names.key((try @households.get(holder)).details.holder)
    :named(name) => names.key(name)
  }
}

// A roll can't tell that "Jose Luna" is "José Luna", or that a substitute has since become a
// holder. This finds the other household for which someone with that key is counted.
fn Book.namesake_at(self, date: Date, id: HouseholdId, key: Str) -> HouseholdId? {
  proved require @workdays.has(date)
  claim (result is none) == every other, mark in @workdays[date].marks {
    other == id or people.counted(other, mark, @households) != key
  }

  marks = @workdays[date].marks
  for other, mark in marks {
    invariant every line, done in marks {
      _rest.has(line) or line == id or people.counted(line, done, @households) != key
    }

    if other != id and @key_of(other, mark) == key { return other }
  }

  none
}
