// How one household stands, as the ledger works it out.
part of book

spec fn Book.standing(self, id: HouseholdId, date: Date) -> Int {
  behind(id, @households[id], @charter, @workdays, date)
}

pub fn Book.statements(self, id: HouseholdId, through: Date) -> List<Statement> {
  claim result.size == max(0, through.year + 1 - @charter.first_year)
  claim every at, statement in result {
    statement.year == @charter.first_year + at
      and ledger.is_right(statement, id, @households[id], @charter, @workdays, through)
  }

  ledger.statements(id, @households[id], @charter, @workdays, through)
}

pub fn Book.behind_on(self, id: HouseholdId, date: Date) -> Int {
  claim result == behind(id, @households[id], @charter, @workdays, date)

  ledger.behind_on(id, @households[id], @charter, @workdays, date)
}

// What a household's mark on one roll comes to.
pub fn Book.entry_on(self, date: Date, id: HouseholdId) -> Entry? {
  claim (result is not none) == (@workdays.has(date) and @workdays[date].marks.has(id))
  claim if result is some(entry) {
    entry.date == date
      and ledger.is_for_mark(
        entry,
        @workdays[date].marks[id],
        id,
        @households[id],
        @charter.governing(date.year),
      )
  }

  mark = try (try @workdays.get(date)).marks.get(id)
  ledger.roll_entry(id, @households[id], @charter.rules_for(date.year), date, mark)
}
