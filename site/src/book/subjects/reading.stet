// Writing a book down, and checking it as it's read back.
part of book

// A book as it's written down, before it's known to keep the rules.
pub data Draft is Json {
  village: Text,
  charter: Charter,
  households: Map<HouseholdId, Household>,
  workdays: Workdays,
  next_id: HouseholdId,
}

pub Book is StandIn {
  fn stand_in(self) -> Draft { @draft() }

  fn from_stand_in(take draft: Draft) -> Book? { Book.of(draft) }
}

pub Book is Json

pub fn Book.draft(self) -> Draft {
  claim result.keeps_the_rules()

  Draft {
    village: @village,
    charter: @charter,
    households: @households,
    workdays: @workdays,
    next_id: @next_id,
  }
}

// Every saved book and every copy is read by this. It refuses only what no Book could have written.
// An earlier version may have saved a usual substitute by name, though they'd become a holder.
pub fn Book.of(take draft: Draft) -> Book? {
  claim (result is not none) == draft.keeps_the_rules()
  claim if result is some(book) {
    identical(book.draft(), Draft { ..draft, households: book.households })
      and book.households.keys() == draft.households.keys()
      and every id, saved in draft.households {
        only_links(book.households[id], saved, book.households)
      }
  }

  Draft { village, charter, households, workdays, next_id } = take draft
  keys = try people.holder_keys(households)
  if households.any((id, household) => id >= next_id or not household.has_distinct_disputes()) {
    return none
  }

  if households.any((_, household) => not household.settles_from(charter.first_year)) {
    return none
  }

  if households.any((id, household) => {
    usual_substitute_refusal(id, household.details, households) is not none
  }) {
    return none
  }

  for date, workday in workdays {
    if date.year < charter.first_year or not people.is_sound(workday, households, keys) {
      return none
    }
  }

  var register = households
  link_usual_substitutes(edit register)
  Book { village, charter, households: register, workdays, next_id }
}

spec fn Draft.keeps_the_rules(self) -> Bool {
  people.has_distinct_holders(@households)
    and knows_usual_substitutes(@households)
    and (every id, household in @households { id < @next_id and household.has_distinct_disputes() })
    and (every _, household in @households { household.settles_from(@charter.first_year) })
    and every date, workday in @workdays {
      date.year >= @charter.first_year
        and people.knows_everyone(workday, @households)
        and people.counts_each_person_once(workday, @households)
    }
}
