// The person whom a household usually sends.
part of book

// The same, except that a usual substitute who now has a holder's name has become that holder.
spec fn Book.only_links_households_of(self, before: Book, but: HouseholdId) -> Bool {
  (every other: HouseholdId {
    other == but or @households.has(other) == before.households.has(other)
  })
    and every other, was in before.households {
      other == but or people.only_links(@households[other], was, @households)
    }
}

pub fn Book.usual_substitute_name(self, details: Details) -> Text? {
  @name_of(try details.usual_substitute)
}

fn usual_substitute_refusal(
  id: HouseholdId,
  details: Details,
  register: people.Register,
) -> Refusal? {
  claim (result is none) == people.allows_usual_substitute(id, details, register)

  match try details.usual_substitute {
    :holder(other) if not register.has(other) => :gone
    :holder(other) if other == id => :sends_own_holder
    :named(name) if names.key(name) is none => :name_is_blank
    :named(name) if names.key(name) == names.key(details.holder) => :sends_own_holder
    else => none
  }
}
