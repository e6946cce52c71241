// The whole book: the assembly's rules, the register of households and every workday. Other modules
// can change it only through its methods. Those are in subjects/, with a file for each subject, and
// each of them has to keep the claims below.
import json { Json }
import time { Date, Year }
import ./charter { Amendment, Charter, Rules }
import ./household {
  Details, Dispute, Household, HouseholdId, Period, Reason, a_new_dispute_is_distinct, are_apart,
  is_left_out,
}
import ./ledger { Entry, Statement }
import ./names
import ./people { Register }
import ./reckoning { behind, is_liable }
import ./refusal { Refusal }
import ./settlement { Means, Settlement }
import ./workday { AlreadyCounted, Job, Mark, Workday, Workdays, Worker }

part subjects/clock
part subjects/disputes
part subjects/other_tabs
part subjects/periods
part subjects/reading
part subjects/register
part subjects/rest_of_crew
part subjects/rolls
part subjects/rules
part subjects/settlements
part subjects/standings
part subjects/usual_substitutes
part subjects/workdays
part subjects/workers

pub type Book {
  pub village: Text,
  pub readonly charter: Charter,
  pub readonly households: Map<HouseholdId, Household>,
  pub readonly workdays: Workdays,
  next_id: HouseholdId,
}
  claim every id, household in @households { id < @next_id and household.has_distinct_disputes() }
  // No day's work is lost, by going to a household or a year that the book doesn't have.
  claim every date, workday in @workdays {
    date.year >= @charter.first_year and people.knows_everyone(workday, @households)
  }
  // Nor is a settlement.
  claim every _, household in @households { household.settles_from(@charter.first_year) }
  claim people.has_distinct_holders(@households)
  claim knows_usual_substitutes(@households)
  claim links_usual_substitutes(@households)
  // Nobody's day is credited to two households, whatever is later done to the register.
  claim every _, workday in @workdays { people.counts_each_person_once(workday, @households) }
  claim every method except [amend, withdraw, adopt] { identical(@charter, old @charter) }
  claim every method except [
    amend,
    withdraw,
    adopt,
    register,
    revise,
    unregister,
    replace_period,
    raise_dispute,
    resolve_dispute,
    record_settlement,
    remove_settlement,
  ] { identical(@households, old @households) }
  // No change of rules, and no correction, alters a settlement or its pesos.
  claim every method except [record_settlement, remove_settlement] {
    every id: HouseholdId {
      settlements_of(id, @households) == settlements_of(id, old @households)
    }
  }
  claim every method except [
    schedule,
    reschedule,
    cancel,
    set_called,
    mark,
    mark_rest_as_usual,
    mark_unless_counted,
    unmark,
  ] { identical(@workdays, old @workdays) }
  // A change that's refused changes nothing.
  claim every method {
    succeeds
      or identical((@charter, @households, @workdays), old (@charter, @households, @workdays))
  }

pub fn Book.new(village: Str, charter: Charter) -> Book {
  Book { village, charter, households: Map(), workdays: Map(), next_id: 1 }
}
