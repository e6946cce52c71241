// Wording that several screens share.
import messages
import ./book/household { Reason }
import ./book/workday { Job }

table Say                 | text: Literal? {
  behind(days: Int)       | `{days, plural, one {# day behind} other {# days behind}}`
  ahead(days: Int)        | `{days, plural, one {# day ahead} other {# days ahead}}`
  even                    | `Up to date`
  short_behind(days: Int) | `{days} behind`
  short_ahead(days: Int)  | `{days} ahead`
  office                  | `In office`
  age                     | `Excused for age`
  illness                 | `Excused for illness`
  away                    | `Away`
}

Say is translated

pub fn standing(behind: Int) -> Text {
  if behind > 0 {
    say(:behind(behind))
  } else if behind < 0 {
    say(:ahead(-behind))
  } else {
    say(:even)
  }
}

pub fn short_standing(behind: Int) -> Text {
  if behind == 0 { return "0" }
  if behind > 0 { say(:short_behind(behind)) } else { say(:short_ahead(-behind)) }
}

pub fn reason(why: Reason) -> Text {
  match why {
    :office => say(:office)
    :age => say(:age)
    :illness => say(:illness)
    :away => say(:away)
  }
}
