// The assembly's rules in plain sentences.
import messages
import ../book/charter { Rules }

table Say                  | text: Literal? {
  quota(days: Int)         | `Each household owes {days, plural, one {# day} other {# days}} a year.`
  excused_by_age(age: Int) | `A holder is excused while in office, and from the age of {age}.`
  excused_by_office        | `A holder is excused while in office.`
  fine(days: Int)          | `Missing a workday adds {days, plural, =0 {no days} one {# day} other {# days}}.`
  rest(days: Int)          | `A household isn’t proposed within {days, plural, one {# day} other {# days}} of another workday of its own.`
  no_rest                  | `A household may be proposed for one workday after another.`
  price(pesos: Int)        | `A day can be paid for with {pesos, plural, one {# peso} other {# pesos}}.`
  no_price                 | `No price is set for a day.`
}

Say is translated

pub fn sentences(agreed: Rules) -> List<Text> {
  [
    say(:quota(agreed.days_per_year)),
    if agreed.excused_age is some(age) {
      say(:excused_by_age(age))
    } else {
      say(:excused_by_office)
    },
    say(:fine(agreed.fine)),
    if agreed.rest_days > 0 { say(:rest(agreed.rest_days)) } else { say(:no_rest) },
    if agreed.price is some(pesos) { say(:price(pesos)) } else { say(:no_price) },
  ]
}
