// The fields for one set of the assembly's rules.
import messages
import ../book/charter { Age, Fine, Price, Quota, Rest, Rules }

table Say           | text: Literal? {
  days_per_year     | `Days owed each year`
  excused_age       | `Excused from the age of`
  no_age            | `No age`
  fine              | `Extra days for missing`
  rest_days         | `Days of rest between calls`
  price             | `Price of a day, in pesos`
  no_price          | `No price`
  bad_days_per_year | `The days owed each year have to be from 0 to 52.`
  bad_excused_age   | `The age has to be from 18 to 120, or left blank.`
  bad_fine          | `The extra days for missing have to be from 0 to 5.`
  bad_rest_days     | `The days of rest have to be from 0 to 365.`
  bad_price         | `The price has to be whole pesos from 1 to 100,000, or left blank.`
}

Say is translated

// The rules as they're being typed, when any of them may be blank or out of range.
pub data RulesDraft {
  days_per_year: Int?,
  excused_age: Int?,
  fine: Int?,
  rest_days: Int?,
  price: Int?,
}

pub data BadDraft { problem: Text }

pub fn RulesDraft.of(rules: Rules) -> RulesDraft {
  RulesDraft {
    days_per_year: rules.days_per_year,
    excused_age: rules.excused_age.map(age => Int(age)),
    fine: rules.fine,
    rest_days: rules.rest_days,
    price: rules.price.map(price => Int(price)),
  }
}

// Starts from other rules instead, and keeps whatever has been typed over the first.
pub fn RulesDraft.rebase(edit self, from: Rules, to: Rules) {
  (was, now) = (RulesDraft.of(from), RulesDraft.of(to))
  if @days_per_year == was.days_per_year { @days_per_year = now.days_per_year }
  if @excused_age == was.excused_age { @excused_age = now.excused_age }
  if @fine == was.fine { @fine = now.fine }
  if @rest_days == was.rest_days { @rest_days = now.rest_days }
  if @price == was.price { @price = now.price }
}

fn bad(why: Say) -> BadDraft { BadDraft { problem: say(why) } }

pub fn RulesDraft.rules(self) -> Rules {
  Rules {
    days_per_year: Quota.of(@days_per_year else -1) else fail bad(:bad_days_per_year),
    excused_age: if @excused_age is some(age) {
      some(Age.of(age) else fail bad(:bad_excused_age))
    } else {
      none
    },
    fine: Fine.of(@fine else 0) else fail bad(:bad_fine),
    rest_days: Rest.of(@rest_days else 0) else fail bad(:bad_rest_days),
    price: if @price is some(price) {
      some(Price.of(price) else fail bad(:bad_price))
    } else {
      none
    },
  }
}

pub view RulesFields(edit draft: RulesDraft) {
  <div class="pair">
    <label>
      {say(:days_per_year)} <input inputmode="numeric" value={edit @draft.days_per_year}/>
    </label>
    <label>
      {say(:excused_age)}
      <input inputmode="numeric" placeholder={say(:no_age)} value={edit @draft.excused_age}/>
    </label>
  </div>
  <div class="pair">
    <label>{say(:fine)} <input inputmode="numeric" value={edit @draft.fine}/></label>
    <label>{say(:rest_days)} <input inputmode="numeric" value={edit @draft.rest_days}/></label>
  </div>
  <label>
    {say(:price)}
    <input inputmode="numeric" placeholder={say(:no_price)} value={edit @draft.price}/>
  </label>
}
