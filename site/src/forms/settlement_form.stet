// Records days that a household has paid for, or that the assembly has forgiven.
import messages
import time { Date }
import ../book/charter { Price }
import ../book/household { HouseholdId }
import ../book/names
import ../book/refusal { Refusal }
import ../book/settlement { Means, SettledDays, Settlement }
import ../desk
import ../refusals
import ./form_dialog { FormDialog }

table Say                       | text: Literal? {
  title(holder: Text)           | `Settle days for {holder}`
  how                           | `How they’re settled`
  payment                       | `Payment`
  forgiveness                   | `Forgiveness`
  date                          | `Date`
  days                          | `Days`
  note                          | `Note, such as a receipt number`
  reason                        | `The assembly’s reason`
  price(year: Text, pesos: Int) | `The price of a day in {year} is {pesos, plural, one {# peso} other {# pesos}}.`
  no_price(year: Text)          | `No price is set for {year}.`
  total(pesos: Int)             | `To pay: {pesos, plural, one {# peso} other {# pesos}}`
  accept_payment                | `Record the payment`
  accept_forgiveness            | `Record the forgiveness`
  needs_date                    | `Give the date.`
}

Say is translated

pub view SettlementForm(id: HouseholdId, on.close) {
  var is_payment = true
  var date: Date? = desk.today
  var days: Int? = none
  var note = ""
  var reason = ""
  var problem: Text? = none

  live price = desk.book.charter.rules_for((@date else desk.today).year).price

  fn record(day: Date) {
    means: Means = if @is_payment {
      :payment(@price else fail Refusal.no_price(day.year), names.tidy(@note))
    } else {
      :forgiveness(names.tidy(@reason))
    }

    desk.record_settlement(id, day, @days else fail Refusal.no_days, means)
  }

  fn submit() {
    day = @date else {
      @problem = say(:needs_date)
      return
    }

    record(day) catch refusal {
      @problem = refusals.explain(refusal)
      return
    }

    on.close()
  }

  <FormDialog
    title={say(:title(desk.book.holder_of(id)))}
    accept={if @is_payment { say(:accept_payment) } else { say(:accept_forgiveness) }}
    problem={@problem}
    on.accept={submit()}
    on.close={on.close()}
  >
    <fieldset>
      <legend>{say(:how)}</legend>
      <label>
        <input type="radio" name="means" checked={@is_payment} on.change={@is_payment = true}/>
        {say(:payment)}
      </label>
      <label>
        <input type="radio" name="means" checked={not @is_payment} on.change={@is_payment = false}/>
        {say(:forgiveness)}
      </label>
    </fieldset>
    <div class="pair">
      <label>{say(:date)} <input type="date" value={edit @date}/></label>
      <label>{say(:days)} <input inputmode="numeric" value={edit @days}/></label>
    </div>
    if @is_payment {
      <label>{say(:note)} <input autocomplete="off" value={edit @note}/></label>
      if @date is some(day) { <Cost date={day} days={@days} price={@price}/> }
    } else {
      <label>{say(:reason)} <input value={edit @reason}/></label>
    }
  </FormDialog>
}

view Cost(date: Date, days: Int?, price: Price?) {
  <p class="cost" role="status">
    if price is some(pesos) {
      {say(:price("{date.year}", pesos))}
      if days is some(typed) and SettledDays.of(typed) is some(count) {
        payment = Settlement { date, days: count, means: :payment(pesos, "") }
        " "
        <b>{say(:total(payment.pesos()))}</b>
      }
    } else {
      {say(:no_price("{date.year}"))}
    }
  </p>
}
