// Records a term of office, another exemption or a time away.
import messages
import time { Date }
import ../book/household { HouseholdId, Period, Reason }
import ../book/names
import ../desk
import ../refusals
import ../words
import ./form_dialog { FormDialog }

table Say       | text: Literal? {
  title         | `Exemption or time away`
  save          | `Save`
  reason        | `Reason`
  exempt_hint   | `Nothing falls due on these dates, and the household isn’t proposed.`
  away_hint     | `The household isn’t proposed, but its days go on falling due.`
  office        | `Office`
  note          | `Note`
  from          | `First day`
  until         | `Last day, if known`
  needs_from    | `Give the first day.`
  ends_too_soon | `The last day can’t come before the first.`
}

Say is translated

// `editing` is the period that's being corrected, or none for a new one.
pub view PeriodForm(id: HouseholdId, editing: Period?, on.close) {
  var reason = editing?.reason else Reason.office
  var note = copy editing?.note else ""
  var from: Date? = editing?.from else desk.today
  var until = editing?.until
  var problem: Text? = none

  fn refuse(why: Say) { @problem = say(why) }

  fn submit() {
    first_day = @from else return refuse(:needs_from)
    if (@until else first_day) < first_day { return refuse(:ends_too_soon) }
    period = Period { reason: @reason, note: names.tidy(@note), from: first_day, until: @until }
    desk.replace_period(id, editing, period) catch refusal {
      @problem = refusals.explain(refusal)
      return
    }

    on.close()
  }

  <FormDialog
    title={say(:title)}
    accept={say(:save)}
    problem={@problem}
    on.accept={submit()}
    on.close={on.close()}
  >
    <div class="pair">
      <label>
        {say(:reason)}
        <select value={edit @reason}>
          for choice in Reason.all {
            <option value={choice.name}>{words.reason(choice)}</option>
          }
        </select>
      </label>
      <label>
        if @reason == :office { {say(:office)} } else { {say(:note)} }
        <input value={edit @note}/>
      </label>
    </div>
    <div class="pair">
      <label>{say(:from)} <input type="date" value={edit @from}/></label>
      <label>{say(:until)} <input type="date" value={edit @until}/></label>
    </div>
    <p class="muted">
      if @reason.is_exemption { {say(:exempt_hint)} } else { {say(:away_hint)} }
    </p>
  </FormDialog>
}
