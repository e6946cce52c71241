// Enters a workday, or corrects its date and job.
import messages
import router
import time { Date }
import ../book/names
import ../book/workday { Job, Kind }
import ../desk
import ../refusals
import ../words
import ./form_dialog { FormDialog }

table Say    | text: Literal? {
  add_title  | `Log a workday`
  edit_title | `Edit the workday`
  open_roll  | `Open its roll`
  save       | `Save`
  date       | `Date`
  kind       | `Work`
  place      | `Place`
  needs_date | `Give the workday’s date.`
}

Say is translated

pub view JobFields(edit date: Date?, edit kind: Kind, edit place: Text) {
  <div class="pair">
    <label>{say(:date)} <input type="date" value={edit @date}/></label>
    <label>
      {say(:kind)}
      <select value={edit @kind}>
        for choice in Kind.all {
          <option value={choice.name}>{words.kind(choice)}</option>
        }
      </select>
    </label>
  </div>
  <label>{say(:place)} <input value={edit @place}/></label>
}

// `editing` is the date of the workday that's being corrected, or none for a new one.
pub view WorkdayForm(editing: Date?, job: Job, on.close) {
  // `job` follows the book, which another tab may change while this is open.
  var seen = copy job
  var date: Date? = editing else desk.today
  var kind = job.kind
  var place = copy job.place
  var problem: Text? = none

  fn submit() {
    chosen = @date else {
      @problem = say(:needs_date)
      return
    }

    save(editing, @seen, chosen, Job { kind: @kind, place: names.tidy(@place) }) catch refusal {
      @problem = refusals.explain(refusal)
      return
    }

    on.close()
  }

  <FormDialog
    title={if editing is none { say(:add_title) } else { say(:edit_title) }}
    accept={if editing is none { say(:open_roll) } else { say(:save) }}
    problem={@problem}
    on.accept={submit()}
    on.close={on.close()}
  >
    <JobFields date={edit @date} kind={edit @kind} place={edit @place}/>
  </FormDialog>
}

fn save(editing: Date?, seen: Job, date: Date, job: Job) {
  if editing is some(from) {
    desk.reschedule(from, seen, date, job)
    router.replace("/workdays/{date}")
  } else {
    desk.schedule(date, job, [])
    router.push("/workdays/{date}")
  }
}
