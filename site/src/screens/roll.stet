// One workday and its roll.
import icons { Icon }
import locale
import messages
import router
import time { Date }
import widgets/dialog
import ../book/workday { Workday }
import ../desk
import ../forms/workday_form { WorkdayForm }
import ../layout { Layout }
import ../parts/missing { Missing }
import ../words

table Say         | text: Literal? {
  edit_workday    | `Edit`
  delete          | `Delete`
  delete_question | `Delete this workday?`
  delete_detail   | `The days that were given at it, and any fines, go with it.`
  delete_accept   | `Delete the workday`
}

Say is translated

pub view RollScreen(date: Date) at "/workdays/{date}" in Layout {
  if desk.book.workdays.get(date) is some(workday) {
    <title>"{words.job(workday.job)} · {locale.date(date)}"</title>
    <Heading date={date} workday={workday}/>
  } else {
    <Missing/>
  }
}

action delete(date: Date) {
  skip if running

  is_sure = await dialog.confirm(
    say(:delete_question),
    detail: say(:delete_detail),
    accept: say(:delete_accept),
    is_destructive: true,
  )
  if not is_sure { return }
  desk.cancel(date)
  router.replace("/workdays")
}

view Heading(date: Date, workday: Workday) {
  var is_editing = false

  <header>
    <hgroup><h1>{words.job(workday.job)}</h1><p>{locale.date(date, :full)}</p></hgroup>
    <button class="ghost" on.click={delete(date)}>{say(:delete)}</button>
    <button on.click={@is_editing = true}><Icon name={icons.pencil}/>{say(:edit_workday)}</button>
  </header>
  if @is_editing {
    <WorkdayForm editing={date} job={workday.job} on.close={@is_editing = false}/>
  }
}
