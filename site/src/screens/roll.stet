// One workday and its roll.
import icons { Icon }
import locale
import messages
import router
import text_search
import time { Date }
import widgets/dialog
import widgets/toasts
import ../book/household { HouseholdId }
import ../book/workday { Workday }
import ../desk
import ../forms/workday_form { WorkdayForm }
import ../layout { Layout }
import ../parts/missing { Missing }
import ../parts/notice { Notice }
import ../parts/roll_line { RollLine }
import ../parts/standing { ReasonBadge }
import ../refusals
import ../words

table Say                      | text: Literal? {
  edit_workday                 | `Edit`
  delete                       | `Delete`
  delete_question              | `Delete this workday?`
  delete_detail                | `The days that were given at it, and any fines, go with it.`
  delete_accept                | `Delete the workday`
  came                         | `Came`
  sent                         | `Sent a substitute`
  missed                       | `Missed`
  pardoned                     | `Excused for the day`
  awaited                      | `Still to mark`
  listed                       | `On the roll`
  everyone                     | `Whole village`
  search                       | `Find a household`
  rest_came                    | `The rest of the crew came`
  left_unmarked(holders: Text) | `No mark was made for {holders}, whose usual substitute is already counted for another household that day.`
  nobody                       | `No household to show.`
  exempt                       | `Exempt on this date`
  not_yet                      | `The roll can be taken from the day itself. Until then, you can change who’s called.`
  marked_ahead                 | `These marks can’t be changed before their day. If this workday’s date is wrong, move it to a past date or delete it.`
}

Say is translated

pub view RollScreen(date: Date) at "/workdays/{date}" in Layout {
  if desk.book.workdays.get(date) is some(workday) {
    <title>"{words.job(workday.job)} · {locale.date(date)}"</title>
    <Heading date={date} workday={workday}/>
    if desk.book.is_upcoming(date, desk.today) {
      <p class="muted">{say(:not_yet)}</p>
    } else {
      if date > desk.today { <p class="muted">{say(:marked_ahead)}</p> }
      <Counts workday={workday}/>
    }
    if date >= desk.today and not workday.called.is_empty() {
      <Notice date={date} workday={workday}/>
    }
    <Roll date={date} workday={workday}/>
    <Exempt date={date}/>
  } else {
    <Missing/>
  }
}

action delete(date: Date, seen: Workday) {
  skip if running

  is_sure = await dialog.confirm(
    say(:delete_question),
    detail: say(:delete_detail),
    accept: say(:delete_accept),
    is_destructive: true,
  )
  if not is_sure { return }
  desk.cancel(date, seen) catch refusal { return refusals.announce(refusal) }

  router.replace("/workdays")
}

view Heading(date: Date, workday: Workday) {
  var is_editing = false

  <header>
    <hgroup><h1>{words.job(workday.job)}</h1><p>{locale.date(date, :full)}</p></hgroup>
    <button class="ghost" on.click={delete(date, workday)}>{say(:delete)}</button>
    <button on.click={@is_editing = true}><Icon name={icons.pencil}/>{say(:edit_workday)}</button>
  </header>
  if @is_editing {
    <WorkdayForm editing={date} job={workday.job} on.close={@is_editing = false}/>
  }
}

view Counts(workday: Workday) {
  marks = workday.marks.values()

  <dl class="stats">
    <div><dt>{say(:came)}</dt><dd>"{marks.count(mark => mark == :came)}"</dd></div>
    <div><dt>{say(:sent)}</dt><dd>"{marks.count(mark => mark is :sent(_))}"</dd></div>
    <div><dt>{say(:missed)}</dt><dd>"{marks.count(mark => mark == :missed)}"</dd></div>
    <div><dt>{say(:pardoned)}</dt><dd>"{marks.count(mark => mark == :pardoned)}"</dd></div>
    <div><dt>{say(:awaited)}</dt><dd>"{workday.awaited().size}"</dd></div>
  </dl>
}

fn by_name(take ids: List<HouseholdId>) -> List<HouseholdId> {
  locale.sort_by(edit ids, id => desk.book.holder_of(id))
  ids
}

// The line of a holder who stood in says why it's left unmarked, but these lines wouldn't.
fn mark_the_rest(date: Date) {
  desk.mark_rest_as_usual(date) catch refusal { return refusals.announce(refusal) }

  unmarked = desk.book.workdays[date].awaited().filter(id => {
    desk.book.households[id].details.usual_substitute is not none
  })

  if unmarked.is_empty() { return }
  holders = by_name(unmarked).map(id => desk.book.holder_of(id))
  toasts.show(say(:left_unmarked(locale.list(holders))), duration: 8s)
}

view Roll(date: Date, workday: Workday) {
  var shows_everyone = workday.called.is_empty()
  var search = ""

  // A search looks through the whole village, since it's often for someone who came uncalled.
  live shown = by_name(desk.book.households.filter_map((id, household) => {
    is_wide = @shows_everyone or not @search.is_blank()
    is_shown = workday.lists(id) or (is_wide and household.is_member_on(date))
    if is_shown and text_search.contains(household.details.holder, @search.trim()) {
      some(id)
    } else {
      none
    }
  }))

  <div class="stack">
    <div class="row">
      <div class="segmented">
        <button aria-pressed={not @shows_everyone} on.click={@shows_everyone = false}>
          {say(:listed)}
        </button>
        <button aria-pressed={@shows_everyone} on.click={@shows_everyone = true}>
          {say(:everyone)}
        </button>
      </div>
      <input
        type="search"
        aria-label={say(:search)}
        placeholder={say(:search)}
        value={edit @search}
      />
      if date <= desk.today and not workday.awaited().is_empty() {
        <button class="end" on.click={mark_the_rest(date)}>
          <Icon name={icons.check_check}/>{say(:rest_came)}
        </button>
      }
    </div>
    if @shown.is_empty() { <p class="empty">{say(:nobody)}</p> }
    <ul class="list roll" tabindex="-1">
      for id in @shown { <RollLine date={date} workday={workday} id={id}/> }
    </ul>
  </div>
}

view Exempt(date: Date) {
  live exempt = desk.book.exempt_on(date)

  if not @exempt.is_empty() {
    <section>
      <h2>{say(:exempt)}</h2>
      <ul class="exempt">
        for id in by_name(@exempt.keys()) {
          <li>"{desk.book.holder_of(id)} "<ReasonBadge reason={@exempt[id]}/></li>
        }
      </ul>
    </section>
  }
}
