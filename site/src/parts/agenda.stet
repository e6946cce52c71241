// What the secretary has to do next, for the top of the first screen.
import icons { Icon }
import locale
import messages
import time { Date }
import ../book/crew
import ../book/household { HouseholdId }
import ../book/summary
import ../desk
import ../words

table Say                        | text: Literal? {
  proposed(date: Date)           | `Next in line for {date, date, full}`
  coming_up(date: Date)          | `Called for {date, date, full}`
  plan                           | `Plan the next crew`
  open                           | `Open the workday`
  unfinished(count: Int)         | `{count, plural, one {A roll to finish} other {# rolls to finish}}`
  workday(job: Text, date: Date) | `{job}, on {date, date, long}`
  take_roll                      | `Take the roll`
  more(count: Int)               | `{count} more`
}

Say is translated

const names_shown = 6

fn name_some(ids: [HouseholdId]) -> Text {
  var holders = ids[..min(names_shown, ids.size)].map(id => desk.book.holder_of(id))
  if ids.size > names_shown { holders.push(say(:more(ids.size - names_shown))) }
  locale.list(holders)
}

pub view Agenda() {
  live upcoming =
    desk.book.workdays.keys().filter(date => desk.book.is_upcoming(date, desk.today)).min()

  <div class="agenda">
    if @upcoming is some(date) { <Upcoming date={date}/> } else { <NextInLine/> }
    <Unfinished/>
  </div>
}

view NextInLine() {
  live request = crew.usual_request(desk.book, desk.today)
  live proposed = crew.propose(desk.book, @request).crew.map(candidate => candidate.id)

  if not @proposed.is_empty() {
    <Card title={say(:proposed(@request.date))} text={name_some(@proposed)}>
      <a class="button primary" href="/crew"><Icon name={icons.megaphone}/>{say(:plan)}</a>
    </Card>
  }
}

view Upcoming(date: Date) {
  workday = desk.book.workdays.get(date) else return

  <Card
    title={say(:coming_up(date))}
    text="{words.job(workday.job)}. {name_some(workday.called.keys())}"
  >
    <a class="button primary" href="/workdays/{date}">{say(:open)}</a>
  </Card>
}

view Unfinished() {
  live dates = summary.unfinished_rolls(desk.book, desk.today)

  if @dates.last() is some(date) {
    <Card
      title={say(:unfinished(@dates.size))}
      text={say(:workday(words.job_on(desk.book, date), date))}
    >
      <a class="button" href="/workdays/{date}">
        <Icon name={icons.list_checks}/>{say(:take_roll)}
      </a>
    </Card>
  }
}

view Card(title: Str, text: Str, children: view()) {
  <div class="card">
    <h2>{title}</h2>
    <p>{text}</p>
    children()
  </div>
}
