// Proposes a crew for the next job, and calls it.
import icons { Icon }
import locale
import messages
import router
import time { Date }
import ../book/crew { Candidate, Obstacle, Request }
import ../book/household { HouseholdId }
import ../book/names
import ../book/workday { Job, Kind }
import ../desk
import ../forms/workday_form { JobFields }
import ../layout { Layout }
import ../parts/standing { StandingText }
import ../refusals
import ../words

table Say                     | text: Literal? {
  title                       | `Next crew`
  subtitle                    | `Of the households that are available, those furthest behind come first.`
  job                         | `The job`
  size                        | `Households needed`
  needs_date                  | `Choose today or a later date.`
  needs_size                  | `Say how many households the job needs.`
  open_it                     | `Open it`
  proposed(date: Date)        | `Proposed for {date, date, full}`
  as_of                       | `Standings are as they’ll be on that day. A tie goes to whoever has fewer calls waiting, and then to whoever has gone longest without working.`
  short(count: Int)           | `{count, plural, =0 {No household is available.} one {Only # household is available.} other {Only # households are available.}}`
  last_worked(date: Date)     | `Last worked {date, date, medium}`
  never_worked                | `Hasn’t worked yet`
  waiting(dates: Text)        | `Already called for {dates}`
  cannot_come                 | `Can’t come`
  pass_over(holder: Text)     | `Can’t come: {holder}`
  call                        | `Call this crew`
  reserves                    | `Next in line`
  unavailable                 | `Not available`
  resting(date: Date)         | `Resting, for the workday of {date, date, medium}`
  put_back                    | `Put back`
  put_back_whom(holder: Text) | `Put back {holder}`
}

Say is translated

const reserves_shown = 3

pub view CallScreen() at "/crew" in Layout {
  var date: Date? = crew.usual_request(desk.book, desk.today).date
  var size: Int? = crew.usual_request(desk.book, desk.today).size
  var kind = Kind.road
  var place = ""

  <title>{say(:title)}</title>
  <header><hgroup><h1>{say(:title)}</h1><p>{say(:subtitle)}</p></hgroup></header>
  <div class="plan">
    <div class="card stack">
      <h2>{say(:job)}</h2>
      <JobFields date={edit @date} kind={edit @kind} place={edit @place}/>
      <label>{say(:size)} <input type="number" min="1" value={edit @size}/></label>
    </div>
    <Outcome date={@date} size={@size} job={Job { kind: @kind, place: names.tidy(@place) }}/>
  </div>
}

// The proposal, or what the job still lacks.
view Outcome(date: Date?, size: Int?, job: Job) {
  if date is some(chosen) and chosen >= desk.today {
    if desk.book.workdays.has(chosen) {
      <p class="alert warning">
        <span>
          "{refusals.explain(:date_is_taken)} "<a href="/workdays/{chosen}">{say(:open_it)}</a>
        </span>
      </p>
    } else {
      // Who can't come depends on the day, so a new date starts afresh.
      <Proposed key={chosen} date={chosen} size={Size.of(size else 0) else 0} job={job}/>
    }
  } else {
    <p class="alert warning">{say(:needs_date)}</p>
  }
}

view Proposed(date: Date, size: Size, job: Job) {
  var passed_over = Set<HouseholdId>()

  live request = Request { date, size, today: desk.today, passed_over: @passed_over }
  live proposal = crew.propose(desk.book, @request)

  fn call_crew() {
    called = @proposal.crew.map(candidate => candidate.id)
    desk.schedule(date, job, called) catch refusal { return refusals.announce(refusal) }
    router.push("/workdays/{date}")
  }

  <div class="stack">
    <hgroup><h2>{say(:proposed(date))}</h2><p>{say(:as_of)}</p></hgroup>
    if size == 0 {
      <p class="alert warning">{say(:needs_size)}</p>
    } else if @proposal.crew.size < size {
      <p class="alert warning">{say(:short(@proposal.crew.size))}</p>
    }
    <ol class="list crew" tabindex="-1">
      for candidate in @proposal.crew {
        <Member candidate={candidate} on.pass_over={@passed_over.add(candidate.id)}/>
      }
    </ol>
    <div>
      <button class="primary" disabled={@proposal.crew.is_empty()} on.click={call_crew()}>
        <Icon name={icons.megaphone}/>{say(:call)}
      </button>
    </div>
    <div class="columns others">
      <Reserves reserves={@proposal.reserves}/>
      <Unavailable request={@request} on.put_back={@passed_over.swap_remove(value)}/>
    </div>
  </div>
}

view Member(candidate: Candidate, on.pass_over) {
  holder = desk.book.holder_of(candidate.id)

  <li>
    <div>
      <b>{holder}</b>
      <small>
        if candidate.last_worked is some(date) {
          {say(:last_worked(date))}
        } else {
          {say(:never_worked)}
        }
      </small>
      if not candidate.waiting.is_empty() {
        <small>
          {say(:waiting(locale.list(candidate.waiting.map(date => locale.date(date)))))}
        </small>
      }
    </div>
    <StandingText behind={candidate.behind}/>
    <button class="small" aria-label={say(:pass_over(holder))} on.click={on.pass_over()}>
      {say(:cannot_come)}
    </button>
  </li>
}

view Reserves(reserves: List<Candidate>) {
  if not reserves.is_empty() {
    <div>
      <h3>{say(:reserves)}</h3>
      <ul class="list reserves">
        for candidate in reserves[..min(reserves_shown, reserves.size)] {
          <li>
            <div>
              {desk.book.holder_of(candidate.id)}<small>{words.standing(candidate.behind)}</small>
            </div>
          </li>
        }
      </ul>
    </div>
  }
}

// Those who aren't members on the day need no explaining.
fn explain(obstacle: Obstacle) -> Text? {
  match obstacle {
    :not_a_member => none
    :absent(reason) => words.reason(reason)
    :resting(date) => say(:resting(date))
    :passed_over => say(:cannot_come)
  }
}

view Unavailable(request: Request, on.put_back: HouseholdId) {
  live reasons = desk.book.households.filter_map((id, _) => {
    some((id, try explain(try crew.obstacle(desk.book, id, request))))
  })

  if not @reasons.is_empty() {
    <div>
      <h3>{say(:unavailable)}</h3>
      <ul class="list unavailable" tabindex="-1">
        for (id, reason) in @reasons key id {
          holder = desk.book.holder_of(id)
          <li>
            <div>{holder}<small>{reason}</small></div>
            if request.passed_over.has(id) {
              <button
                class="small"
                aria-label={say(:put_back_whom(holder))}
                on.click={on.put_back(id)}
              >
                {say(:put_back)}
              </button>
            }
          </li>
        }
      </ul>
    </div>
  }
}
