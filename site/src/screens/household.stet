// One household: its years at a glance, and the dates behind each figure.
import icons { Icon }
import messages
import router
import time { Date }
import widgets/dialog
import ../book/evidence
import ../book/household { Household, HouseholdId, age_on }
import ../desk
import ../forms/household_form { HouseholdForm }
import ../layout { Layout }
import ../parts/entries { EntryTable }
import ../parts/missing { Missing }
import ../parts/periods { Periods }
import ../parts/settlements { Settlements }
import ../parts/standing { ReasonBadge, StandingText }
import ../parts/year_bands { YearBands }
import ../refusals
import ../wording/account
import ../words

table Say                     | text: Literal? {
  age(years: Int)             | `Aged {years}`
  joined(date: Date)          | `Member from {date, date, long}`
  left(date: Date)            | `Last day {date, date, long}`
  years                       | `Year by year`
  no_years                    | `This household’s first year hasn’t begun.`
  dates(year: Text)           | `The dates behind {year}`
  edit_details                | `Edit`
  remove                      | `Remove`
  remove_question(name: Text) | `Remove {name} from the book?`
  remove_detail               | `This is for a household that was entered by mistake. If it has left, give it a last day instead.`
  remove_accept               | `Remove the household`
}

Say is translated

pub view HouseholdScreen(id: HouseholdId) at "/households/{id}" in Layout {
  if desk.book.households.get(id) is some(household) {
    <title>{household.details.holder}</title>
    <Heading id={id} household={household}/>
    <Excesses id={id} household={household}/>
    <Years id={id} household={household}/>
    <Settlements id={id} settlements={household.settlements}/>
    <Periods id={id} periods={household.periods}/>
  } else {
    <Missing/>
  }
}

fn facts(household: Household) -> Text {
  details = household.details
  var known = List<Text>()
  if not details.barrio.is_empty() { known.push(details.barrio) }
  if details.born is some(born) and details.left is none {
    known.push(say(:age(age_on(born, desk.today))))
  }

  known.push(say(:joined(details.joined)))
  if details.left is some(left) { known.push(say(:left(left))) }
  if words.usually_sends(desk.book, details) is some(habit) { known.push(habit) }
  known.join(" · ")
}

action remove(id: HouseholdId, seen: Household) {
  skip if running

  is_sure = await dialog.confirm(
    say(:remove_question(desk.book.holder_of(id))),
    detail: say(:remove_detail),
    accept: say(:remove_accept),
    is_destructive: true,
  )
  if not is_sure { return }
  desk.unregister(id, seen) catch refusal { return refusals.announce(refusal) }

  router.replace("/")
}

view Heading(id: HouseholdId, household: Household) {
  var is_editing = false

  live rules = desk.book.charter.rules_for(desk.today.year)

  <header>
    <hgroup>
      <h1>{household.details.holder}</h1>
      <p>{facts(household)}</p>
    </hgroup>
    if not desk.book.has_history(id) {
      <button class="ghost" on.click={remove(id, household)}>{say(:remove)}</button>
    }
    <button on.click={@is_editing = true}><Icon name={icons.pencil}/>{say(:edit_details)}</button>
  </header>
  if @is_editing {
    <HouseholdForm id={id} details={household.details} on.close={@is_editing = false}/>
  }
  <p class="row today">
    <StandingText behind={desk.book.behind_on(id, desk.today)}/>
    " "
    if household.absence_on(desk.today, @rules) is some(reason) {
      <ReasonBadge reason={reason}/>
    }
  </p>
}

view Excesses(id: HouseholdId, household: Household) {
  for at, excess in evidence.excesses(desk.book, id, household.settlements) key at {
    <p class="alert warning excess">{account.point_out(excess)}</p>
  }
}

view Years(id: HouseholdId, household: Household) {
  var picked: Int? = none

  live statements = desk.book.statements(id, desk.today).filter(statement => {
    statement.year >= household.details.joined.year or not statement.entries.is_empty()
  })

  live shown = @statements.last_where(statement => statement.year <= (@picked else statement.year))

  if @shown is some(shown) {
    <section>
      <h2>{say(:years)}</h2>
      <YearBands id={id} statements={@statements} picked={shown.year} on.pick={@picked = value}/>
    </section>
    <section>
      <h2>{say(:dates("{shown.year}"))}</h2>
      <EntryTable id={id} statement={shown}/>
    </section>
  } else {
    <p class="empty">{say(:no_years)}</p>
  }
}
