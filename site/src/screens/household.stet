// One household: its years at a glance, and the dates behind each figure.
import messages
import time { Date }
import ../book/household { Household, HouseholdId, age_on }
import ../desk
import ../layout { Layout }
import ../parts/entries { EntryTable }
import ../parts/standing { ReasonBadge, StandingText }
import ../parts/year_bands { YearBands }
import ../parts/missing { Missing }

table Say            | text: Literal? {
  age(years: Int)    | `Aged {years}`
  joined(date: Date) | `Member from {date, date, long}`
  left(date: Date)   | `Last day {date, date, long}`
  years              | `Year by year`
  no_years           | `This household’s first year hasn’t begun.`
  dates(year: Text)  | `The dates behind {year}`
}

Say is translated

pub view HouseholdScreen(id: HouseholdId) at "/households/{id}" in Layout {
  if desk.book.households.get(id) is some(household) {
    <title>{household.details.holder}</title>
    <Heading id={id} household={household}/>
    <Years id={id} household={household}/>
  } else {
    <Missing/>
  }
}

fn facts(household: Household) -> Text {
  details = household.details
  var known = List<Text>()
  if not details.barrio.is_empty() { known.push(details.barrio) }
  if details.born is some(born) and details.left is none {
    known.push(say(:age(age_on(born, desk.today))))
  }

  known.push(say(:joined(details.joined)))
  if details.left is some(left) { known.push(say(:left(left))) }
  known.join(" · ")
}

view Heading(id: HouseholdId, household: Household) {
  live rules = desk.book.charter.rules_for(desk.today.year)

  <header>
    <hgroup>
      <h1>{household.details.holder}</h1>
      <p>{facts(household)}</p>
    </hgroup>
  </header>
  <p class="row today">
    <StandingText behind={desk.book.behind_on(id, desk.today)}/>
    if household.is_member_on(desk.today)
        and household.absence_on(desk.today, @rules) is some(reason) {
      <ReasonBadge reason={reason}/>
    }
  </p>
}

view Years(id: HouseholdId, household: Household) {
  var picked: Int? = none

  live statements = desk.book.statements(id, desk.today).filter(statement => {
    statement.year >= household.details.joined.year or not statement.entries.is_empty()
  })

  live shown = @statements.last_where(statement => statement.year <= (@picked else statement.year))

  if @shown is some(shown) {
    <section>
      <h2>{say(:years)}</h2>
      <YearBands id={id} statements={@statements} picked={shown.year} on.pick={@picked = value}/>
    </section>
    <section>
      <h2>{say(:dates("{shown.year}"))}</h2>
      <EntryTable id={id} statement={shown}/>
    </section>
  } else {
    <p class="empty">{say(:no_years)}</p>
  }
}
