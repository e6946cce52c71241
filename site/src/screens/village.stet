// The first screen: how every household stands.
import fields
import icons { Icon }
import messages
import time { Date }
import extra/data_table
import ../book/household { Details, Reason }
import ../book/summary { Line, Membership, Summary }
import ../desk
import ../forms/household_form { HouseholdForm }
import ../layout { Layout }
import ../parts/agenda { Agenda }
import ../parts/standing { ReasonBadge, StandingBar }
import ../parts/year_picker { YearPicker }
import ../words

table Say                       | text: Literal? {
  title                         | `Households`
  as_of(date: Date)             | `How each household stands on {date, date, long}`
  workdays_held(year: Text)     | `Workdays in {year}`
  days_given(year: Text)        | `Days given in {year}`
  days_behind                   | `Days still owed`
  households_behind             | `Households behind`
  out_of(part: Int, whole: Int) | `{part} of {whole}`
  household                     | `Household`
  left(date: Date)              | `Last day {date, date, medium}`
  carried                       | `Carried in`
  owed                          | `Owed`
  given                         | `Given`
  settled                       | `Settled`
  standing                      | `Standing`
  search                        | `Find a household`
  no_households                 | `There are no households in this year.`
  add                           | `Add a household`
  others(count: Int)            | `{count} more in the register`
  others_hint                   | `These households had left before this year, or hadn’t yet joined.`
}

Say is translated

data Row {
  id: Int,
  holder: Text,
  barrio: Text,
  absence: Reason?,
  membership: Membership,
  carried: Int,
  owed: Int,
  given: Int,
  settled: Int,
  behind: Int,
}

Row is fields.Fields

pub view Village(edit year: Int? = none) at "/" in Layout {
  var is_adding = false

  live shown_year = year_picker.known(@year) else max(desk.today.year, desk.book.charter.first_year)
  live totals = summary.of_year(desk.book, @shown_year, desk.today)

  <title>"{say(:title)} · {desk.book.village}"</title>
  <header>
    <hgroup>
      <h1>{desk.book.village}</h1>
      <p>{say(:as_of(@totals.through))}</p>
    </hgroup>
    <YearPicker year={@shown_year} on.pick={@year = value}/>
    <button on.click={@is_adding = true}><Icon name={icons.plus}/>{say(:add)}</button>
  </header>
  if @shown_year == desk.today.year { <Agenda/> }
  <Totals totals={@totals}/>
  <Standings totals={@totals}/>
  <Unlisted totals={@totals}/>
  if @is_adding {
    <HouseholdForm
      id={none}
      details={Details { holder: "", joined: desk.today }}
      on.close={@is_adding = false}
    />
  }
}

view Totals(totals: Summary) {
  <dl class="stats">
    <div>
      <dt>{say(:workdays_held("{totals.year}"))}</dt><dd>"{totals.dates_held(desk.book).size}"</dd>
    </div>
    <div><dt>{say(:days_given("{totals.year}"))}</dt><dd>"{totals.days_given()}"</dd></div>
    <div><dt>{say(:days_behind)}</dt><dd>"{totals.days_behind()}"</dd></div>
    <div>
      <dt>{say(:households_behind)}</dt>
      <dd>{say(:out_of(totals.households_behind(), totals.member_count()))}</dd>
    </div>
  </dl>
}

fn row_for(line: Line, through: Date) -> Row {
  (household, statement) = (desk.book.households[line.id], line.statement)
  Row {
    id: line.id,
    holder: household.details.holder,
    barrio: household.details.barrio,
    absence: household.absence_on(through, desk.book.charter.rules_for(through.year)),
    membership: line.membership,
    carried: statement.carried,
    owed: statement.owed(),
    given: statement.given(),
    settled: statement.settled(),
    behind: statement.behind(),
  }
}

view Standings(totals: Summary) {
  var query = data_table.Query { page_size: 100 }

  live rows = totals.lines.map(line => row_for(line, totals.through))
  live scale = @rows.map(row => row.behind.abs()).max() else 0
  live has_settled = @rows.any(row => row.settled > 0)

  // A phone usually shows just the standing. Days settled need the other figures to add up with.
  live figure: HtmlName = if @has_settled { "figure" } else { "wide-only" }
  live columns = [
    data_table.column("holder", say(:household), cell_class: "wrap", also_shows: ["barrio"]),
    data_table.column("carried", say(:carried), cell_class: @figure, searchable: false),
    data_table.column("owed", say(:owed), cell_class: @figure, searchable: false),
    data_table.column("given", say(:given), cell_class: @figure, searchable: false),
    data_table.column("settled", say(:settled), cell_class: @figure, searchable: false),
    data_table.column("behind", say(:standing), cell_class: "card-top", searchable: false),
  ].filter(column => column.field != "settled" or @has_settled)
  live table = data_table.table(
    @rows,
    row => "{row.id}",
    @columns,
    @query,
    default_sort: "-behind",
    on.query: @query = value,
  )

  <div class="stack">
    <data_table.Search table={@table} label={say(:search)}/>
    <data_table.Table table={@table} label={say(:title)} empty={say(:no_households)}>
      view cell(row, field) {
        match field {
          "holder" => <Holder row={row}/>
          "carried" => "{words.short_standing(row.carried)}"
          "behind" => <StandingBar behind={row.behind} scale={@scale}/>
          else => "{@table.cell_text(row, field)}"
        }
      }
    </data_table.Table>
    if @table.page_count > 1 { <data_table.Footer table={@table}/> }
  </div>
}

view Holder(row: Row) {
  <span class="holder">
    <a class="row-link holder-name" href="/households/{row.id}">{row.holder}</a>
    " "
    <small class="muted">"{row.barrio} "</small>
    if row.absence is some(reason) { <ReasonBadge reason={reason}/> }
    if row.membership is :left(date) { <span class="badge">{say(:left(date))}</span> }
  </span>
}

view Unlisted(totals: Summary) {
  live ids = desk.book.households.keys().filter(id => not totals.lines.any(line => line.id == id))

  if not @ids.is_empty() {
    <details>
      <summary>{say(:others(@ids.size))}</summary>
      <p class="muted">{say(:others_hint)}</p>
      <ul>
        for id in @ids {
          <li><a href="/households/{id}">{desk.book.holder_of(id)}</a></li>
        }
      </ul>
    </details>
  }
}
