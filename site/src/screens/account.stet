// A year's account, to print and to read aloud at the assembly.
import icons { Icon }
import locale
import messages
import time { Date, Year }
import ../book/summary { Line, Summary }
import ../desk
import ../forms/dispute_form { DisputeForm }
import ../layout { Layout }
import ../parts/disputes { Disputes, disputes_of }
import ../parts/year_picker { YearPicker }
import ../wording/account
import ../wording/rules

table Say                     | text: Literal? {
  title                       | `Account`
  subtitle                    | `To print and read aloud. Mark a figure as disputed, and its dates are added.`
  print                       | `Print`
  heading(year: Text)         | `Account of faenas for {year}`
  through(date: Date)         | `Counted up to {date, date, long}`
  unmarked(count: Int)        | `{count, plural, one {# roll isn’t} other {# rolls aren’t}} finished, so some days may be missing.`
  households                  | `The households`
  secretary                   | `Secretary`
  president                   | `President of the assembly`
  dispute                     | `Dispute`
  dispute_whose(holder: Text) | `Dispute: {holder}`
  in_dispute                  | `In dispute: see below.`
}

Say is translated

// In January, the assembly is likelier to want the year that has just ended.
fn usual_year() -> Year {
  year = if desk.today.month == 1 { desk.today.year - 1 } else { desk.today.year }
  year_picker.known(year) else desk.book.charter.first_year
}

pub view AccountScreen(edit year: Int? = none) at "/account" in Layout {
  live shown_year = year_picker.known(@year) else usual_year()

  <title>"{say(:heading("{@shown_year}"))} · {desk.book.village}"</title>
  <header class="screen-only">
    <hgroup><h1>{say(:title)}</h1><p>{say(:subtitle)}</p></hgroup>
    <YearPicker year={@shown_year} on.pick={@year = value}/>
    <button class="primary" on.click={Window.print()}>
      <Icon name={icons.printer}/>{say(:print)}
    </button>
  </header>
  <Sheet totals={summary.of_year(desk.book, @shown_year, desk.today)}/>
}

fn by_name(lines: [Line]) -> List<Line> {
  var sorted: List<Line> = lines
  locale.sort_by(edit sorted, line => desk.book.holder_of(line.id))
  sorted
}

view Sheet(totals: Summary) {
  live lines = by_name(totals.lines)
  live unfinished =
    summary.unfinished_rolls(desk.book, totals.through).count(date => date.year == totals.year)

  <article class="sheet">
    <hgroup>
      <p class="village">{desk.book.village}</p>
      <h2>{say(:heading("{totals.year}"))}</h2>
      <p>{say(:through(totals.through))}</p>
    </hgroup>
    <p class="rules">{rules.sentences(desk.book.charter.rules_for(totals.year)).join(" ")}</p>
    <p class="overview">
      {account.overview(desk.book, totals)}
      if @unfinished > 0 { " {say(:unmarked(@unfinished))}" }
    </p>
    <h3>{say(:households)}</h3>
    <ol class="lines">
      for line in @lines { <HouseholdLine line={line} through={totals.through}/> }
    </ol>
    <Disputes lines={@lines} through={totals.through}/>
    <div class="signatures"><span>{say(:secretary)}</span><span>{say(:president)}</span></div>
  </article>
}

view HouseholdLine(line: Line, through: Date) {
  var is_disputing = false

  holder = desk.book.holder_of(line.id)

  <li>
    <p>
      <b>{holder}</b>
      " {account.household(desk.book, line, through)} "
      if not disputes_of(line).is_empty() { <a href="#disputes"><em>{say(:in_dispute)}</em></a> }
    </p>
    <div class="screen-only">
      <button
        class="small"
        aria-label={say(:dispute_whose(holder))}
        on.click={@is_disputing = true}
      >
        {say(:dispute)}
      </button>
      if @is_disputing {
        <DisputeForm line={line} on.close={@is_disputing = false}/>
      }
    </div>
  </li>
}
