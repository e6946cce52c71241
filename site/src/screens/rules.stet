// The assembly's rules, as they've stood through the years.
import icons { Icon }
import locale
import messages
import time { Date }
import ../book/charter { Era, Rules, months }
import ../desk
import ../forms/amendment_form { AmendmentForm }
import ../forms/form_dialog { FormDialog }
import ../layout { Layout }
import ../parts/kept_days { KeptDays }
import ../refusals
import ../wording/rules

table Say                       | text: Literal? {
  title                         | `The assembly’s rules`
  subtitle                      | `Each year is counted by its own rules. Once a year is over, they’re fixed.`
  add                           | `Record new rules`
  onward(year: Text)            | `From {year}`
  span(first: Text, last: Text) | `{first} to {last}`
  agreed_on(date: Date)         | `Agreed on {date, date, long}`
  first_rules                   | `The rules that the book began with`
  in_force                      | `In force`
  to_come                       | `Still to come`
  over                          | `Fixed`
  withdraw                      | `Withdraw`
  withdraw_year(year: Text)     | `Withdraw the rules for {year}`
  withdraw_question(year: Text) | `Withdraw the rules for {year}?`
  goes_back(year: Text)         | `{year} would go back to these rules:`
  withdraw_accept               | `Withdraw the rules`
  due_dates                     | `Days that fall due on the first of each month`
}

Say is translated

pub view RulesScreen() at "/rules" in Layout {
  var is_adding = false

  <title>{say(:title)}</title>
  <header>
    <hgroup><h1>{say(:title)}</h1><p>{say(:subtitle)}</p></hgroup>
    <button class="primary" on.click={@is_adding = true}>
      <Icon name={icons.plus}/>{say(:add)}
    </button>
  </header>
  <ol class="eras" tabindex="-1">
    for era in desk.book.charter.eras().reversed() key era.first_year { <EraCard era={era}/> }
  </ol>
  if @is_adding { <AmendmentForm on.close={@is_adding = false}/> }
}

fn years_of(era: Era) -> Text {
  last = era.last_year else return say(:onward("{era.first_year}"))
  if last == era.first_year { "{last}" } else { say(:span("{era.first_year}", "{last}")) }
}

view EraCard(era: Era) {
  // The rules that are to be withdrawn, until the secretary has answered.
  var asked: Rules? = none

  live earlier = desk.book.charter.rules_for(era.first_year - 1)

  fn withdraw(seen: Rules) {
    @asked = none
    desk.withdraw(era.first_year, seen) catch refusal { refusals.announce(refusal) }
  }

  this_year = desk.today.year

  <li class="card era">
    <div class="stack">
      <hgroup>
        <h2>{years_of(era)}</h2>
        <p>
          if era.agreed_on is some(date) { {say(:agreed_on(date))} } else { {say(:first_rules)} }
        </p>
      </hgroup>
      <div class="row">
        if era.first_year > this_year {
          <span class="badge primary">{say(:to_come)}</span>
        } else if (era.last_year else this_year) >= this_year {
          <span class="badge success">{say(:in_force)}</span>
        } else {
          <span class="badge"><Icon name={icons.lock}/>{say(:over)}</span>
        }
        if era.agreed_on is not none and era.first_year >= this_year {
          <button
            class="small"
            aria-label={say(:withdraw_year("{era.first_year}"))}
            on.click={@asked = era.rules}
          >
            {say(:withdraw)}
          </button>
          if @asked is some(seen) {
            <FormDialog
              title={say(:withdraw_question("{era.first_year}"))}
              accept={say(:withdraw_accept)}
              problem={none}
              on.accept={withdraw(seen)}
              on.close={@asked = none}
            >
              <p>{say(:goes_back("{era.first_year}"))}</p>
              <Terms agreed={@earlier}/>
              <KeptDays year={era.first_year} rules={@earlier}/>
            </FormDialog>
          }
        }
      </div>
    </div>
    <div class="stack">
      <Terms agreed={era.rules}/>
      <DueDates agreed={era.rules}/>
    </div>
  </li>
}

view Terms(agreed: Rules) {
  <ul class="terms">
    for sentence in rules.sentences(agreed) { <li>{sentence}</li> }
  </ul>
}

view DueDates(agreed: Rules) {
  <figure>
    <figcaption>{say(:due_dates)}</figcaption>
    <dl class="due-dates">
      for month in months {
        <div class.is-due={agreed.days_due_in(month) > 0}>
          <dt>{locale.month_name(month, short: true)}</dt>
          <dd>"{agreed.days_due_in(month)}"</dd>
        </div>
      }
    </dl>
  </figure>
}
