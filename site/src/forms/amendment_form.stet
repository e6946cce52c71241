// Records the rules that an assembly has agreed.
import messages
import time { Date }
import ../book/charter { Amendment, Rules }
import ../desk
import ../parts/kept_days { KeptDays }
import ../refusals
import ./form_dialog { FormDialog }
import ./rules_fields { RulesDraft, RulesFields }

table Say               | text: Literal? {
  title                 | `Record new rules`
  accept                | `Adopt the rules`
  agreed_on             | `Agreed in assembly on`
  from                  | `In force from January of`
  needs_date            | `Give the date of the assembly.`
  next_year(year: Text) | `No figure before {year} will change.`
  this_year(year: Text) | `All of {year} will be worked out again, from January. No earlier year will change.`
  replaces(year: Text)  | `These take the place of the rules that were agreed for {year}.`
}

Say is translated

pub view AmendmentForm(on.close) {
  // Another tab may change the book's rules while this is open.
  var seen = copy desk.book.charter
  var year = desk.today.year + 1
  var agreed_on: Date? = desk.today
  var draft = RulesDraft.of(desk.book.charter.rules_for(desk.today.year + 1))
  var problem: Text? = none

  live typed: Rules? = some(@draft.rules()) catch _ { none }

  fn pick_year(picked: Int) {
    @draft.rebase(@seen.rules_for(@year), @seen.rules_for(picked))
    @year = picked
  }

  fn submit() {
    date = @agreed_on else {
      @problem = say(:needs_date)
      return
    }

    rules = @draft.rules() catch bad {
      @problem = bad.problem
      return
    }

    desk.amend(@year, @seen.rules_for(@year), Amendment { rules, agreed_on: date }) catch refusal {
      @problem = refusals.explain(refusal)
      return
    }

    on.close()
  }

  <FormDialog
    title={say(:title)}
    accept={say(:accept)}
    problem={@problem}
    on.accept={submit()}
    on.close={on.close()}
  >
    <div class="pair">
      <label>{say(:agreed_on)} <input type="date" value={edit @agreed_on}/></label>
      <label>
        {say(:from)}
        <select value={@year} on.change={pick_year(value)}>
          for year in desk.today.year..=desk.today.year + 2 {
            <option value="{year}">"{year}"</option>
          }
        </select>
      </label>
    </div>
    <RulesFields draft={edit @draft}/>
    <p class="muted">
      if @year == desk.today.year {
        {say(:this_year("{@year}"))}
      } else {
        {say(:next_year("{@year}"))}
      }
      if desk.book.charter.amendments.has(@year) { " {say(:replaces("{@year}"))}" }
    </p>
    if @typed is some(rules) { <KeptDays year={@year} rules={rules}/> }
  </FormDialog>
}
