// Every workday in the book, the latest first.
import fields
import icons { Icon }
import locale
import messages
import time { Date }
import extra/data_table
import ../book/workday { Job, Workday }
import ../desk
import ../forms/workday_form { WorkdayForm }
import ../layout { Layout }
import ../parts/kind_icon { KindIcon }
import ../words

table Say             | text: Literal? {
  title               | `Workdays`
  subtitle            | `Open one to take its roll, or to correct it.`
  add                 | `Log a workday`
  search              | `Find a workday`
  no_workdays         | `No workday has been logged yet.`
  date                | `Date`
  job                 | `Job`
  called              | `Called`
  given               | `Days given`
  roll                | `Roll`
  upcoming            | `Coming up`
  not_taken           | `Not taken`
  awaited(count: Int) | `{count} to mark`
  taken               | `Taken`
}

Say is translated

data Row { date: Date, job: Text, called: Int, given: Int }

Row is fields.Fields

fn row_for(date: Date, workday: Workday) -> Row {
  Row {
    date,
    job: words.job(workday.job),
    called: workday.called.size,
    given: workday.days_given(),
  }
}

pub view WorkdayList() at "/workdays" in Layout {
  var is_adding = false

  live columns = [
    data_table.column("job", say(:job)),
    data_table.column("date", say(:date)),
    data_table.column("called", say(:called), searchable: false),
    data_table.column("given", say(:given), searchable: false),
    data_table.column("roll", say(:roll), cell_class: "card-top", has_data: false),
  ]
  live table = data_table.table(
    desk.book.workdays.map(row_for),
    row => "{row.date}",
    @columns,
    default_sort: "-date",
  )

  <title>{say(:title)}</title>
  <header>
    <hgroup><h1>{say(:title)}</h1><p>{say(:subtitle)}</p></hgroup>
    <button class="primary" on.click={@is_adding = true}>
      <Icon name={icons.plus}/>{say(:add)}
    </button>
  </header>
  <div class="stack">
    <data_table.Search table={@table} label={say(:search)}/>
    <data_table.Table table={@table} label={say(:title)} empty={say(:no_workdays)}>
      view cell(row, field) {
        workday = desk.book.workdays.get(row.date) else return
        match field {
          "job" => <a class="row-link job" href="/workdays/{row.date}">
            <KindIcon kind={workday.job.kind}/>{row.job}
          </a>
          "date" => "{locale.date(row.date)}"
          "roll" => <RollStatus date={row.date} workday={workday}/>
          else => "{@table.cell_text(row, field)}"
        }
      }
    </data_table.Table>
    <data_table.Footer table={@table}/>
  </div>
  if @is_adding {
    <WorkdayForm editing={none} job={Job { kind: :road }} on.close={@is_adding = false}/>
  }
}

view RollStatus(date: Date, workday: Workday) {
  awaited = workday.awaited().size

  if desk.book.is_upcoming(date, desk.today) {
    <span class="badge primary">{say(:upcoming)}</span>
  } else if awaited > 0 {
    <span class="badge warning">{say(:awaited(awaited))}</span>
  } else if workday.marks.is_empty() {
    <span class="badge warning">{say(:not_taken)}</span>
  } else {
    <span class="muted">{say(:taken)}</span>
  }
}
