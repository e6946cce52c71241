// The dated entries of one household's year, with its standing after each.
import fields
import locale
import messages
import extra/data_table
import ../book/household { HouseholdId }
import ../book/ledger { Entry, Statement }
import ../desk
import ../words
import ./standing { StandingText }

table Say                     | text: Literal? {
  entries                     | `Entries`
  date                        | `Date`
  what                        | `Entry`
  owed                        | `Owed`
  given                       | `Given`
  settled                     | `Settled`
  standing                    | `Standing`
  carried                     | `Carried in`
  due                         | `The month’s share fell due`
  waived(reason: Text)        | `{reason}, so nothing fell due`
  came(job: Text)             | `Came · {job}`
  sent(name: Text, job: Text) | `Sent {name} · {job}`
  missed(job: Text)           | `Missed · {job}`
  pardoned(job: Text)         | `Excused · {job}`
}

Say is translated

data Row {
  position: Int,
  date: Text,
  what: Text,
  owed: Int?,
  given: Int?,
  settled: Int?,
  behind: Int,
}

Row is fields.Fields

fn describe(id: HouseholdId, entry: Entry) -> Text {
  job = words.job_on(desk.book, entry.date)
  match entry.event {
    :due => say(:due)
    :waived(reason) => say(:waived(words.reason(reason)))
    :worked(worker) if worker == :holder(id) => say(:came(job))
    :worked(worker) => say(:sent(desk.book.name_of(worker), job))
    :missed => say(:missed(job))
    :pardoned => say(:pardoned(job))
    :settled(settlement) => words.settlement(settlement)
  }
}

fn unless_zero(days: Int) -> Int? {
  if days == 0 { none } else { days }
}

fn rows_for(id: HouseholdId, statement: Statement) -> List<Row> {
  var behind = statement.carried
  var rows: List<Row> = [
    Row {
      position: 0,
      date: "{statement.year}",
      what: say(:carried),
      owed: none,
      given: none,
      settled: none,
      behind,
    },
  ]
  for entry in statement.entries {
    behind += entry.owed - entry.given - entry.settled()
    rows.push(Row {
      position: rows.size,
      date: locale.date(entry.date, :month_and_day),
      what: describe(id, entry),
      owed: unless_zero(entry.owed),
      given: unless_zero(entry.given),
      settled: unless_zero(entry.settled()),
      behind,
    })
  }

  rows
}

pub view EntryTable(id: HouseholdId, statement: Statement) {
  // The running standing makes sense only in order of date, so the columns don't sort.
  live columns = [
    data_table.column("date", say(:date), sortable: false, width: 100),
    data_table.column("what", say(:what), sortable: false, cell_class: "wrap"),
    data_table.column("owed", say(:owed), sortable: false, width: 90, cell_class: "wide-only"),
    data_table.column("given", say(:given), sortable: false, width: 90, cell_class: "wide-only"),
    data_table.column(
      "settled",
      say(:settled),
      sortable: false,
      width: 100,
      cell_class: "wide-only",
    ),
    data_table.column(
      "behind",
      say(:standing),
      sortable: false,
      width: 170,
      cell_class: "card-top",
    ),
  ].filter(column => column.field != "settled" or statement.settled() > 0)
  live table =
    data_table.table(rows_for(id, statement), row => "{row.position}", @columns, is_paged: false)

  <data_table.Table table={@table} label={say(:entries)}>
    view cell(row, field) {
      if field == "behind" {
        <StandingText behind={row.behind}/>
      } else {
        "{@table.cell_text(row, field)}"
      }
    }
  </data_table.Table>
}
