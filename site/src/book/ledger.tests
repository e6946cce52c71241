import ./charter { Amendment }
import ./fixtures { day, holder, period, quota_of }
import ./household { Details, Period }
import ./workday { Job, Workday }

fn marked(marks: [(Str, Mark)]) -> Workdays {
  Map.of(marks, ((date, mark)) => {
    var workday = Workday(Job { kind: :road }, [])
    workday.mark(1, mark)
    (day(date), workday)
  })
}

// Each year as (carried, owed, given, behind), for a village that asks four days a year.
fn figures(household: Household, workdays: Workdays, through: Str) -> List<(Int, Int, Int, Int)> {
  statements(1, household, Charter(2024, quota_of(4)), workdays, day(through))
    .map(year => (year.carried, year.owed(), year.given(), year.behind()))
}

test "each year's standing is carried into the next" {
  ana = Household { details: Details { ..holder("Ana"), opening: 2 } }
  workdays = marked([
    ("2025-03-02", :came),
    ("2024-02-04", :sent(:named("Beto"))),
    ("2024-06-09", :missed),
    ("2025-01-05", :pardoned),
    ("2025-04-02", :came),
  ])

  expect figures(ana, workdays, "2025-04-01") == [(2, 5, 1, 6), (6, 2, 1, 7)]
  expect figures(ana, workdays, "2025-03-31") == [(2, 5, 1, 6), (6, 1, 1, 6)]
  expect figures(ana, workdays, "2023-12-31") == []
}

test "an office stops both the quota and fines, and work during it still counts" {
  periods: List<Period> = [period(:office, "2024-04-01", "2024-09-30")]
  ana = Household { details: holder("Ana"), periods }
  workdays = marked([("2024-05-05", :missed), ("2024-08-04", :came)])
  entries = year_entries(1, ana, quota_of(4), workdays, 2024, day("2024-12-31"))
  expect entries == [
    Entry { date: day("2024-01-01"), event: :due, owed: 1 },
    Entry { date: day("2024-04-01"), event: :waived(:office) },
    Entry { date: day("2024-05-05"), event: :pardoned },
    Entry { date: day("2024-07-01"), event: :waived(:office) },
    Entry { date: day("2024-08-04"), event: :worked(:holder(1)), given: 1 },
    Entry { date: day("2024-10-01"), event: :due, owed: 1 },
  ]
}

test "a household owes only while it's a member, and goes on owing while it's away" {
  details = Details { holder: "Ana", joined: day("2024-04-02"), left: day("2025-04-01") }
  ana = Household { details, periods: [period(:away, "2024-01-01", "")] }
  expect figures(ana, Map(), "2026-12-31") == [(0, 2, 0, 2), (2, 2, 0, 4), (4, 0, 0, 4)]
}

test "raising the age of exemption doesn't charge for the years before" {
  ana = Household { details: Details { ..holder("Ana"), born: day("1959-06-15") } }
  var charter = Charter(2024, quota_of(4))
  rules = Rules { ..quota_of(12), excused_age: 70 }
  charter.amend(2026, Amendment { rules, agreed_on: day("2026-01-11") }, day("2026-01-11"))
  expect statements(1, ana, charter, Map(), day("2026-12-31")).map(year => year.owed())
    == [2, 0, 12]
}

test "settled days come off the standing from their date, and aren't days given" {
  payment = Settlement { date: day("2024-07-01"), days: 2, means: :payment(150, "") }
  settlements: List<Settlement> = [
    Settlement { date: day("2025-04-02"), days: 1, means: :forgiveness("Ill") },
    payment,
    payment,
  ]
  ana = Household { details: Details { ..holder("Ana"), opening: 2 }, settlements }
  expect figures(ana, Map(), "2024-06-30") == [(2, 2, 0, 4)]
  expect figures(ana, Map(), "2024-07-01") == [(2, 3, 0, 1)]
  expect figures(ana, Map(), "2025-04-01") == [(2, 4, 0, 2), (2, 2, 0, 4)]
  expect statements(1, ana, Charter(2024, quota_of(4)), Map(), day("2025-04-02"))
      .map(year => (year.paid(), year.pesos(), year.forgiven(), year.behind()))
    == [(4, 600, 0, 2), (0, 0, 1, 3)]
}
