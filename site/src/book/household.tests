import ./fixtures { day, holder, period, quota_of }

fn born_on(date: Str) -> Household {
  Household { details: Details { ..holder("Ana"), born: day(date) } }
}

test "age excuses a holder from their birthday on" {
  ana = born_on("1961-05-10")
  expect ana.exemption_on(day("2026-05-09"), quota_of(12)) is none
  expect ana.exemption_on(day("2026-05-10"), quota_of(12)) == some(:age)
  expect ana.exemption_on(day("2026-05-10"), Rules { ..quota_of(12), excused_age: none }) is none
}

test "a leap-day birthday falls on March 1 in other years" {
  ana = born_on("1960-02-29")
  expect ana.exemption_on(day("2025-02-28"), quota_of(12)) is none
  expect ana.exemption_on(day("2025-03-01"), quota_of(12)) == some(:age)
}

test "a term of office includes its first and last days" {
  ana = Household { details: holder("Ana"), periods: [period(:office, "2025-02-01", "2025-06-01")] }
  expect ["2025-01-31", "2025-02-01", "2025-06-01", "2025-06-02"].map(
    date => ana.exemption_on(day(date), quota_of(12)) == some(:office)
  ) == [false, true, true, false]
}

test "being away isn't an exemption, and doesn't hide one" {
  periods: List<Period> = [period(:away, "2025-01-01", ""), period(:illness, "2025-06-01", "")]
  ana = Household { details: holder("Ana"), periods }
  expect ana.is_away_on(day("2025-03-01"))
  expect ana.exemption_on(day("2025-03-01"), quota_of(12)) is none
  expect ana.exemption_on(day("9999-12-31"), quota_of(12)) == some(:illness)
}

test "a household is a member on the days that it joins and leaves" {
  ana = Household { details: Details { ..holder("Ana"), left: day("2025-03-01") } }
  expect ["2023-12-31", "2024-01-01", "2025-03-01", "2025-03-02"].map(
    date => ana.is_member_on(day(date))
  ) == [false, true, true, false]
}
