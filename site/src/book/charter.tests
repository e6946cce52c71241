import ./fixtures { day, quota_of }

fn amendment_to(days: Quota) -> Amendment {
  Amendment { rules: quota_of(days), agreed_on: day("2026-01-11") }
}

fn quotas(charter: Charter) -> List<Int> {
  years: List<Year> = [2024, 2025, 2026, 2027, 2028, 2029]
  years.map(year => Int(charter.rules_for(year).days_per_year))
}

fn months_of(days: Quota) -> List<Int> {
  var due = List<Int>()
  for month in 1..=12 { due.push(quota_of(days).days_due_in(month)) }
  due
}

test "a year's days are spread over its months, starting with January" {
  expect months_of(0) == [0, 0, 0, 0, 0, 0, 0, 0, 0, 0, 0, 0]
  expect months_of(4) == [1, 0, 0, 1, 0, 0, 1, 0, 0, 1, 0, 0]
  expect months_of(8) == [1, 1, 0, 1, 1, 0, 1, 1, 0, 1, 1, 0]
  expect months_of(18) == [2, 1, 2, 1, 2, 1, 2, 1, 2, 1, 2, 1]
}

test "an amendment governs until the next one, whichever was agreed first" {
  var charter = Charter(2024, quota_of(6))
  charter.amend(2028, amendment_to(12), day("2026-03-01"))
  charter.amend(2026, amendment_to(8), day("2026-03-01"))
  expect quotas(charter) == [6, 6, 8, 8, 12, 12]

  charter.withdraw(2028, day("2026-03-01"))
  expect quotas(charter) == [6, 6, 8, 8, 8, 8]
}

test "a year's rules are fixed once it's over" {
  var charter = Charter(2024, quota_of(6))
  charter.amend(2026, amendment_to(8), day("2026-12-31"))
  expect charter.amend(2026, amendment_to(9), day("2027-01-01")) fails :year_is_over
  expect charter.withdraw(2026, day("2027-01-01")) fails :year_is_over
  expect quotas(charter) == [6, 6, 8, 8, 8, 8]
}

test "an assembly that hasn't met can't have agreed anything" {
  var charter = Charter(2024, quota_of(6))
  expect charter.amend(2026, amendment_to(8), day("2026-01-10")) fails :agreed_in_future
}
