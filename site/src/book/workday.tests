fn ditch() -> Workday { Workday(Job { kind: :ditch }, [1, 2, 3]) }

test "a holder who stands in for a neighbor isn't credited at home too" {
  var workday = ditch()
  workday.mark(1, :sent(:holder(2)))
  expect workday.mark(2, :came) fails AlreadyCounted { household: 1 }
  expect workday.credits(1) and not workday.credits(2)

  // Their own household can still send someone else.
  workday.mark(2, :sent(:named("Beto")))
  expect workday.days_given() == 2
  expect workday.awaited() == [3]
}

test "a substitute can't work for two households, until the first mark is changed" {
  var workday = ditch()
  workday.mark(1, :sent(:named("Beto")))
  workday.mark(1, :sent(:named("Beto")))
  expect workday.mark(3, :sent(:named("Beto"))) fails AlreadyCounted { household: 1 }

  workday.mark(1, :missed)
  workday.mark(3, :sent(:named("Beto")))
  expect workday.days_given() == 1
}

test "a saved roll that counts one person twice isn't read" {
  roll = `{"job":{"kind":"road"},"called":[],"marks":[[1,"came"],[2,{"sent":{"holder":3}}]]}`
  expect json.try_decode<Workday>(roll) is not none
  expect json.try_decode<Workday>(roll.replace(":3", ":1")) is none
}
