// Days that come off a household's debt without being worked.
import json { Json }
import time { Date }
import ./charter { Price }

// No household could owe this many, even in 10,000 years of daily fines. The bound only keeps a
// damaged copy from overflowing the sums.
pub type SettledDays = Int where 1 <= it <= 20_000_000

// A payment keeps the price that it was made at, so later rules can't change its pesos.
pub type Means = payment(price: Price, note: Text) | forgiveness(reason: Text)

pub Means is Json

pub fn Means.lacks_reason(self) -> Bool { self is :forgiveness(reason) and reason.is_blank() }

pub data Settlement is Json { date: Date, days: SettledDays, means: Means }
  where not means.lacks_reason()

pub fn Settlement.paid(self) -> Int {
  if @means is :payment(_, _) { @days } else { 0 }
}

pub fn Settlement.forgiven(self) -> Int {
  if @means is :forgiveness(_) { @days } else { 0 }
}

pub fn Settlement.pesos(self) -> Int {
  if @means is :payment(price, _) { Int(@days) * price } else { 0 }
}
