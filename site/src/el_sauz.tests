// The village that the page tests use. A test's clock starts on Monday, March 1, 2027.
//
//                          2026, 4 days a year          2027, 12 days a year
//                        carried  owed  given  behind    owed  given  behind
//   1 Ana                    3      4     1      6         3     1      8
//   2 Bruno, 65 in June      0      2     1      1         0     0      1
//   3 Carmen, in office      0      1     1      0         0     1     -1
//   4 Diego, fined once      0      5     1      4         3     0      7
//   5 Elena, away           -2      4     0      2         3     0      5
//   6 Félix, left in May     0      2     1      1
//   7 Gloria, joined late                                  2     0      2
import json
import test_tabs { BrowserTab, open_blank_tab }
import ./book/book { Book }
import ./book/charter { Charter, Rules }
import ./book/fixtures { adopt_rules, day, period, quota_of }
import ./book/household { Details, HouseholdId, Period }
import ./book/workday { Job, Mark }
import ./desk { Saved, storage_key }

pub const today = day("2027-03-01")

// Ana and Diego are called for this day, and haven't been marked.
pub const last_sunday = day("2027-02-28")
pub const the_roll = "/workdays/2027-02-28"

pub fn book() -> Book {
  var sauz = Book("El Sauz", Charter(2026, quota_of(4)))
  adopt_rules(edit sauz, 2027, quota_of(12), day("2026-12-13"))

  joined = day("2026-01-01")
  for details in [
    Details { holder: "Ana Ruiz", barrio: "La Loma", joined, opening: 3 },
    Details { holder: "Bruno Díaz", born: day("1961-06-15"), joined },
    Details { holder: "Carmen Paz", joined },
    Details { holder: "Diego Luna", joined },
    Details { holder: "Elena Soto", joined, opening: -2 },
    Details { holder: "Félix Mora", joined, left: day("2026-05-31") },
    Details { holder: "Gloria Vega", joined: day("2027-01-15") },
  ] {
    _ = sauz.register(details)
  }

  sauz.replace_period(3, none, Period {
    reason: :office,
    note: "Tesorera",
    from: day("2026-04-01"),
  })

  sauz.replace_period(5, none, period(:away, "2027-01-15", ""))

  hold(edit sauz, "2026-02-08", Job { kind: :road, place: "El Ocotal" }, [
    (1, :came), (2, :sent(:named("Beto Gil"))), (4, :missed), (6, :came),
  ])
  hold(edit sauz, "2026-09-06", Job { kind: :ditch, place: "Los Sabinos" }, [
    (1, :pardoned), (3, :came), (4, :sent(:holder(5))),
  ])
  hold(edit sauz, "2027-01-10", Job { kind: :firebreak, place: "Loma Larga" }, [
    (1, :came), (3, :came),
  ])
  sauz.schedule(last_sunday, Job { kind: :road, place: "Agua Fría" }, [1, 4])
  sauz
}

// El Sauz, with its rules for 2027 recorded again at 200 pesos a day.
pub fn with_price() -> Book {
  var sauz = book()
  adopt_rules(edit sauz, 2027, Rules { ..quota_of(12), price: 200 }, today)
  sauz
}

// The same, after Elena has paid for four days.
pub fn with_payment() -> Book {
  var sauz = with_price()
  sauz.record_settlement(5, day("2027-02-15"), 4, :payment(200, "Receipt 31"), today)
  sauz
}

fn hold(edit sauz: Book, date: Str, job: Job, marks: [(Int, Mark)]) {
  sauz.schedule(day(date), job, [])
  for (id, mark) in marks { sauz.mark(day(date), id, mark, day(date)) }
}

// An open page hears this as another tab's change.
pub fn save(tab: BrowserTab, kept: Book) {
  tab.store(:unsent, storage_key, json.encode(Saved { book: kept, is_example: false }))
}

pub fn open_in(tab: BrowserTab, kept: Book, address: Str) {
  // A test can write to this area of storage only once the page has been opened.
  tab.visit("/nowhere")
  save(tab, kept)
  tab.visit(address)
}

pub fn open_book(kept: Book, address: Str) -> BrowserTab {
  tab = open_blank_tab()
  open_in(tab, kept, address)
  tab
}

pub fn open(address: Str) -> BrowserTab { open_book(book(), address) }

// A village of 300 households that has held a workday for 90 of them, in turn, every fortnight
// since 2012. Each has owed 122 days. The first half of them have given 119, and the rest 118.
pub fn large_book() -> Book {
  start = day("2012-01-01")
  var large = Book("San Juan el Grande", Charter(2012, quota_of(8)))
  for number in 1..=300 {
    _ = large.register(Details { holder: "Holder {number}", joined: start })
  }

  for fortnight in 0..395 {
    date = start.plus_days(14 * fortnight) else panic("the date is in range")
    large.schedule(
      date,
      Job { kind: :road },
      List.filled_by(90, seat => HouseholdId((fortnight * 90 + seat) % 300 + 1)),
    )
    large.mark_rest_as_usual(date, date)
  }

  large
}
