// A made-up village for the first visit. Its history is played out up to today, by the same rules
// and the same proposals as any other book's.
import random
import time { Date, Year }
import ./book { Book }
import ./charter { Amendment, Charter, Rules }
import ./crew { Request }
import ./household { Details, Dispute, HouseholdId, Period, Reason }
import ./workday { Job, Mark, Worker }

// Each holder's name, and their age when the book began.
const holders: List<(Text, Int)> = [
  ("Aurelio Santiago Cruz", 52), ("Benita López Ramírez", 47), ("Celso Martínez Luna", 71),
  ("Dolores Hernández Paz", 39), ("Efraín García Matías", 33), ("Felipa Bautista Ríos", 63),
  ("Genaro Pérez Olivera", 44), ("Herminia Ruiz Pacheco", 56), ("Isidro Méndez Juárez", 29),
  ("Jacinta Morales Vásquez", 41), ("Lázaro Cruz Santiago", 58), ("Macaria Jiménez Soto", 36),
  ("Natalio Ramírez Gómez", 49), ("Ofelia Pacheco Díaz", 31), ("Porfirio Luna Reyes", 54),
  ("Reyna Vásquez Antonio", 45), ("Saturnino Gómez León", 38), ("Tomasa Olivera Ruiz", 50),
  ("Ubaldo Reyes Bautista", 27), ("Zenaida Juárez Méndez", 24),
]

const barrios: List<Text> = ["La Loma", "El Centro", "El Río"]
const hired_hands: List<Text> = ["Chucho Santiago", "Lupe García", "Beto Ruiz", "Nico Luna"]

const jobs: List<Job> = [
  Job { kind: :road, place: "El Ocotal" },
  Job { kind: :ditch, place: "La Acequia Madre" },
  Job { kind: :firebreak, place: "Cerro del Venado" },
  Job { kind: :road, place: "Las Peñas" },
  Job { kind: :ditch, place: "Los Sabinos" },
  Job { kind: :firebreak, place: "Loma Larga" },
  Job { kind: :road, place: "Agua Fría" },
]

// This household often misses its turn.
const truant = 7

// This holder is away, and sends money.
const migrant = 5

// This one brought a debt from an older book, and is too old to be called.
const elder = 3

// This one sends her son.
const mother = 8
const son = Worker.named("Toño Ruiz")

// These come without being called, each to one workday in so many.
const volunteers: List<(HouseholdId, Int)> = [(10, 3), (elder, 20), (1, 6)]

fn date_in(year: Int, month: Int, day: Int) -> Date {
  Date.of(year, month, day) else panic("the example has a bad date")
}

pub fn book(today: Date) -> Book {
  play_out(today) catch _ { panic("the example breaks the book's rules") }
}

fn play_out(today: Date) -> Book {
  first_year: Year = today.year - 3
  rules = Rules { days_per_year: 6, excused_age: 65, fine: 0, rest_days: 14 }
  var charter = Charter(first_year, rules)
  agreed_on = date_in(first_year + 1, 12, 14)
  stricter = Rules { ..rules, days_per_year: 9, fine: 1, price: 250 }
  charter.amend(first_year + 2, Amendment { rules: stricter, agreed_on }, agreed_on)

  var book = Book("San Isidro del Monte", charter)
  add_households(edit book, first_year)

  var rng = random.new(11)
  sundays = date_in(first_year, 1, 1).through(today).filter(date => date.weekday() == 7)
  dates = sundays.reversed().chunks(2).map(pair => pair[0]).reversed()
  for at, date in dates {
    size = if date.year < first_year + 2 { 4 } else { 5 }
    called =
      crew.propose(book, Request { date, size, today: date }).crew.map(candidate => candidate.id)
    book.schedule(date, jobs[at % jobs.size], called)

    // The latest roll is left half taken, for a visitor to finish.
    marked = if at == dates.size - 1 { called[..called.size / 2] } else { called[..] }
    for seat, id in marked {
      book.mark(date, id, mark_for(id, seat, rng.below(100)), date)
    }

    for (id, one_in) in volunteers {
      if at % one_in == 1 and not called.has(id) { book.mark(date, id, :came, date) }
    }
  }

  assembly = date_in(first_year + 2, 12, 14)
  book.record_settlement(elder, assembly, 2, :forgiveness("Por su edad"), today)
  sent_on = date_in(today.year, today.month, 1)
  book.record_settlement(migrant, sent_on, 3, :payment(250, "Recibo 114"), today)

  book.raise_dispute(truant, Dispute { year: first_year + 2, figure: :owed })
  book.raise_dispute(truant, Dispute { year: today.year, figure: :owed })
  book
}

fn add_households(edit book: Book, first_year: Year) {
  for at, (holder, age) in holders {
    is_newcomer = at == holders.size - 1
    _ = book.register(Details {
      holder,
      barrio: barrios[at % barrios.size],
      born: date_in(first_year - age, at % 12 + 1, at + 3),
      joined: if is_newcomer { date_in(first_year + 2, 5, 10) } else { date_in(first_year, 1, 1) },
      opening: if at + 1 == elder { 6 } else if at % 4 == 0 { 2 } else { 0 },
      usual_substitute: if at + 1 == mother { son } else { none },
    })
  }

  add_period(
    edit book,
    1,
    :office,
    "Comisariado",
    date_in(first_year, 1, 1),
    date_in(first_year + 1, 12, 31),
  )
  add_period(edit book, 2, :office, "Comisariada", date_in(first_year + 2, 1, 1), none)
  add_period(
    edit book,
    9,
    :office,
    "Topil",
    date_in(first_year + 1, 7, 1),
    date_in(first_year + 2, 6, 30),
  )
  add_period(
    edit book,
    12,
    :illness,
    "",
    date_in(first_year + 2, 3, 20),
    date_in(first_year + 2, 7, 15),
  )
  add_period(edit book, migrant, :away, "Oregon", date_in(first_year + 2, 2, 9), none)
  add_period(
    edit book,
    17,
    :away,
    "Tijuana",
    date_in(first_year + 2, 3, 2),
    date_in(first_year + 2, 11, 30),
  )
}

fn add_period(
  edit book: Book,
  id: HouseholdId,
  reason: Reason,
  note: Str,
  from: Date,
  until: Date?,
) {
  book.replace_period(id, none, Period { reason, note, from, until })
}

// `luck` is a number from 0 to 99.
fn mark_for(id: HouseholdId, seat: Size, luck: Int) -> Mark {
  if luck < if id == truant { 40 } else { 5 } { return :missed }
  if luck >= 97 { return :pardoned }
  if id == mother { return :sent(son) }
  if luck >= 80 and hired_hands.get(seat) is some(name) { :sent(:named(name)) } else { :came }
}

test "the example can be played out on any day" (days: u16) {
  set_time_limit(120s)
  today = date_in(2020, 1, 1).plus_days(days) else return
  played = book(today)
  expect played.workdays.size >= 78
  expect played.statements(migrant, today).sum(year => year.pesos()) == 750
  expect played.statements(elder, today).sum(year => year.forgiven()) == 2
}
