// The proofs go by a name's key, whatever that is. This model knows people by number instead, and
// gives the book their names in many spellings. It also reads the book back after every step.
import json
import ./book { Book }
import ./fixtures { book_of, correct, day, holder, mark_afresh, quota_of, usually_send }
import ./household { Details }
import ./names
import ./workday { Job }

// The fourth household has yet to join.
type Id = Int where 1 <= it <= 4
type Person = Int where 0 <= it <= 4
type Spelling = plain | shouted | unaccented | spaced | pasted

type Step =
  | come(Id)
  | send(Id, Person, Spelling)
  | unmark(Id)
  // This names the holder of a household, which joins if it's new.
  | rename(Id, Person, Spelling)
  | name_usual(Id, Person, Spelling)
  | clear_usual(Id)
  | rest_came

// Who worked for a household: whoever is a household's holder, or else someone from outside.
type Hand = holder_of(Id) | outsider(Person)

const full_names: List<Text> = [
  "José Peña", "Inés Peña", "José Luna", "José Luna Paz", "Josefa Luna",
]

const sunday = day("2025-03-02")

// The first household isn't called.
const crew: List<Id> = [3, 2]

fn spell(person: Person, spelling: Spelling) -> Text {
  name = full_names[person]
  match spelling {
    :plain => name
    :shouted => name.upper_ascii().replace("é", "É").replace("ñ", "Ñ")
    :unaccented => name.replace("é", "e").replace("ñ", "n")
    :spaced => " {name.replace(" ", "  \u{a0}")} "
    :pasted => name.replace(" ", "\t").replace("é", "e\u{301}")
  }
}

data Model { holders: Map<Id, Person>, roll: Map<Id, Hand> = Map(), usual: Map<Id, Hand> = Map() }

fn Model.hand_for(self, person: Person) -> Hand {
  home = @holders.keys().first_where(other => @holders[other] == person)
  if home is some(other) { :holder_of(other) } else { :outsider(person) }
}

fn Model.person_of(self, hand: Hand) -> Person {
  match hand {
    :holder_of(id) => @holders[id]
    :outsider(person) => person
  }
}

fn Model.try_marking(edit self, id: Id, hand: Hand) {
  if @roll.has(id) { return }
  @roll[id] = hand
  if not @is_fair() { @roll.swap_remove(id) }
}

fn Model.after(self, step: Step) -> Model {
  var next = copy self
  match step {
    :come(id) => next.roll[id] = :holder_of(id)
    :send(id, person, _) => next.roll[id] = @hand_for(person)
    :unmark(id) => { next.roll.swap_remove(id) }
    :rename(id, person, _) => {
      next.holders[id] = person
      for sender, hand in @usual {
        if hand == :outsider(person) { next.usual[sender] = :holder_of(id) }
      }
    }
    :name_usual(id, person, _) => next.usual[id] = @hand_for(person)
    :clear_usual(id) => { next.usual.swap_remove(id) }
    :rest_came => {
      for id in crew {
        if @usual.get(id) is some(hand) { next.try_marking(id, hand) }
      }

      for id in crew {
        if not @usual.has(id) { next.try_marking(id, :holder_of(id)) }
      }
    }
  }

  next
}

fn Model.is_fair(self) -> Bool {
  workers = @roll.values().map(hand => @person_of(hand))
  Set.of(workers).size == workers.size
    and Set.of(@holders.values()).size == @holders.size
    and @usual.all((id, hand) => @person_of(hand) != @holders[id])
}

fn take_step(edit book: Book, step: Step) {
  match step {
    :come(id) => mark_afresh(edit book, sunday, id, :came, sunday)
    :send(id, person, spelling) =>
      mark_afresh(edit book, sunday, id, :sent(book.worker_named(spell(person, spelling))), sunday)
    :unmark(id) => book.unmark(sunday, id)
    :rename(id, person, spelling) if not book.households.has(id) => {
      _ = book.register(holder(spell(person, spelling)))
    }
    :rename(id, person, spelling) => {
      renamed = Details { ..book.households[id].details, holder: spell(person, spelling) }
      correct(edit book, id, renamed)
    }
    :name_usual(id, person, spelling) => usually_send(edit book, id, spell(person, spelling))
    :clear_usual(id) => {
      cleared = Details { ..book.households[id].details, usual_substitute: none }
      correct(edit book, id, cleared)
    }
    :rest_came => book.mark_rest_as_usual(sunday, sunday)
  }
}

test "a mark or a new name is refused just when it would count one person twice" (
  steps: List<Step>,
) {
  set_time_limit(120s)
  var book = book_of(quota_of(12), full_names[..3].map(name => holder(name)))
  book.schedule(sunday, Job { kind: :road }, [3, 2])
  var model = Model { holders: Map.of_pairs([(1, 0), (2, 1), (3, 2)]) }

  for step in steps {
    if step is :come(4) | :send(4, _, _) | :name_usual(4, _, _) | :clear_usual(4)
        and not model.holders.has(4) {
      continue
    }

    var was_refused = false
    take_step(edit book, step) catch _ { was_refused = true }
    expect was_refused == not model.after(step).is_fair()
    if not was_refused { model = model.after(step) }

    expect model.holders.all((id, _) => book.workdays[sunday].credits(id) == model.roll.has(id))
    for id, hand in model.roll {
      worker = book.workdays[sunday].worker_for(id) else panic("it's credited")
      expect names.key(book.name_of(worker)) == names.key(full_names[model.person_of(hand)])
    }

    for id, hand in model.usual {
      name = book.usual_substitute_name(book.households[id].details) else panic("it has one")
      expect names.key(name) == names.key(full_names[model.person_of(hand)])
    }

    expect json.try_decode<Book>(json.encode(book)) == book
  }
}
