// One household's line on a roll.
import messages
import time { Date }
import widgets/toasts
import ../book/household { HouseholdId }
import ../book/refusal { Refusal }
import ../book/workday { AlreadyCounted, Mark, Workday }
import ../desk
import ../forms/substitute_form { SubstituteForm }
import ../refusals
import ../words
import ./standing { ReasonBadge }

table Say                | text: Literal? {
  called                 | `Called`
  call(holder: Text)     | `Call {holder}`
  came                   | `Came`
  sent                   | `Substitute`
  missed                 | `Missed`
  pardoned               | `Excused`
  sent_whom(name: Text)  | `Sent {name}`
  stood_in(holder: Text) | `Worked for {holder}`
  fined(days: Int)       | `{days, plural, one {Fined # day} other {Fined # days}}`
}

Say is translated

const double_tap_ms = 500.0

type Choice = came | sent | missed | pardoned

table choice_of(mark: Mark) -> Choice {
  :came     => :came
  :sent(_)  => :sent
  :missed   => :missed
  :pardoned => :pardoned
}

fn label(choice: Choice) -> Text {
  match choice {
    :came => say(:came)
    :sent => say(:sent)
    :missed => say(:missed)
    :pardoned => say(:pardoned)
  }
}

// A mark is shown even if a wrong clock puts its day in the future.
fn shows_call_box(date: Date, workday: Workday, id: HouseholdId) -> Bool {
  date > desk.today and not workday.marks.has(id)
}

// What's worth saying under the holder's name.
fn notes(date: Date, workday: Workday, id: HouseholdId) -> List<Text> {
  var said = List<Text>()
  if workday.called.has(id) and not shows_call_box(date, workday, id) { said.push(say(:called)) }
  if workday.marks.get(id) is some(:sent(worker)) {
    said.push(say(:sent_whom(desk.book.name_of(worker))))
  }

  if not workday.marks.has(id)
      and words.usually_sends(desk.book, desk.book.households[id].details) is some(habit) {
    said.push(habit)
  }

  if desk.book.entry_on(date, id) is some(entry) and entry.owed > 0 {
    said.push(say(:fined(entry.owed)))
  }

  if desk.book.sender_of(date, id) is some(sender) {
    said.push(say(:stood_in(desk.book.holder_of(sender))))
  }

  said
}

pub view RollLine(date: Date, workday: Workday, id: HouseholdId) {
  household = desk.book.households.get(id) else return
  absence = household.absence_on(date, desk.book.charter.rules_for(date.year))

  <li>
    <div class="who">
      <span>
        <a href="/households/{id}">{household.details.holder}</a>
        " "
        if absence is some(reason) { <ReasonBadge reason={reason}/> }
      </span>
      <small>{notes(date, workday, id).join(" · ")}</small>
    </div>
    if shows_call_box(date, workday, id) {
      <CallBox date={date} id={id} is_called={workday.called.has(id)}/>
    } else {
      <Choices
        date={date}
        id={id}
        shown={workday.marks.get(id)}
        is_exempt={absence?.is_exemption else false}
      />
    }
  </li>
}

view CallBox(date: Date, id: HouseholdId, is_called: Bool) {
  <label>
    <input
      type="checkbox"
      aria-label={say(:call(desk.book.holder_of(id)))}
      checked={is_called}
      on.change={desk.set_called(date, id, checked) catch refusal { refusals.announce(refusal) }}
    />
    {say(:called)}
  </label>
}

view Choices(date: Date, id: HouseholdId, shown: Mark?, is_exempt: Bool) {
  var is_asking_who = false
  var last_press: (Choice, F64)? = none

  live chosen = shown.map(choice_of)

  fn mark_as(mark: Mark) {
    desk.set_mark(date, id, shown, mark) catch failure {
      problem = match failure {
        Refusal(refusal) => refusals.explain(refusal)
        // Of the marks that need no form, only Came counts anyone, and that's the holder.
        AlreadyCounted(counted) => refusals.explain_counted(counted, :holder(id))
      }

      toasts.show(problem, kind: :error, duration: 8s)
    }
  }

  // Pressing the chosen mark again takes it back, unless that's the rest of a double tap or click.
  fn press(choice: Choice, click: PointerEvent) {
    is_quick =
      @last_press is some((last, at)) and last == choice and click.time_stamp - at <= double_tap_ms
    @last_press = (choice, click.time_stamp)
    if is_quick and (click.touch or click.click_count > 1) { return }

    if choice == @chosen {
      return desk.unmark(date, id) catch refusal { refusals.announce(refusal) }
    }

    match choice {
      :came => mark_as(:came)
      :sent => @is_asking_who = true
      :missed => mark_as(:missed)
      :pardoned => mark_as(:pardoned)
    }
  }

  <div class="segmented" role="group" aria-label={desk.book.holder_of(id)}>
    for choice in Choice.all {
      <button
        class="choice-{choice.name}"
        aria-label="{label(choice)}: {desk.book.holder_of(id)}"
        aria-pressed={choice == @chosen}
        disabled={date > desk.today or (is_exempt and choice == :missed and choice != @chosen)}
        on.click={press(choice, event)}
      >
        {label(choice)}
      </button>
    }
  </div>
  if @is_asking_who {
    <SubstituteForm date={date} id={id} shown={shown} on.close={@is_asking_who = false}/>
  }
}
