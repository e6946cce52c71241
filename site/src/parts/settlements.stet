// All of a household's settlements, including any that's dated after today and doesn't count yet.
import icons { Icon }
import locale
import messages
import ../book/household { HouseholdId }
import ../book/settlement { Settlement }
import ../desk
import ../forms/settlement_form { SettlementForm }
import ../refusals
import ../words

table Say                  | text: Literal? {
  title                    | `Days paid or forgiven`
  add                      | `Settle days`
  none_yet                 | `No payment or forgiveness is recorded.`
  after_today              | `Dated after today, so it doesn’t count yet`
  remove(settlement: Text) | `Remove “{settlement}”`
}

Say is translated

pub view Settlements(id: HouseholdId, settlements: List<Settlement>) {
  var is_adding = false

  <section>
    <header>
      <h2>{say(:title)}</h2>
      <button on.click={@is_adding = true}><Icon name={icons.plus}/>{say(:add)}</button>
    </header>
    if settlements.is_empty() {
      <p class="muted">{say(:none_yet)}</p>
    } else {
      <ul class="list settlements" tabindex="-1">
        // A removal draws every row anew, since Stet drops a second tap only on another control.
        for at, settlement in settlements.sorted_by(made => made.date) key (settlements.size, at) {
          <SettlementLine id={id} settlement={settlement}/>
        }
      </ul>
    }
    if @is_adding { <SettlementForm id={id} on.close={@is_adding = false}/> }
  </section>
}

view SettlementLine(id: HouseholdId, settlement: Settlement) {
  fn remove() {
    desk.remove_settlement(id, settlement) catch refusal { refusals.announce(refusal) }
  }

  (what, date) = (words.settlement(settlement), locale.date(settlement.date, :long))

  <li>
    <div>
      <span>"{what} "</span>
      <small>
        {date}
        if settlement.date > desk.today { " · {say(:after_today)}" }
      </small>
    </div>
    <button class="ghost icon" aria-label={say(:remove("{date}: {what}"))} on.click={remove()}>
      <Icon name={icons.trash}/>
    </button>
  </li>
}
