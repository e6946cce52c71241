// Names those whom a change of rules would give an exemption, before it's confirmed.
import locale
import messages
import time { Year }
import ../book/charter { Rules }
import ../desk

table Say          | text: Literal? {
  keep(count: Int) | `{count, plural, one {keeps} other {keep}} the days already excused this year, as an exemption for age through today. From tomorrow the new age decides. If the old age was a slip, remove the exemption on the household’s page.`
}

Say is translated

pub view KeptDays(year: Year, rules: Rules) {
  live holders =
    desk.book.elders_left_out_by(year, rules, desk.today).map(id => desk.book.holder_of(id))

  if not @holders.is_empty() {
    <p class="alert warning kept" role="status">
      <span><b>{locale.list(@holders)}</b>" {say(:keep(@holders.size))}"</span>
    </p>
  }
}
