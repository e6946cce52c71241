import messages
import time { Year }
import ../book/summary
import ../desk

table Say | text: Literal? {
  year    | `Year`
}

Say is translated

// A year from the address may be any number, so this gives none unless the book has that year.
pub fn known(year: Int?) -> Year? {
  summary.years(desk.book, desk.today).first_where(listed => year == Int(listed))
}

pub view YearPicker(year: Int, on.pick: Int) {
  <select aria-label={say(:year)} value={year} on.change={on.pick(value)}>
    for listed in summary.years(desk.book, desk.today).reversed() {
      <option value="{listed}">"{listed}"</option>
    }
  </select>
}
