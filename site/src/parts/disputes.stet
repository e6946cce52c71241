// The part of the account that has the dates behind each disputed figure.
import messages
import time { Date }
import ../book/household { Dispute }
import ../book/summary { Line }
import ../desk
import ../refusals
import ../wording/evidence

table Say                     | text: Literal? {
  title                       | `Figures in dispute`
  resolve                     | `Resolved`
  resolve_which(figure: Text) | `Resolved: {figure}`
  correct                     | `Open the household`
}

Say is translated

pub fn disputes_of(line: Line) -> List<Dispute> {
  household = desk.book.households.get(line.id) else return []
  household.disputes.filter(dispute => dispute.year == line.statement.year)
}

pub view Disputes(lines: List<Line>, through: Date) {
  if lines.any(line => not disputes_of(line).is_empty()) {
    <div id="disputes" class="disputes" tabindex="-1">
      <h3>{say(:title)}</h3>
      for line in lines {
        for dispute in disputes_of(line) key dispute.figure {
          <DisputedFigure line={line} dispute={dispute} through={through}/>
        }
      }
    </div>
  }
}

view DisputedFigure(line: Line, dispute: Dispute, through: Date) {
  fn resolve() {
    desk.resolve_dispute(line.id, dispute) catch refusal { refusals.announce(refusal) }
  }

  heading = "{desk.book.holder_of(line.id)}: {evidence.figure(line.statement, dispute.figure)}"

  <div class="dispute">
    <h4>{heading}</h4>
    if not dispute.note.is_empty() { <p class="note">"“{dispute.note}”"</p> }
    <ul>
      for at, sentence in evidence.dates(desk.book, line.id, dispute.figure, through) key at {
        <li>{sentence}</li>
      }
    </ul>
    <div class="row screen-only">
      <button class="small" aria-label={say(:resolve_which(heading))} on.click={resolve()}>
        {say(:resolve)}
      </button>
      <a class="button small ghost" href="/households/{line.id}">{say(:correct)}</a>
    </div>
  </div>
}
