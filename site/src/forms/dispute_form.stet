// Notes that a household disputes one of its figures.
import messages
import ../book/household { Dispute, Figure }
import ../book/names
import ../book/summary { Line }
import ../desk
import ../refusals
import ../wording/evidence
import ./form_dialog { FormDialog }

table Say             | text: Literal? {
  title(holder: Text) | `What does {holder} dispute?`
  figure              | `The figure`
  note                | `What they say`
  accept              | `Add its dates to the account`
}

Say is translated

pub view DisputeForm(line: Line, on.close) {
  var seen = copy desk.book.households[line.id]
  var figure = Figure.given
  var note = ""
  var problem: Text? = none

  fn submit() {
    dispute = Dispute { year: line.statement.year, figure: @figure, note: names.tidy(@note) }
    desk.raise_dispute(line.id, @seen.dispute_like(dispute), dispute) catch refusal {
      @problem = refusals.explain(refusal)
      return
    }

    on.close()
  }

  <FormDialog
    title={say(:title(desk.book.holder_of(line.id)))}
    accept={say(:accept)}
    problem={@problem}
    on.accept={submit()}
    on.close={on.close()}
  >
    <fieldset>
      <legend>{say(:figure)}</legend>
      for choice in Figure.all {
        <label>
          <input
            type="radio"
            name="figure"
            checked={choice == @figure}
            on.change={@figure = choice}
          />
          {evidence.figure(line.statement, choice)}
        </label>
      }
    </fieldset>
    <label>{say(:note)} <input value={edit @note}/></label>
  </FormDialog>
}
