// The frame that every form shares.
import messages
import widgets/dialog

table Say | text: Literal? {
  cancel  | `Cancel`
}

Say is translated

// A click outside doesn't close it, since that would throw away a half-filled form.
pub view FormDialog(
  title: Str,
  accept: Str,
  problem: Text?,
  children: view(),
  on.accept,
  on.close,
) {
  <dialog.AlertDialog aria-label={title} on.close={on.close()}>
    <form on.submit={on.accept()}>
      <h2>{title}</h2>
      children()
      if problem is some(text) { <p class="alert danger" role="alert">{text}</p> }
      <footer>
        <button type="button" on.click={on.close()}>{say(:cancel)}</button>
        <button class="primary">{accept}</button>
      </footer>
    </form>
  </dialog.AlertDialog>
}
