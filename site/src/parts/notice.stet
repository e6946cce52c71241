// The words for calling a crew, to send as a message or to read over the loudspeaker.
import icons { Icon }
import locale
import messages
import time { Date }
import widgets/toasts
import ../book/workday { Workday }
import ../desk
import ../words

table Say                                      | text: Literal? {
  notice(date: Date, job: Text, holders: Text) | `Faena on {date, date, full}. The job: {job}. Called: {holders}.`
  copy_notice                                  | `Copy the notice`
  copied                                       | `The notice is copied.`
  not_copied                                   | `This browser wouldn’t copy it.`
}

Say is translated

action copy_text(text: Text) {
  skip if running

  if await Clipboard.write(text) {
    toasts.show(say(:copied), kind: :success)
  } else {
    toasts.show(say(:not_copied), kind: :error)
  }
}

pub view Notice(date: Date, workday: Workday) {
  live holders = workday.called.keys().map(id => desk.book.holder_of(id))
  live text = say(:notice(date, words.job(workday.job), locale.list(@holders)))

  <div class="card stack notice">
    <p>{@text}</p>
    <div>
      <button on.click={copy_text(@text)}><Icon name={icons.clipboard}/>{say(:copy_notice)}</button>
    </div>
  </div>
}
