// Small views of how a household stands.
import ../book/household { Reason }
import ../words

// A bar that runs right for days behind and left for days ahead. `scale` days fill half of it.
pub view StandingBar(behind: Int, scale: Int) {
  <span class="standing">
    <span class="track" aria-hidden="true">
      <span
        class="bar"
        class.ahead={behind < 0}
        style.width="{F64(behind.abs()) * 50.0 / F64(max(scale, 1))}%"
      ></span>
    </span>
    <StandingText behind={behind}/>
  </span>
}

pub view StandingText(behind: Int) {
  <span class="standing-text" class.behind={behind > 0} class.ahead={behind < 0}>
    {words.standing(behind)}
  </span>
}

pub view ReasonBadge(reason: Reason) {
  <span class="badge reason-{reason.name}">{words.reason(reason)}</span>
}
