// The frame around every screen.
import icons { Icon }
import messages
import router
import widgets/dialog
import widgets/toasts
import ./desk

table Say    | text: Literal? {
  brand      | `Workday Book`
  households | `Households`
  undo       | `Undo`
  redo       | `Redo`
  workdays   | `Workdays`
}

Say is translated

pub view Layout(children: view()) {
  live section = router.segments().first() else "households"

  <div class="shell">
    <header>
      <a class="brand" href="/"><Icon name={icons.shovel}/>{say(:brand)}</a>
      <nav>
        <a href="/" aria-current={if @section == "households" { "page" }}>
          <Icon name={icons.house}/>{say(:households)}
        </a>
        <a href="/workdays" aria-current={if @section == "workdays" { "page" }}>
          <Icon name={icons.calendar_check}/>{say(:workdays)}
        </a>
      </nav>
      <Tools/>
    </header>
    <main class="flow">
      <div class="bunting" aria-hidden="true"></div>
      children()
    </main>
    <dialog.ConfirmDialog/>
    <toasts.ToastList/>
  </div>
}

view Tools() {
  <div class="row tools">
    <button
      class="ghost icon"
      aria-label={say(:undo)}
      title={say(:undo)}
      disabled={not desk.can_undo}
      on.click={desk.undo_change()}
    >
      <Icon name={icons.undo_2}/>
    </button>
    <button
      class="ghost icon"
      aria-label={say(:redo)}
      title={say(:redo)}
      disabled={not desk.can_redo}
      on.click={desk.redo_change()}
    >
      <Icon name={icons.redo_2}/>
    </button>
  </div>
}
