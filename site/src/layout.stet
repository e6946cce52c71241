// The frame around every screen.
import icons { Icon }
import locale
import messages
import router
import widgets/dialog
import widgets/toasts
import widgets/tooltips
import ./desk
import ./parts/banners { Banners }

table Say    | text: Literal? {
  brand      | `Workday Book`
  households | `Households`
  undo       | `Undo`
  redo       | `Redo`
  workdays   | `Workdays`
  crew       | `Next crew`
  rules      | `Rules`
  account    | `Account`
  keeping    | `The book`
}

Say is translated

pub view Layout(children: view()) {
  <div class="shell">
    <header>
      <a class="brand" href="/"><Icon name={icons.shovel}/><span>{say(:brand)}</span></a>
      <Navigation/>
      <Tools/>
    </header>
    <main class="flow">
      <div class="bunting" aria-hidden="true"></div>
      <Banners/>
      children()
    </main>
    <dialog.ConfirmDialog/>
    <toasts.ToastList/>
    <tooltips.Tooltips/>
  </div>
}

view Navigation() {
  fn current(section: Str) -> Text? {
    if (router.segments().first() else "households") == section { "page" } else { none }
  }

  <nav>
    <a href="/" aria-current={current("households")}>
      <Icon name={icons.house}/>{say(:households)}
    </a>
    <a href="/crew" aria-current={current("crew")}><Icon name={icons.megaphone}/>{say(:crew)}</a>
    <a href="/workdays" aria-current={current("workdays")}>
      <Icon name={icons.calendar_check}/>{say(:workdays)}
    </a>
    <a href="/account" aria-current={current("account")}>
      <Icon name={icons.scroll_text}/>{say(:account)}
    </a>
    <a href="/rules" aria-current={current("rules")}><Icon name={icons.scale}/>{say(:rules)}</a>
  </nav>
}

view Tools() {
  <div class="row tools">
    <button
      class="ghost icon"
      aria-label={say(:undo)}
      data-tip={say(:undo)}
      disabled={not desk.can_undo}
      on.click={desk.undo_change()}
    >
      <Icon name={icons.undo_2}/>
    </button>
    <button
      class="ghost icon"
      aria-label={say(:redo)}
      data-tip={say(:redo)}
      disabled={not desk.can_redo}
      on.click={desk.redo_change()}
    >
      <Icon name={icons.redo_2}/>
    </button>
    <LanguageLink/>
    <a class="button ghost" href="/book" aria-label={say(:keeping)}>
      <Icon name={icons.book_marked}/><span>{say(:keeping)}</span>
    </a>
  </div>
}

// Each language is named in its own words, so these aren't translated.
view LanguageLink() {
  if locale.language().starts_with("es") {
    <a
      class="button ghost"
      href={router.with_current_query("?lang=en")}
      lang="en"
      aria-label="English"
    >
      "EN"
    </a>
  } else {
    <a
      class="button ghost"
      href={router.with_current_query("?lang=es")}
      lang="es"
      aria-label="Español"
    >
      "ES"
    </a>
  }
}
