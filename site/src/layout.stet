// The frame around every screen.
import icons { Icon }
import messages
import router

table Say    | text: Literal? {
  brand      | `Workday Book`
  households | `Households`
}

Say is translated

pub view Layout(children: view()) {
  live section = router.segments().first() else "households"

  <div class="shell">
    <header>
      <a class="brand" href="/"><Icon name={icons.shovel}/>{say(:brand)}</a>
      <nav>
        <a href="/" aria-current={if @section == "households" { "page" }}>
          <Icon name={icons.house}/>{say(:households)}
        </a>
      </nav>
    </header>
    <main class="flow">
      <div class="bunting" aria-hidden="true"></div>
      children()
    </main>
  </div>
}
