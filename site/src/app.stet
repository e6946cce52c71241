// The Community Workday Book. Its rules are in book/, its state is in desk.stet, and each of its
// screens has a file in screens/.
import calls { CallError }
import messages
import ./layout { Layout }
import ./screens/village

table Say   | text: Literal? {
  not_found | `The book has no such page`
  go_home   | `Back to the households`
}

Say is translated

view NotFound(_error: CallError) at else in Layout {
  <title>{say(:not_found)}</title>
  <h1>{say(:not_found)}</h1>
  <p><a href="/">{say(:go_home)}</a></p>
}
