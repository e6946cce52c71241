import messages

table Say   | text: Literal? {
  not_found | `The book has no such page`
  go_home   | `Back to the households`
}

Say is translated

pub view Missing() {
  <title>{say(:not_found)}</title>
  <h1>{say(:not_found)}</h1>
  <p><a href="/">{say(:go_home)}</a></p>
}
