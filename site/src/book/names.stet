// People's names, as a secretary types them.
import text_search
import unicode

pub fn tidy(name: Str) -> Text { unicode.words(name).join(" ") }

// Two spellings with the same key are taken for one person. Case, accents and spacing don't count.
// A blank name has no key.
pub fn key(name: Str) -> Text? {
  if name.is_blank() { none } else { text_search.fold(tidy(name)) }
}

expect tidy("  José   Luna ") == "José Luna"
expect key("JOSE  luna") == key("José Luna")
expect key("José Luna") != key("Josefa Luna")
expect key(" \t") is none

// A name that's pasted from two columns of a spreadsheet has a tab in it.
expect key("José\tLuna") == key("José Luna")
expect key("Jose\u{301}\u{a0}Luna") == key("José Luna")
