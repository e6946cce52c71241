// People's names, as a secretary types them.
import text_search
import unicode

pub fn tidy(name: Str) -> Text { unicode.words(name).join(" ") }

// Two spellings with the same key are taken for one person. Case, accents, spacing and characters
// that can't be seen don't count, except that U+FEFF counts as a space. A name has no key just when
// it `is_blank`, and the book refuses such a name.
pub fn key(name: Str) -> Text? {
  if name.is_blank() { none } else { tidy(without_unseen(text_search.fold(name))) }
}

// This is wider than `is_blank`, which knows only spaces and zero-width characters. A name of other
// unseen characters, such as a mark of direction, isn't blank, and its key is empty. The book takes
// such a name, and a saved book that has one couldn't be read if it had no key.
pub fn shows_nothing(name: Str) -> Bool { name.is_blank() or key(name) == "" }

fn without_unseen(text: Str) -> Text {
  claim terminates

  var seen = ""
  for char in text.chars {
    if not is_unseen(char) { seen.push_char(char) }
  }

  seen
}

// Folding has already dropped soft hyphens and marks of direction.
fn is_unseen(char: Char) -> Bool {
  char is '\u{200b}'..='\u{200d}' | '\u{2060}'..='\u{2064}' | '\u{fe00}'..='\u{fe0f}'
}

expect tidy("  José   Luna ") == "José Luna"
expect key("JOSE  luna") == key("José Luna")
expect key("José Luna") != key("Josefa Luna")
expect key(" \t") is none and shows_nothing(" \t")
expect key("\u{200e}") == "" and shows_nothing("\u{200e}")
expect not shows_nothing("\u{200e}José")

// A name that's pasted from two columns of a spreadsheet has a tab in it.
expect key("José\tLuna") == key("José Luna")
expect key("Jose\u{301}\u{a0}Luna") == key("José Luna")
