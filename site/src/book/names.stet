// People's names, as a secretary types them.
import text_search
import unicode

pub fn tidy(name: Str) -> Text { unicode.words(name).join(" ") }

// Two spellings with the same key are taken for one person. Case, accents, spacing and characters
// that can't be seen don't count. A blank name has no key.
pub fn key(name: Str) -> Text? {
  if name.is_blank() { none } else { tidy(without_unseen(text_search.fold(name))) }
}

fn without_unseen(text: Str) -> Text {
  claim terminates

  var seen = ""
  for char in text.chars {
    if not is_unseen(char) { seen.push_char(char) }
  }

  seen
}

// Folding has already dropped soft hyphens and marks of direction.
fn is_unseen(char: Char) -> Bool {
  char is '\u{200b}'..='\u{200d}' | '\u{2060}'..='\u{2064}' | '\u{fe00}'..='\u{fe0f}'
}

expect tidy("  José   Luna ") == "José Luna"
expect key("JOSE  luna") == key("José Luna")
expect key("José Luna") != key("Josefa Luna")
expect key(" \t") is none

// A name that's pasted from two columns of a spreadsheet has a tab in it.
expect key("José\tLuna") == key("José Luna")
expect key("Jose\u{301}\u{a0}Luna") == key("José Luna")
