// People's names, as a secretary types them.
import text_search
import unicode

pub fn tidy(name: Str) -> Text {
  unicode.trim(name).split(' ').list().filter(word => not word.is_empty()).join(" ")
}

// Two spellings with the same key are taken for one person. Case, accents and spacing don't count.
pub fn key(name: Str) -> Text { text_search.fold(tidy(name)) }

expect tidy("  José   Luna ") == "José Luna"
expect key("JOSE  luna") == key("José Luna")
expect key("José Luna") != key("Josefa Luna")
