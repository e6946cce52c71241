// Characters that can't be seen, and that come along with a name from a chat or a web page: the
// soft hyphen, zero-width spaces and joiners, marks of direction, and variation selectors.
const unseen = "\u{ad}\u{200b}\u{200c}\u{200d}\u{200e}\u{200f}\u{202a}\u{202c}\u{2060}\u{2063}\u{2066}\u{2069}\u{fe0e}\u{fe0f}"

test "a character that can't be seen makes no other person, wherever it is in a name" {
  for mark in unseen.chars {
    for (before, after) in [
      ("", "José Luna"), ("Jo", "sé Luna"), ("José", " Luna"), ("José ", "Luna"),
      ("José ", " Luna"), ("José Luna ", ""),
    ] {
      expect key("{before}{mark}{after}") == key("José Luna")
    }

    expect key("José{mark}Luna") != key("José Luna")
  }
}
