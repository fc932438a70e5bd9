// What clients write with, listed by alphabet and not from the table of widths.
import unicode

const small_letters: [Str] = [
  "abcdefghijklmnopqrstuvwxyz",
  "ąćęłńóśźż",                             // Polish
  "äöüß",                                  // German
  "абвгґдеєжзиіїйклмнопрстуфхцчшщьюя",     // Ukrainian
  "ăâîșțşţ",                               // Romanian
  "αβγδεζηθικλμνξοπρσςτυφχψωάέήίόύώϊϋΐΰ",  // Greek
]

fn vietnamese() -> Text {
  var letters = "đ"
  for vowel in "aăâeêioôơuưy".chars {
    for tone in ["", "\u{300}", "\u{301}", "\u{303}", "\u{309}", "\u{323}"] {
      letters.add(unicode.nfc("{vowel}{tone}"))
    }
  }

  letters
}

// Each letter, capital and small, the Ukrainian apostrophe, and the thin and narrow spaces.
pub fn written_characters() -> Set<Char> {
  var found = Set<Char>()
  for c in (small_letters.join("") + vietnamese() + "\u{2bc}\u{2009}\u{202f}").chars {
    found.add(c)
    found.add(unicode.upper_char(c))
  }

  found
}
