// Characters for the tests to try, by alphabet or by what Unicode says of them.
import unicode

// What clients write with. This isn't taken from the table of widths.
const small_letters: [Str] = [
  "abcdefghijklmnopqrstuvwxyz",
  "ąćęłńóśźż",                             // Polish
  "äöüß",                                  // German
  "абвгґдеєжзиіїйклмнопрстуфхцчшщьюя",     // Ukrainian
  "ăâîșțşţ",                               // Romanian
  "αβγδεζηθικλμνξοπρσςτυφχψωάέήίόύώϊϋΐΰ",  // Greek
]

fn vietnamese() -> Text {
  var letters = "đ"
  for vowel in "aăâeêioôơuưy".chars {
    for tone in ["", "\u{300}", "\u{301}", "\u{303}", "\u{309}", "\u{323}"] {
      letters.add(unicode.nfc("{vowel}{tone}"))
    }
  }

  letters
}

// Each letter, capital and small, the Ukrainian apostrophe, and the thin and narrow spaces.
pub fn written_characters() -> Set<Char> {
  var found = Set<Char>()
  for c in (small_letters.join("") + vietnamese() + "\u{2bc}\u{2009}\u{202f}").chars {
    found.add(c)
    found.add(unicode.upper_char(c))
  }

  found
}

// Every character that has this property, such as "Emoji", or is in this category, such as "Cc".
pub fn characters_with(property: Str) -> List<Char> {
  var found = List<Char>()
  for range in (unicode.property_ranges(property) else panic("no such property")).chunks(2) {
    for code in range[0]..=range[1] { found.push(Char(code)) }
  }

  found
}
