// Measures text in the app's typeface, which is Arial or its twin Liberation Sans, without kerning.
// The widths come from a table and not from the browser, so the client and the agency always get
// the same answer.
import unicode
import ./emoji { Ruler, emoji_width }

const units_per_em = 2048

const width_table: Str = embed "font_widths.tsv"
const widths = read_widths(width_table)

data Widths { regular: Int, bold: Int }

fn read_widths(lines: Str) -> Map<Char, Widths> {
  var by_character = Map<Char, Widths>()
  for line in lines.lines() {
    [regular, bold, characters] = line.split('\t').list() else panic("a line needs three columns")
    for character in characters.chars {
      by_character[character] = Widths {
        regular: regular.to_int() else panic("a width has to be a number"),
        bold: bold.to_int() else panic("a width has to be a number"),
      }
    }
  }

  by_character
}

pub data Font { size: Int, is_bold: Bool }

pub fn regular(size: Int) -> Font { Font { size, is_bold: false } }
pub fn bold(size: Int) -> Font { Font { size, is_bold: true } }

// A character that isn't in the table is taken to be as wide as an emoji, if it takes any room.
fn Font.units(self, character: Char) -> Int {
  if widths.get(character) is some(found) {
    return if @is_bold { found.bold } else { found.regular }
  }

  is_accent = character is '\u{300}'..='\u{36f}'
  if is_accent or unicode.is_default_ignorable(character) { 0 } else { emoji_width }
}

// In pixels of the sample screens, rounded up.
pub fn Font.width(self, text: Str) -> Int {
  var ruler = Ruler()
  for character in text.chars { ruler.add(character, @units(character)) }
  (ruler.units * @size).ceil_div(units_per_em)
}

// What the app shows when it has only so much room.
pub fn Font.cut_to(self, room: Int, text: Str) -> Text {
  if @width(text) <= room { return text }
  var kept = ""
  for letter in unicode.graphemes(text) {
    if @width("{kept}{letter}…") > room { break }
    kept.add(letter)
  }

  "{kept.trim()}…"
}
