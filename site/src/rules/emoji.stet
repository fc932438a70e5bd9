// How much room emoji take. A flag, a skin tone or a family is several characters drawn as one.
import unicode

// This is 1.3 em in the font's units, which is wider than any letter.
pub const emoji_width = 2662

const pictures = ranges_of("Extended_Pictographic")
const pictures_with_skin = ranges_of("Emoji_Modifier_Base")

// The first and the last code of each range, in order.
fn ranges_of(property: Str) -> List<Int> {
  unicode.property_ranges(property) else panic("Unicode has no such property")
}

fn is_in(ranges: [Int], c: Char) -> Bool {
  next = ranges.partition_point(code => code < Int(c))
  next % 2 == 1 or ranges.get(next) == Int(c)
}

// A joiner counts only if it follows an emoji.
type Ending = other | half_flag | emoji | emoji_with_skin | joiner

// Adds up the width of a text, a character at a time. `last` is the room that the latest one took.
pub type Ruler { pub readonly units: Int = 0, ending: Ending = :other, last: Int = 0 }

pub fn Ruler.new() -> Ruler { Ruler {} }

// `width` is what `c` would take by itself.
pub fn Ruler.add(edit self, c: Char, width: Int) {
  is_emoji = @ending is :emoji | :emoji_with_skin
  match c {
    // Unicode lists "©", "®" and "™" as pictures, but they're drawn as letters are.
    '\u{0}'..='\u{200c}' | '™' => @advance(:other, width)
    '\u{200d}' if is_emoji => @advance(:joiner, 0)

    // These two have the character before them, such as "®" or "1", drawn as an emoji.
    '\u{fe0f}' | '\u{20e3}' => {
      if @last > 0 { @units += emoji_width - @last }
      @advance(if is_emoji and c == '\u{fe0f}' { @ending } else { :other }, 0)
    }
    '🇦'..='🇿' if @ending == :half_flag => @advance(:other, 0)
    '🇦'..='🇿' => @advance(:half_flag, emoji_width)
    '🏻'..='🏿' if @ending == :emoji_with_skin => @advance(:emoji, 0)
    _ if is_in(pictures_with_skin, c) => @add_picture(:emoji_with_skin)
    _ if is_in(pictures, c) => @add_picture(:emoji)
    else => @advance(:other, width)
  }
}

fn Ruler.add_picture(edit self, ending: Ending) {
  @advance(ending, if @ending == :joiner { 0 } else { emoji_width })
}

fn Ruler.advance(edit self, ending: Ending, room: Int) {
  @units += room
  @ending = ending
  @last = room
}
