// How much room emoji take. A flag, a skin tone or a family is several characters drawn as one.
import unicode

// This is 1.3 em in the font's units, which is wider than any letter.
pub const emoji_width = 2662

const pictures = ranges_of("Extended_Pictographic")
const pictures_with_skin = ranges_of("Emoji_Modifier_Base")

// The first and the last code of each range, in order.
fn ranges_of(property: Str) -> List<Int> {
  unicode.property_ranges(property) else panic("Unicode has no such property")
}

fn is_in(ranges: [Int], c: Char) -> Bool {
  next = ranges.partition_point(code => code < Int(c))
  next % 2 == 1 or ranges.get(next) == Int(c)
}

// What the text so far ends with. A joiner counts only if it follows an emoji.
pub type Ending = plain(width: Int) | half_flag | emoji | emoji_with_skin | joiner

// Moves on to `c`, which takes `width` by itself, and says how much wider the text then is.
pub fn Ending.add(edit self, c: Char, width: Int) -> Int {
  (ending, added): (Ending, Int) = match c {
    // Unicode lists "©", "®" and "™" as pictures, but they're drawn as letters are.
    '\u{0}'..='\u{200c}' | '™' => (:plain(width), width)
    '\u{200d}' if @is_emoji() => (:joiner, 0)

    // These two have the character before them, such as "®" or "1", drawn as an emoji.
    '\u{fe0f}' | '\u{20e3}' => match self {
      :plain(before) if before > 0 => (:plain(0), emoji_width - before)
      _ if @is_emoji() and c == '\u{fe0f}' => (self, 0)
      else => (:plain(0), 0)
    }
    '🇦'..='🇿' => if self is :half_flag { (:plain(0), 0) } else { (:half_flag, emoji_width) }
    '🏻'..='🏿' if self is :emoji_with_skin => (:emoji, 0)
    _ if is_in(pictures_with_skin, c) => (:emoji_with_skin, @room_for_picture())
    _ if is_in(pictures, c) => (:emoji, @room_for_picture())
    else => (:plain(width), width)
  }

  self = ending
  added
}

fn Ending.is_emoji(self) -> Bool { self is :emoji | :emoji_with_skin }

fn Ending.room_for_picture(self) -> Int {
  if self is :joiner { 0 } else { emoji_width }
}
