// Tells when a character only adds to the emoji before it, as in a flag, a skin tone or a family.
import unicode

const pictures = ranges_of("Extended_Pictographic")
const pictures_with_skin = ranges_of("Emoji_Modifier_Base")

// The first and the last code of each range, in order.
fn ranges_of(property: Str) -> List<Int> {
  unicode.property_ranges(property) else panic("Unicode has no such property")
}

fn is_in(ranges: [Int], c: Char) -> Bool {
  next = ranges.partition_point(code => code < Int(c))
  next % 2 == 1 or ranges.get(next) == Int(c)
}

// What the text so far ends with. A joiner counts only if it follows an emoji.
pub type Ending = other | half_flag | emoji | emoji_with_skin | joiner

// The ending once `c` is added, and whether `c` is drawn as a part of the emoji that was there.
pub fn Ending.followed_by(self, c: Char) -> (Ending, Bool) {
  is_emoji = self is :emoji | :emoji_with_skin
  match c {
    // Unicode lists "©", "®" and "™" as pictures, but they're drawn as letters are.
    '\u{0}'..='\u{200c}' | '™' => (:other, false)
    '\u{200d}' if is_emoji => (:joiner, false)
    '\u{fe0f}' if is_emoji => (self, false)
    '🇦'..='🇿' => if self == :half_flag { (:other, true) } else { (:half_flag, false) }
    '🏻'..='🏿' if self == :emoji_with_skin => (:emoji, true)
    _ if is_in(pictures_with_skin, c) => (:emoji_with_skin, self == :joiner)
    _ if is_in(pictures, c) => (:emoji, self == :joiner)
    else => (:other, false)
  }
}
