// The characters that can't be seen, and what a name or a wording is once they're dealt with.
import unicode

// Spaces, blanks, zero-width characters and accents with nothing under them don't count as wording.
pub fn looks_blank(text: Str) -> Bool {
  claim if text.is_empty() { result }

  unicode.trim_where(text, is_invisible).is_empty()
}

pub fn is_invisible(c: Char) -> Bool {
  is_space_or_zero_width(c) or is_drawn_blank(c) or unicode.mark_category(c) is not none
}

// No property of Unicode's covers these: the blanks of Braille, hieroglyphs and music, and the
// marks that a word processor leaves for a note or a picture.
fn is_drawn_blank(c: Char) -> Bool {
  c is '\u{2800}' | '\u{13430}'..='\u{13442}' | '\u{1d159}' | '\u{fff9}'..='\u{fffc}'
}

pub fn is_space_or_zero_width(c: Char) -> Bool {
  is_gap(c) or unicode.trim("{c}").is_empty() or unicode.is_default_ignorable(c)
}

// An ordinary space, a control character or a line break.
fn is_gap(c: Char) -> Bool {
  c is '\u{0}'..=' ' | '\u{7f}'..='\u{9f}' | '\u{2028}' | '\u{2029}'
}

// These can't be seen, and can turn what follows them backward.
fn is_direction_control(c: Char) -> Bool {
  c is '\u{61c}' | '\u{200e}' | '\u{200f}' | '\u{202a}'..='\u{202e}' | '\u{2066}'..='\u{2069}'
}

pub fn without_direction_controls(text: Str) -> Text {
  unicode.split_where(text, is_direction_control).join("")
}

// A label is one line, with single spaces between its words. A no-break space is left as it is.
pub fn tidy(text: Str) -> Text {
  undirected = without_direction_controls(text)
  unicode.split_where(undirected, is_gap).filter(word => not word.is_empty()).join(" ")
}
