// What makes some text a name.
import unicode
import ./unseen { is_invisible }

// A letter or a digit that can be seen, in any alphabet.
pub fn is_letter_or_digit(c: Char) -> Bool {
  // Unicode files some apostrophes, accents and dashes under letters, such as "ʼ", "ˇ" and "ー".
  is_sign = unicode.category(c) == :modifier_letter and unicode.script(c) == :common
  unicode.is_word_char(c) and not is_sign and not is_invisible(c)
}

pub fn first_letter_or_digit(text: Str) -> Char? {
  for c in text.chars {
    if is_letter_or_digit(c) { return c }
  }

  none
}

pub fn has_letter_or_digit(text: Str) -> Bool { first_letter_or_digit(text) is not none }

// Any kind of space parts two words, and so does the Braille blank, which looks like one.
fn parts_words(c: Char) -> Bool { c.is_space() or c == '\u{2800}' }

fn first_word(text: Str) -> Str { unicode.split_prefix_where(text, c => not parts_words(c)).0 }
fn last_word(text: Str) -> Str { unicode.split_suffix_where(text, c => not parts_words(c)).1 }

pub fn has_lettered_ends(name: Str) -> Bool {
  has_letter_or_digit(first_word(name)) and has_letter_or_digit(last_word(name))
}

// Takes the words that have no letter or digit off each end.
pub fn with_lettered_ends(name: Str) -> Text {
  (before, from_letter) = unicode.split_prefix_where(name, c => not is_letter_or_digit(c))
  (middle, after) = unicode.split_suffix_where(from_letter, c => not is_letter_or_digit(c))
  "{last_word(before)}{middle}{first_word(after)}"
}
