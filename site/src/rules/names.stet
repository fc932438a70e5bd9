// What makes some text a name.
import unicode
import ./template { is_invisible }

// A letter or a digit that can be seen, in any alphabet.
pub fn is_letter_or_digit(c: Char) -> Bool {
  // Unicode files some apostrophes, accents and dashes under letters, such as "ʼ", "ˇ" and "ー".
  is_sign = unicode.category(c) == :modifier_letter and unicode.script(c) == :common
  unicode.is_word_char(c) and not is_sign and not is_invisible(c)
}

pub fn first_letter_or_digit(text: Str) -> Char? {
  for c in text.chars {
    if is_letter_or_digit(c) { return c }
  }

  none
}

pub fn has_letter_or_digit(text: Str) -> Bool { first_letter_or_digit(text) is not none }

// Any kind of space parts two words, and so does the Braille blank, which looks like one.
fn parts_words(c: Char) -> Bool { c.is_space() or c == '\u{2800}' }

// The first word has a letter or a digit, and so has the last.
pub fn has_lettered_ends(name: Str) -> Bool {
  (first_word, _) = unicode.split_prefix_where(name, c => not parts_words(c))
  (_, last_word) = unicode.split_suffix_where(name, c => not parts_words(c))
  has_letter_or_digit(first_word) and has_letter_or_digit(last_word)
}
