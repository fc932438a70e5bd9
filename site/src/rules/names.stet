// What makes some text a name.
import unicode
import ./unseen { is_invisible }

// A letter or a digit that can be seen, in any alphabet.
pub fn is_letter_or_digit(c: Char) -> Bool {
  // Unicode files some apostrophes, accents and dashes under letters, such as "ʼ", "ˇ" and "ー".
  is_sign = unicode.category(c) == :modifier_letter and unicode.script(c) == :common
  unicode.is_word_char(c) and not is_sign and not is_invisible(c)
}

pub fn first_letter_or_digit(text: Str) -> Char? {
  for c in text.chars {
    if is_letter_or_digit(c) { return c }
  }

  none
}

pub fn has_letter_or_digit(text: Str) -> Bool { first_letter_or_digit(text) is not none }
