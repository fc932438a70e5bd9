// Finds shorter names for one that doesn't fit.
import unicode
import ./names { first_letter_or_digit, has_letter_or_digit, is_letter_or_digit }
import ./problems { fits, name_problem }
import ./rewording { capitalized, shortenings, words_of }
import ./unseen { is_space_or_zero_width, tidy }

fn is_good_name(name: Str) -> Bool {
  tidy(name) == name and name_problem(name) is none and has_lettered_ends(name)
}

// Like `is_standard_sound`, claims suppose this, and a test tries every character.
pub spec fn is_each_letter_a_good_name() -> Bool {
  every c: Char {
    if is_letter_or_digit(c) { is_good_name("{c}") }
  }
}

pub fn shorter_names(name: Str) -> List<Text> {
  claim every shorter in result {
    tidy(shorter) == shorter
      and name_problem(shorter) is none
      and fits(:app_name, shorter)
      and has_lettered_ends(shorter)
  }

  claim if has_letter_or_digit(name) and is_each_letter_a_good_name() { not result.is_empty() }

  var found = List<Text>()
  for proposals in [name_endings(name), name_beginnings(name)] {
    shorter = proposals.first_where(is_good_name) else continue
    if not found.has(shorter) { found.push(shorter) }
  }

  if not found.is_empty() { return found }

  // No whole word fits, so one is cut. The marks before its first letter go too, if they must.
  from_visible = unicode.split_prefix_where(name, is_space_or_zero_width).1
  from_letter = unicode.split_prefix_where(name, c => not is_letter_or_digit(c)).1
  for rest in [from_visible, from_letter] {
    for letters in reverse 1..=60 {
      start = tidy(unicode.first_graphemes(rest, letters))
      if is_good_name(start) { return [start] }
    }
  }

  // Even one letter can be too wide, if it's many characters joined together.
  first = "{first_letter_or_digit(name) else return []}"
  if is_good_name(first) { [first] } else { [] }
}

// A name such as "Pierogarnia u Babci Zosi" is known by its end, so this drops words from its
// start.
fn name_endings(name: Str) -> List<Text> {
  words = words_of(name)
  var found = List<Text>()
  for first in 1..words.size {
    found.push(capitalized(with_lettered_ends(words[first..].join(" "))))
  }

  found
}

fn name_beginnings(name: Str) -> List<Text> { shortenings(name).map(with_lettered_ends) }

// Any kind of space parts two words, and so does the Braille blank, which looks like one.
fn parts_words(c: Char) -> Bool { c.is_space() or c == '\u{2800}' }

fn first_word(text: Str) -> Str { unicode.split_prefix_where(text, c => not parts_words(c)).0 }
fn last_word(text: Str) -> Str { unicode.split_suffix_where(text, c => not parts_words(c)).1 }

pub fn has_lettered_ends(name: Str) -> Bool {
  has_letter_or_digit(first_word(name)) and has_letter_or_digit(last_word(name))
}

// Takes the words that have no letter or digit off each end.
fn with_lettered_ends(name: Str) -> Text {
  (before, from_letter) = unicode.split_prefix_where(name, c => not is_letter_or_digit(c))
  (middle, after) = unicode.split_suffix_where(from_letter, c => not is_letter_or_digit(c))
  "{last_word(before)}{middle}{first_word(after)}"
}
