// The app writes a total with its currency, so wording mustn't have "zł" or "PLN" straight after
// one.
import unicode
import ./template { Placeholder }
import ./unseen { is_space_or_zero_width }

// The first three bytes are "zł" or "PLN", in any letter case.
spec fn spells_currency(text: [u8]) -> Bool {
  if text.size < 3 { return false }
  (text[0] is 'z' | 'Z' and (appears_at(text, "ł", 1) or appears_at(text, "Ł", 1)))
    or (text[0] is 'p' | 'P' and text[1] is 'l' | 'L' and text[2] is 'n' | 'N')
}

// The bytes are any ordinary or no-break spaces, then the currency, and then nothing, or an ASCII
// character that's no letter or digit. The code is proved to recognize at least this much.
spec fn begins_with_currency(text: [u8]) -> Bool {
  decreases text.size

  if text.starts_with(" ") { return begins_with_currency(text[1..]) }
  if text.starts_with("\u{a0}") { return begins_with_currency(text[2..]) }
  if text.starts_with("\u{202f}") { return begins_with_currency(text[3..]) }
  spells_currency(text)
    and (text.size == 3 or (text[3] < 128 and text[3] is not 'a'..='z' | 'A'..='Z' | '0'..='9'))
}

pub spec fn has_currency_after_total(text: [u8]) -> Bool {
  any at in 0..text.size {
    appears_at(text, `{total}`, at) and begins_with_currency(text[at + 7..])
  }
}

const currencies: [Str] = [
  "zł", "zŁ", "Zł", "ZŁ", "pln", "plN", "pLn", "pLN", "Pln", "PlN", "PLn", "PLN",
]

// If the text begins with the whole word "zł" or "PLN", spaces aside, this is what follows it.
fn after_currency(text: Str) -> Str? {
  claim if begins_with_currency(text) { result is not none }
  claim if result is some(rest) {
    text.size >= rest.size + 3
      and text.ends_with(rest)
      and spells_currency(text[text.size - rest.size - 3..])
  }

  visible = without_leading_space(text)
  for currency in currencies {
    if visible.strip_prefix(currency) is some(rest) and not begins_with_word(rest) { return rest }
  }

  none
}

fn without_leading_space(text: Str) -> Str {
  claim text.ends_with(result)
  claim if begins_with_currency(text) {
    begins_with_currency(result) and result[0] is 'z' | 'Z' | 'p' | 'P'
  }

  var rest = text
  loop {
    invariant text.ends_with(rest)
    invariant if begins_with_currency(text) { begins_with_currency(rest) }

    var later = rest
    if not (later.next_char() is some(first) and is_space_or_zero_width(first)) { return rest }
    rest = later
  }
}

fn begins_with_word(text: Str) -> Bool {
  claim if result {
    text[0] >= 128 or text[0] is 'a'..='z' | 'A'..='Z' | '0'..='9'
  }

  var rest = text
  rest.next_char() is some(first) and unicode.is_word_char(first)
}

// "{total} zł" would read "104,50 zł zł".
pub fn doubles_currency(text: Str) -> Bool {
  claim if has_currency_after_total(text) { result }
  claim if result {
    any at in 0..text.size {
      appears_at(text, `{total}`, at) and after_currency(text[at + 7..]) is not none
    }
  }

  total = Placeholder.total.spelling()
  for at in 0..text.size {
    if text.bytes[at..].starts_with(total) and after_currency(text[at + total.size..]) is not none {
      return true
    }
  }

  false
}

// The total brings its own currency, however it came to be in the wording.
pub fn without_doubled_currency(text: Str) -> Text {
  total = Placeholder.total.spelling()
  (before, some(after)) = text.cut_text(total) else return text
  var rest = after
  while after_currency(rest) is some(shorter) { rest = shorter }
  "{before}{total}{rest}"
}
