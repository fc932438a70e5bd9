// Wording with placeholders in it, such as "Zapłać {total}", and the ways that it can be wrong.
import unicode

pub table Placeholder | meaning: Str {
  count               | "the number"
  customer            | "the customer's first name"
  total               | "an amount of money with its currency"
  time                | "a time of day"
  code                | "the coupon's code"
}

pub fn Placeholder.spelling(self) -> Text { "\{{@name}}" }

// `unknown` holds what's between a pair of braces, and `brace` one that has no partner.
pub type Part = words(Text) | hole(Placeholder) | unknown(Text) | brace(Text)

pub fn Part.spelling(self) -> Text {
  match self {
    :words(text) | :brace(text) => text
    :hole(placeholder) => placeholder.spelling()
    :unknown(name) => "\{{name}}"
  }
}

const braces = ascii_set("\{}")

fn first_part(text: Str) -> Part {
  require not text.is_empty()
  claim text.starts_with(result.spelling())
  claim if result is :words(words) { not words.has('{') and not words.has('}') }

  first = text.bytes.find_in(braces) else return :words(text)
  if first > 0 { return :words(text[..first]) }
  if text[0] == '}' { return :brace("}") }
  rest = text[1..]
  next = rest.bytes.find_in(braces) else return :brace("\{")
  if rest[next] == '{' { return :brace("\{") }
  name = rest[..next]
  :hole(Placeholder.from_name(name) else return :unknown(name))
}

pub fn parse(text: Str) -> List<Part> {
  // Nothing is dropped or made up, and no brace can hide among the ordinary words.
  claim result.flat_map(part => part.spelling().bytes) == text.bytes
  claim every part in result {
    if part is :words(words) { not words.has('{') and not words.has('}') }
  }

  var parts = List<Part>(), rest = text
  while not rest.is_empty() {
    part = first_part(rest)
    rest = rest[part.spelling().size..]
    parts.push(part)
  }

  parts
}

pub fn spell(parts: [Part]) -> Text { parts.map(part => part.spelling()).join("") }

// Spaces, blanks, zero-width characters and accents with nothing under them don't count as wording.
pub fn looks_blank(text: Str) -> Bool {
  claim if text.is_empty() { result }

  unicode.trim_where(text, is_invisible).is_empty()
}

pub fn is_invisible(c: Char) -> Bool {
  is_space_or_zero_width(c) or is_drawn_blank(c) or unicode.mark_category(c) is not none
}

// No property of Unicode's covers these: the blanks of Braille, hieroglyphs and music, and the
// marks that a word processor leaves for a note or a picture.
fn is_drawn_blank(c: Char) -> Bool {
  c is '\u{2800}' | '\u{13430}'..='\u{13442}' | '\u{1d159}' | '\u{fff9}'..='\u{fffc}'
}

fn is_space_or_zero_width(c: Char) -> Bool {
  is_gap(c) or unicode.trim("{c}").is_empty() or unicode.is_default_ignorable(c)
}

// An ordinary space, a control character or a line break.
fn is_gap(c: Char) -> Bool {
  c is '\u{0}'..=' ' | '\u{7f}'..='\u{9f}' | '\u{2028}' | '\u{2029}'
}

// These can't be seen, and can turn what follows them backward.
fn is_direction_control(c: Char) -> Bool {
  c is '\u{61c}' | '\u{200e}' | '\u{200f}' | '\u{202a}'..='\u{202e}' | '\u{2066}'..='\u{2069}'
}

pub fn without_direction_controls(text: Str) -> Text {
  unicode.split_where(text, is_direction_control).join("")
}

// A label is one line, with single spaces between its words. A no-break space is left as it is.
pub fn tidy(text: Str) -> Text {
  undirected = without_direction_controls(text)
  unicode.split_where(undirected, is_gap).filter(word => not word.is_empty()).join(" ")
}

// The wording says something, has each required placeholder once, and has no other braces.
pub spec fn is_exact(text: Str, required: [Placeholder]) -> Bool {
  parts = parse(text)
  not looks_blank(text)
    and parts.all(part => part is :words(_) | :hole(_))
    and every placeholder: Placeholder {
      parts.count(part => part == :hole(placeholder))
        == if required.has(placeholder) { 1 } else { 0 }
    }
}

// The first three bytes are "zł" or "PLN", in any letter case.
spec fn spells_currency(text: [u8]) -> Bool {
  if text.size < 3 { return false }
  (text[0] is 'z' | 'Z' and (appears_at(text, "ł", 1) or appears_at(text, "Ł", 1)))
    or (text[0] is 'p' | 'P' and text[1] is 'l' | 'L' and text[2] is 'n' | 'N')
}

// The bytes are any ordinary or no-break spaces, then the currency, and then nothing, or an ASCII
// character that's no letter or digit. The code is proved to recognize at least this much.
spec fn begins_with_currency(text: [u8]) -> Bool {
  decreases text.size

  if text.starts_with(" ") { return begins_with_currency(text[1..]) }
  if text.starts_with("\u{a0}") { return begins_with_currency(text[2..]) }
  if text.starts_with("\u{202f}") { return begins_with_currency(text[3..]) }
  spells_currency(text)
    and (text.size == 3 or (text[3] < 128 and text[3] is not 'a'..='z' | 'A'..='Z' | '0'..='9'))
}

pub spec fn has_currency_after_total(text: [u8]) -> Bool {
  any at in 0..text.size {
    appears_at(text, `{total}`, at) and begins_with_currency(text[at + 7..])
  }
}

const currencies: [Str] = [
  "zł", "zŁ", "Zł", "ZŁ", "pln", "plN", "pLn", "pLN", "Pln", "PlN", "PLn", "PLN",
]

// If the text begins with the whole word "zł" or "PLN", spaces aside, this is what follows it.
pub fn after_currency(text: Str) -> Str? {
  claim if begins_with_currency(text) { result is not none }
  claim if result is some(rest) {
    text.size >= rest.size + 3
      and text.ends_with(rest)
      and spells_currency(text[text.size - rest.size - 3..])
  }

  visible = without_leading_space(text)
  for currency in currencies {
    if visible.strip_prefix(currency) is some(rest) and not begins_with_word(rest) { return rest }
  }

  none
}

pub fn without_leading_space(text: Str) -> Str {
  claim text.ends_with(result)
  claim if begins_with_currency(text) {
    begins_with_currency(result) and result[0] is 'z' | 'Z' | 'p' | 'P'
  }

  var rest = text
  loop {
    invariant text.ends_with(rest)
    invariant if begins_with_currency(text) { begins_with_currency(rest) }

    var later = rest
    if not (later.next_char() is some(first) and is_space_or_zero_width(first)) { return rest }
    rest = later
  }
}

fn begins_with_word(text: Str) -> Bool {
  claim if result {
    text[0] >= 128 or text[0] is 'a'..='z' | 'A'..='Z' | '0'..='9'
  }

  var rest = text
  rest.next_char() is some(first) and unicode.is_word_char(first)
}

// The app writes a total with its currency, so "{total} zł" would read "104,50 zł zł".
pub fn doubles_currency(text: Str) -> Bool {
  claim if has_currency_after_total(text) { result }
  claim if result {
    any at in 0..text.size {
      appears_at(text, `{total}`, at) and after_currency(text[at + 7..]) is not none
    }
  }

  total = Placeholder.total.spelling()
  for at in 0..text.size {
    if text.bytes[at..].starts_with(total) and after_currency(text[at + total.size..]) is not none {
      return true
    }
  }

  false
}

pub type Fault =
  | blank
  | stray_brace
  | unknown(Text)
  | unwanted(Placeholder)
  | repeated(Placeholder)
  | lacks(Placeholder)
  | doubled_currency

// What the page says of the wording is true of it.
pub spec fn has_fault(text: Str, required: [Placeholder], fault: Fault) -> Bool {
  parts = parse(text)
  match fault {
    :blank => looks_blank(text)
    :stray_brace => parts.any(part => part is :brace(_))
    :unknown(name) => parts.has(:unknown(name))
    :unwanted(placeholder) => parts.has(:hole(placeholder)) and not required.has(placeholder)
    :repeated(placeholder) => parts.count(part => part == :hole(placeholder)) > 1
    :lacks(placeholder) => required.has(placeholder) and not parts.has(:hole(placeholder))
    :doubled_currency => doubles_currency(text)
  }
}

pub fn fault_in(text: Str, required: [Placeholder]) -> Fault? {
  claim (result is none) == (is_exact(text, required) and not doubles_currency(text))
  claim if result is some(fault) { has_fault(text, required, fault) }

  if looks_blank(text) { return :blank }
  parts = parse(text)
  for part in parts {
    if part is :brace(_) { return :stray_brace }
    if part is :unknown(name) { return :unknown(name) }
  }

  for placeholder in Placeholder.all {
    uses = parts.count(part => part == :hole(placeholder))
    if uses > 0 and not required.has(placeholder) { return :unwanted(placeholder) }
    if uses > 1 { return :repeated(placeholder) }
    if uses == 0 and required.has(placeholder) { return :lacks(placeholder) }
  }

  if doubles_currency(text) { :doubled_currency } else { none }
}

// Like the app, this leaves anything that it doesn't recognize on the screen, braces and all.
pub fn fill(text: Str, value_of: fn(Placeholder) -> Text) -> Text {
  var filled = ""
  for part in parse(text) {
    filled.add(if part is :hole(placeholder) { value_of(placeholder) } else { part.spelling() })
  }

  filled
}
