// Wording with placeholders in it, such as "Zapłać {total}", and the ways that it can be wrong.
import unicode

pub table Placeholder | meaning: Str {
  count               | "the number"
  customer            | "the customer's first name"
  total               | "an amount of money with its currency"
  time                | "a time of day"
  code                | "the coupon's code"
}

pub fn Placeholder.spelling(self) -> Text { "\{{@name}}" }

// `unknown` holds what's between a pair of braces, and `brace` one that has no partner.
pub type Part = words(Text) | hole(Placeholder) | unknown(Text) | brace(Text)

pub fn Part.spelling(self) -> Text {
  match self {
    :words(text) | :brace(text) => text
    :hole(placeholder) => placeholder.spelling()
    :unknown(name) => "\{{name}}"
  }
}

const braces = ascii_set("\{}")

fn first_part(text: Str) -> Part {
  require not text.is_empty()
  claim text.starts_with(result.spelling())
  claim if result is :words(words) { not words.has('{') and not words.has('}') }

  first = text.bytes.find_in(braces) else return :words(text)
  if first > 0 { return :words(text[..first]) }
  if text[0] == '}' { return :brace("}") }
  rest = text[1..]
  next = rest.bytes.find_in(braces) else return :brace("\{")
  if rest[next] == '{' { return :brace("\{") }
  name = rest[..next]
  :hole(Placeholder.from_name(name) else return :unknown(name))
}

pub fn parse(text: Str) -> List<Part> {
  // Nothing is dropped or made up, and no brace can hide among the ordinary words.
  claim result.flat_map(part => part.spelling().bytes) == text.bytes
  claim every part in result {
    if part is :words(words) { not words.has('{') and not words.has('}') }
  }

  var parts = List<Part>(), rest = text
  while not rest.is_empty() {
    part = first_part(rest)
    rest = rest[part.spelling().size..]
    parts.push(part)
  }

  parts
}

pub fn spell(parts: [Part]) -> Text { parts.map(part => part.spelling()).join("") }

// A space or a zero-width character doesn't count as wording.
pub fn looks_blank(text: Str) -> Bool {
  claim if text.is_empty() { result }

  unicode.trim_where(text, is_invisible).is_empty()
}

fn is_invisible(c: Char) -> Bool {
  unicode.trim("{c}").is_empty() or unicode.is_default_ignorable(c)
}

// A label is one line, with single spaces between its words.
pub fn tidy(text: Str) -> Text { text.words().list().join(" ") }

// The wording says something, has each required placeholder once, and has no other braces.
pub spec fn is_exact(text: Str, required: [Placeholder]) -> Bool {
  parts = parse(text)
  not looks_blank(text)
    and parts.all(part => part is :words(_) | :hole(_))
    and every placeholder: Placeholder {
      parts.count(part => part == :hole(placeholder))
        == if required.has(placeholder) { 1 } else { 0 }
    }
}

// If the text begins with the whole word "zł" or "PLN", spaces aside, this is what follows it.
pub fn after_currency(text: Str) -> Str? {
  (_, visible) = unicode.split_prefix_where(text, is_invisible)
  (word, rest) = unicode.split_prefix_where(visible, unicode.is_word_char)
  if unicode.lower(word) is "zł" | "pln" { rest } else { none }
}

// The app writes a total with its currency, so "{total} zł" would read "104,50 zł zł".
pub fn doubles_currency(text: Str) -> Bool {
  text.split_text(Placeholder.total.spelling())[1..].any(after => after_currency(after) is not none)
}

pub type Fault =
  | blank
  | stray_brace
  | unknown(Text)
  | unwanted(Placeholder)
  | repeated(Placeholder)
  | lacks(Placeholder)
  | doubled_currency

// What the page says of the wording is true of it.
pub spec fn has_fault(text: Str, required: [Placeholder], fault: Fault) -> Bool {
  parts = parse(text)
  match fault {
    :blank => looks_blank(text)
    :stray_brace => parts.any(part => part is :brace(_))
    :unknown(name) => parts.has(:unknown(name))
    :unwanted(placeholder) => parts.has(:hole(placeholder)) and not required.has(placeholder)
    :repeated(placeholder) => parts.count(part => part == :hole(placeholder)) > 1
    :lacks(placeholder) => required.has(placeholder) and not parts.has(:hole(placeholder))
    :doubled_currency => doubles_currency(text)
  }
}

pub fn fault_in(text: Str, required: [Placeholder]) -> Fault? {
  claim (result is none) == (is_exact(text, required) and not doubles_currency(text))
  claim if result is some(fault) { has_fault(text, required, fault) }

  if looks_blank(text) { return :blank }
  parts = parse(text)
  for part in parts {
    if part is :brace(_) { return :stray_brace }
    if part is :unknown(name) { return :unknown(name) }
  }

  for placeholder in Placeholder.all {
    uses = parts.count(part => part == :hole(placeholder))
    if uses > 0 and not required.has(placeholder) { return :unwanted(placeholder) }
    if uses > 1 { return :repeated(placeholder) }
    if uses == 0 and required.has(placeholder) { return :lacks(placeholder) }
  }

  if doubles_currency(text) { :doubled_currency } else { none }
}

// Like the app, this leaves anything that it doesn't recognize on the screen, braces and all.
pub fn fill(text: Str, value_of: fn(Placeholder) -> Text) -> Text {
  var filled = ""
  for part in parse(text) {
    filled.add(if part is :hole(placeholder) { value_of(placeholder) } else { part.spelling() })
  }

  filled
}
