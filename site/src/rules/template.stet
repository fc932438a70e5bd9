// Wording with placeholders in it, such as "Zapłać {total}".

pub table Placeholder | meaning: Str {
  count               | "the number"
  customer            | "the customer's first name"
  total               | "an amount of money with its currency"
  time                | "a time of day"
  code                | "the coupon's code"
}

pub fn Placeholder.spelling(self) -> Text { "\{{@name}}" }

// `unknown` holds what's between a pair of braces, and `brace` one that has no partner.
pub type Part = words(Text) | hole(Placeholder) | unknown(Text) | brace(Text)

pub fn Part.spelling(self) -> Text {
  match self {
    :words(text) | :brace(text) => text
    :hole(placeholder) => placeholder.spelling()
    :unknown(name) => "\{{name}}"
  }
}

const braces = ascii_set("\{}")

fn first_part(text: Str) -> Part {
  require not text.is_empty()
  claim text.starts_with(result.spelling())
  claim if result is :words(words) { not words.has('{') and not words.has('}') }

  first = text.bytes.find_in(braces) else return :words(text)
  if first > 0 { return :words(text[..first]) }
  if text[0] == '}' { return :brace("}") }
  rest = text[1..]
  next = rest.bytes.find_in(braces) else return :brace("\{")
  if rest[next] == '{' { return :brace("\{") }
  name = rest[..next]
  :hole(Placeholder.from_name(name) else return :unknown(name))
}

pub fn parse(text: Str) -> List<Part> {
  // Nothing is dropped or made up, and no brace can hide among the ordinary words.
  claim result.flat_map(part => part.spelling().bytes) == text.bytes
  claim every part in result {
    if part is :words(words) { not words.has('{') and not words.has('}') }
  }

  var parts = List<Part>(), rest = text
  while not rest.is_empty() {
    part = first_part(rest)
    rest = rest[part.spelling().size..]
    parts.push(part)
  }

  parts
}

pub fn spell(parts: [Part]) -> Text { parts.map(part => part.spelling()).join("") }

// Like the app, this leaves anything that it doesn't recognize on the screen, braces and all.
pub fn fill(text: Str, value_of: fn(Placeholder) -> Text) -> Text {
  var filled = ""
  for part in parse(text) {
    filled.add(if part is :hole(placeholder) { value_of(placeholder) } else { part.spelling() })
  }

  filled
}
