// The ways that wording can be wrong, however much room it has.
import ./currency { doubles_currency }
import ./template { Placeholder, parse }
import ./unseen { looks_blank }

// The wording says something, has each required placeholder once, and has no other braces.
pub spec fn is_exact(text: Str, required: [Placeholder]) -> Bool {
  parts = parse(text)
  not looks_blank(text)
    and parts.all(part => part is :words(_) | :hole(_))
    and every placeholder: Placeholder {
      parts.count(part => part == :hole(placeholder))
        == if required.has(placeholder) { 1 } else { 0 }
    }
}

pub type Fault =
  | blank
  | stray_brace
  | unknown(Text)
  | unwanted(Placeholder)
  | repeated(Placeholder)
  | lacks(Placeholder)
  | doubled_currency

// What the page says of the wording is true of it.
pub spec fn has_fault(text: Str, required: [Placeholder], fault: Fault) -> Bool {
  parts = parse(text)
  match fault {
    :blank => looks_blank(text)
    :stray_brace => parts.any(part => part is :brace(_))
    :unknown(name) => parts.has(:unknown(name))
    :unwanted(placeholder) => parts.has(:hole(placeholder)) and not required.has(placeholder)
    :repeated(placeholder) => parts.count(part => part == :hole(placeholder)) > 1
    :lacks(placeholder) => required.has(placeholder) and not parts.has(:hole(placeholder))
    :doubled_currency => doubles_currency(text)
  }
}

pub fn fault_in(text: Str, required: [Placeholder]) -> Fault? {
  claim (result is none) == (is_exact(text, required) and not doubles_currency(text))
  claim if result is some(fault) { has_fault(text, required, fault) }

  if looks_blank(text) { return :blank }
  parts = parse(text)
  for part in parts {
    if part is :brace(_) { return :stray_brace }
    if part is :unknown(name) { return :unknown(name) }
  }

  for placeholder in Placeholder.all {
    uses = parts.count(part => part == :hole(placeholder))
    if uses > 0 and not required.has(placeholder) { return :unwanted(placeholder) }
    if uses > 1 { return :repeated(placeholder) }
    if uses == 0 and required.has(placeholder) { return :lacks(placeholder) }
  }

  if doubles_currency(text) { :doubled_currency } else { none }
}
