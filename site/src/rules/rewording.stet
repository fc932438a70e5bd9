// Proposes better wording. Nothing here has to be right, since repairs.stet checks each proposal.
import unicode
import ./currency { without_doubled_currency }
import ./template { Part, Placeholder, parse, spell }
import ./unseen { tidy }

// Puts back the placeholders that the client probably meant, and takes out any others.
pub fn with_placeholders(wording: Str, required: [Placeholder]) -> Text {
  var text = with_stand_ins_replaced(wording, required)
  for placeholder in required {
    if not text.contains(placeholder.spelling()) { text = with_added(text, placeholder) }
  }

  tidy(without_doubled_currency(text))
}

// Nothing shows where the count belongs, so any word may be the thing that's counted.
pub fn leaves_out_count(wording: Str, required: [Placeholder]) -> Bool {
  required.has(:count) and not with_stand_ins_replaced(wording, required).contains(`{count}`)
}

// Puts in each placeholder that the client misspelled, or gave an example of.
fn with_stand_ins_replaced(wording: Str, required: [Placeholder]) -> Text {
  parts = close_braces(wording, required)
  var missing = required.filter(placeholder => not parts.has(:hole(placeholder)))
  var kept = List<Part>()
  for part in parts {
    match part {
      :words(_) => kept.push(part)
      :hole(placeholder) if required.has(placeholder) and not kept.has(part) => kept.push(part)
      :unknown(inside) if missing.first() == Placeholder.count => {
        kept += [:hole(missing.remove(0)), :words(after_first_word(inside))]
      }
      :hole(_) | :unknown(_) if not missing.is_empty() => kept.push(:hole(missing.remove(0)))
      :unknown(inside) if kept.has(:hole(:count)) => kept.push(:words(inside))
      else => {}
    }
  }

  var text = tidy(spell(kept))
  for placeholder in missing { text = with_example_replaced(text, placeholder) }
  text
}

// In "{15min}" or "{liczba minut}", only the start stands for the count.
fn after_first_word(inside: Str) -> Str {
  text = unicode.trim(inside)
  if text.bytes.first() is some(first) and first.is_digit() { return after_number(text) }
  unicode.split_prefix_where(text, c => not c.is_space()).1
}

// What follows a number such as "15", "1,5", "10-15" or "18:00".
fn after_number(text: Str) -> Str {
  (start, _) = unicode.split_prefix_where(text, c => c.is_digit() or is_in_numbers(c))
  text[unicode.split_suffix_where(start, is_in_numbers).0.size..]
}

fn is_in_numbers(c: Char) -> Bool { c is ',' | '.' | ':' | '/' | '-' | '–' }

// "{count", "count}" and "{ Count }" all become "{count}".
fn close_braces(wording: Str, required: [Placeholder]) -> List<Part> {
  var parts = parse(wording).map(part => {
    :unknown(name) = part else return part
    :hole(Placeholder.from_name(name.trim().lower_ascii()) else return part)
  })

  for placeholder in required {
    for index in 1..parts.size {
      if parts.has(:hole(placeholder)) { break }
      (parts[index - 1], parts[index]) =
        closed(parts[index - 1], parts[index], placeholder) else continue
    }
  }

  parts
}

// Two neighbors, if one is a brace with no partner and the word beside it names the placeholder.
fn closed(first: Part, second: Part, placeholder: Placeholder) -> (Part, Part)? {
  if first == :brace("\{") and second is :words(text) {
    (name, rest) = unicode.split_prefix_where(text, is_in_names)
    if is_name_for(name, placeholder) { return (:hole(placeholder), :words(rest)) }
  }

  if first is :words(text) and second == :brace("}") {
    (start, name) = unicode.split_suffix_where(text, is_in_names)
    if is_name_for(name, placeholder) { return (:words(start), :hole(placeholder)) }
  }

  none
}

fn is_in_names(c: Char) -> Bool { c == '_' or unicode.is_word_char(c) }

// What's joined to "count" may be the thing that's counted.
fn is_name_for(word: Str, placeholder: Placeholder) -> Bool {
  if placeholder == :count { word == placeholder.name } else { word.contains(placeholder.name) }
}

// A client who wrote "5 dań" or "o 18:00" gave an example where the placeholder belongs.
fn with_example_replaced(text: Str, placeholder: Placeholder) -> Text {
  var words = words_of(text)
  index = words.find_where(word => is_example_of(word, placeholder)) else return text
  while placeholder == :total and begins_with_thousands(words[index..]) { words.remove(index) }

  // The "min" of "15min" has to stay, though the "€" of "15€" has to go.
  rest = if placeholder is :count | :time { after_number(words[index]) } else { "" }
  words[index] = placeholder.spelling() + rest
  words.join(" ")
}

fn with_added(text: Str, placeholder: Placeholder) -> Text {
  var words = words_of(text)
  if placeholder == :count {
    words.insert(max(0, words.size - 1), placeholder.spelling())
  } else if text.strip_suffix("!") is some(exclaimed) {
    return "{exclaimed} {placeholder.spelling()}!"
  } else {
    words.push(placeholder.spelling())
  }

  words.join(" ")
}

fn is_example_of(word: Str, placeholder: Placeholder) -> Bool {
  word[0].is_digit() and word.has(':') == (placeholder == :time)
}

// An amount such as "1 049,99" takes more than one word.
fn begins_with_thousands(words: [Text]) -> Bool {
  [first, second, ..] = words else return false
  first.bytes.all(byte => byte.is_digit())
    and unicode.split_prefix_where(second, unicode.is_digit).0.size == 3
}

pub fn words_of(text: Str) -> List<Text> { text.words().list().map(word => Text(word)) }

const possessives: [Str] = [
  "twój", "twoja", "twoje", "mój", "moja", "moje", "nasz", "nasza", "nasze", "your", "my", "our",
  "dein", "deine", "mein", "meine", "unser", "unsere", "ваш", "ваша", "ваше", "ваші",
]

// There's no telling which word is the thing that's counted, so all that follows the count stays.
pub spec fn keeps_counted(wording: Str, shorter: Str) -> Bool {
  if wording.cut_text(`{count}`).1 is some(counted) { shorter.ends_with(counted) } else { true }
}

// Ever shorter versions.
pub fn shortenings(wording: Str) -> List<Text> {
  claim every shorter in result { keeps_counted(wording, shorter) }

  count = Placeholder.count.spelling()
  (start, some(counted)) = wording.cut_text(count) else return with_fewer_words(wording)
  with_fewer_words(start + count).map(shorter => shorter + counted)
}

// These lose a first word such as "Your", and then words from the end, but never a placeholder.
fn with_fewer_words(wording: Str) -> List<Text> {
  var words = words_of(wording), found = List<Text>()
  if words.size > 1 and possessives.has(unicode.lower(words[0])) {
    words.remove(0)
    words[0] = capitalized(words[0])
    found.push(words.join(" "))
  }

  var last_spare = find_spare(words)
  while last_spare is some(index) {
    words.remove(index)
    last_spare = find_spare(words)
    is_dangling = last_spare is some(before) and words[before].char_count() <= 2
    if not is_dangling { found.push(without_trailing_marks(words.join(" "))) }
  }

  found
}

// The last word that can go. The first always stays.
fn find_spare(words: [Text]) -> Size? {
  for index in reverse 1..words.size {
    if not words[index].has('{') { return index }
  }

  none
}

fn without_trailing_marks(text: Str) -> Text {
  unicode.split_suffix_where(text, c => c is ',' | ':' | '-' | '–' | ' ').0
}

pub fn capitalized(text: Str) -> Text {
  first = unicode.first_graphemes(text, 1)
  unicode.upper(first) + text[first.size..]
}
