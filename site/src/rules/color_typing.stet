// The rules of typing in a color's field: when a code is taken, waits, is refused or gives way.
import colors
import unicode
import ./scheme { Role, Scheme, Solid, hex }

pub type Event = input(Input) | blur(has_cursor: Bool) | enter | outside_change
pub data Input { text: Text, has_cursor: Bool, is_browser_undo: Bool = false }

// What's to be done to the draft. A refusal puts back the color from before the typing began.
pub type Outcome = unchanged | taken(Solid) | refused(text: Text, fallback: Solid?)

// `fallback` is the color from before the typing began, and `expected` is the color as the last key
// left it. Either is none for an ink that follows.
data Typing { text: Text, fallback: Solid?, expected: Solid? }

pub type CodeField { role: Role, typing: Typing? = none }

pub fn CodeField.new(role: Role) -> CodeField { CodeField { role } }

pub fn CodeField.shown(self, scheme: Scheme) -> Text {
  if @typing is some(typing) { typing.text } else { hex(scheme.color(@role)) }
}

// Something else, such as another tab, has changed the color while the typing waits.
pub fn CodeField.is_overtaken(self, scheme: Scheme) -> Bool {
  @typing is some(typing) and typing.expected != scheme.own_color(@role)
}

pub fn CodeField.respond(edit self, event: Event, scheme: Scheme) -> Outcome {
  color = scheme.own_color(@role)
  match event {
    // The browser's undo reports to the field that was last typed in, even if it changes nothing
    // there.
    :input(input) if input.is_browser_undo and input.text == @shown(scheme) => :unchanged
    :input(input) if input.has_cursor => @keep_typing(input.text, color)

    // A field that has already been left will get no blur.
    :input(input) => {
      _ = @keep_typing(input.text, color)
      @finish()
    }

    // A field keeps the cursor while the client is in another tab or window.
    :blur(has_cursor) if has_cursor => :unchanged
    :blur(_) | :enter => @finish()
    :outside_change => @give_way(color)
  }
}

// A full code is taken at once, and anything else waits.
fn CodeField.keep_typing(edit self, text: Str, color: Solid?) -> Outcome {
  fallback = if @typing is some(typing) { typing.fallback } else { color }
  full = read_full_code(text)
  @typing = Typing { text, fallback, expected: if full is none { color } else { full } }
  :taken(full else return :unchanged)
}

// Whatever is in the field is now taken or refused.
fn CodeField.finish(edit self) -> Outcome {
  typing = @typing.take() else return :unchanged
  :taken(read_color(typing.text) else return :refused(typing.text, typing.fallback))
}

// The other change stands. It replaces a code that had been taken, and anything else goes on
// waiting.
fn CodeField.give_way(edit self, color: Solid?) -> Outcome {
  if @typing.take() is some(typing) and read_full_code(typing.text) is none {
    @typing = Typing { text: typing.text, fallback: color, expected: color }
  }

  :unchanged
}

// A short code doesn't count, since "#EE6" is also the start of "#EE6C4D".
fn read_full_code(text: Str) -> Solid? {
  if unicode.trim(text).replace("#", "").size == 6 { read_color(text) } else { none }
}

// Reads a color as a client might paste it from a brand book, with or without its "#".
pub fn read_color(text: Str) -> Solid? {
  code = unicode.trim(text)
  is_pantone_number = code.size == 3 and code.bytes.all(byte => byte.is_digit())
  if is_pantone_number { return none }
  Solid.of(colors.parse(code) else try colors.parse("#{code}"))
}
