import ./scheme { plain_scheme, rgb }

test "a color can be written in several ways" {
  expect read_color(each("#ff6347", "FF6347", " tomato ", "rgb(255, 99, 71)")) == rgb(0xff6347)
  expect read_color("#f00") == rgb(0xff0000)
}

expect read_color(each("\u{a0}#ff6347", "FF6347\u{a0}")) == rgb(0xff6347)

test "a color that's unfinished or see-through is refused" {
  expect read_color(each("", "#ff", "#ff634", "#ff634780", "transparent", "czerwony")) is none
}

test "every short code is a color, unless it's a number with no #" {
  for code in 0..0x1000 {
    digits = code.hex(3)
    color = rgb(u32((code >> 8) * 0x110000 + ((code >> 4) & 15) * 0x1100 + (code & 15) * 0x11))
    is_number = digits.to_int() is not none
    for space in ["", " ", "\u{a0}"] {
      expect read_color("{space}#{digits}{space}") == color
      expect read_color("{space}{digits}{space}") == if is_number { none } else { some(color) }
    }
  }
}

test "no Pantone number is a color, with or without the letter for its paper" {
  for number in 0..10000 {
    for paper in ["", "C", " C", "U"] { expect read_color("{number.zero_pad(3)}{paper}") is none }
  }
}

test "a color reads back from its hex code" (value: u32) {
  expect read_color(hex(rgb(value))) == rgb(value)
}

fn key(text: Str) -> Event { :input(Input { text, has_cursor: true }) }

test "a refusal puts back the color from before the first key, though a code was taken since" {
  var field = CodeField(:brand)
  expect field.respond(key("#112233"), plain_scheme) == :taken(rgb(0x112233))
  changed = plain_scheme.with_color(:brand, rgb(0x112233))
  expect not field.is_overtaken(changed)
  expect field.respond(key("#1122334"), changed) == :unchanged
  expect field.respond(:enter, changed) == :refused("#1122334", plain_scheme.brand)
}

test "the browser's undo in a field that's been left is settled at once, if it changes anything" {
  (text, expected) = each(
    ("#1F4A8A", Outcome.unchanged),
    ("#fa0", :taken(rgb(0xffaa00))),
    ("#12", :refused("#12", none)),
  )
  var field = CodeField(:brand_ink)
  undo = Event.input(Input { text, has_cursor: false, is_browser_undo: true })
  expect field.respond(undo, plain_scheme) == expected
  expect field.shown(plain_scheme) == "#1F4A8A"
}
