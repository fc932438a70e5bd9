fn ratio_of(ink: u32, ground: u32) -> Text {
  scheme = Scheme { ..plain_scheme, text: rgb(ink), card: rgb(ground) }
  write_ratio(scheme.contrast(Pair { ink: :text, ground: :card }))
}

test "contrast agrees with WCAG's well-known cases" {
  expect ratio_of(0x000000, 0xffffff) == "21.00:1"
  expect ratio_of(0x767676, 0xffffff) == "4.54:1"
  expect ratio_of(0xffffff, 0x0000ff) == "8.59:1"
  expect ratio_of(0x123456, 0x123456) == "1.00:1"
}

test "a near miss is never rounded up to the limit" {
  expect ratio_of(0x777777, 0xffffff) == "4.47:1"
  expect write_ratio(4.499) == "4.49:1"
}

test "a color can be written in several ways" {
  expect read_color(each("#ff6347", "FF6347", " tomato ", "rgb(255, 99, 71)")) == rgb(0xff6347)
  expect read_color("#f00") == rgb(0xff0000)
}

test "a color that's unfinished or see-through is refused" {
  expect read_color(each("", "#ff", "#ff634", "#ff634780", "transparent", "czerwony")) is none
}

test "a color reads back from its hex code" (value: u32) {
  expect read_color(hex(rgb(value))) == rgb(value)
}

expect hex(rgb(0x00a0ff)) == "#00A0FF"
