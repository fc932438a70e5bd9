import random

fn ratio_of(figure: u32, ground: u32) -> Text {
  scheme = Scheme { ..plain_scheme, text: rgb(figure), card: rgb(ground) }
  write_ratio(scheme.contrast(Pair { figure: :text, ground: :card }))
}

test "contrast agrees with WCAG's well-known cases" {
  expect ratio_of(0x000000, 0xffffff) == "21.00:1"
  expect ratio_of(0x767676, 0xffffff) == "4.54:1"
  expect ratio_of(0xffffff, 0x0000ff) == "8.59:1"
  expect ratio_of(0x123456, 0x123456) == "1.00:1"
}

// WCAG 2's relative luminance, from its definition and with none of the page's code.
fn wcag_luminance(color: u32) -> F64 {
  var total = 0.0
  for (shift, weight) in [(16, 0.2126), (8, 0.7152), (0, 0.0722)] {
    level = F64((color >> shift) & 255) / 255.0
    total += weight
      * if level <= 0.04045 { level / 12.92 } else { ((level + 0.055) / 1.055).pow(2.4) }
  }

  total
}

fn expect_wcag(figure: u32, ground: u32) {
  (first, second) = (wcag_luminance(figure) + 0.05, wcag_luminance(ground) + 0.05)
  expected = max(first, second) / min(first, second)
  scheme = Scheme { ..plain_scheme, text: rgb(figure), card: rgb(ground) }
  pair = Pair { figure: :text, ground: :card }
  expect (scheme.contrast(pair) - expected).abs() < 1e-9
  expect scheme.passes(pair, :basic) == (expected >= 3.0)
  expect scheme.passes(pair, :standard) == (expected >= 4.5)
  expect scheme.passes(pair, :strict) == (expected >= 7.0)
}

test "every level of red, green, blue and gray is judged as WCAG says, against every gray" {
  step = each(u32(0x010000), 0x000100, 0x000001, 0x010101)
  for level in 0..256 {
    for gray in 0..256 { expect_wcag(u32(level) * step, u32(gray) * 0x010101) }
  }
}

test "any two colors are judged as WCAG says" (seed: u64) {
  var rng = random.new(seed)
  for _ in 0..100 {
    expect_wcag(u32(rng.below(1 << 24)), u32(rng.below(1 << 24)))
  }
}

expect Limit.all.map(limit => Text(limit.title)) == ["3:1", "4.5:1", "7:1"]

test "each role has the color that a draft saves under its name" {
  var scheme = plain_scheme
  for index, role in Role.all { scheme.set_color(role, rgb(u32(index))) }
  saved = json.parse(json.encode(scheme))
  for index, role in Role.all { expect saved.at(role.name).text() == "#{index.hex(6)}" }
}

test "a near miss is never rounded up to the limit" {
  expect ratio_of(0x777777, 0xffffff) == "4.47:1"
  expect write_ratio(4.499) == "4.49:1"
}

test "colors within a hair of a limit fall on the right side of it" {
  (figure, ground, expected) = each(
    (u32(0x989a30), u32(0xffffff), "2.99:1"),
    (0xbb17fe, 0xffffff, "4.49:1"),
    (0x632ce3, 0xffffff, "6.99:1"),
    (0x786f94, 0x000000, "4.50:1"),
  )
  expect ratio_of(figure, ground) == expected
  expect_wcag(figure, ground)
}

expect hex(rgb(0x00a0ff)) == "#00A0FF"
