import ./alphabets { written_characters }

// Arial's published widths, in thousandths of an em, are 222 for "i", 944 for "W" and 556 for a
// digit.
test "width depends on the letters, and not just on how many there are" {
  expect regular(10).width("iiiiiiiiii") == 23
  expect regular(10).width("WWWWWWWWWW") == 95
  expect regular(20).width("0123456789") == 112
  expect bold(10).width("iiiiiiiiii") == 28
  expect regular(10).width("") == 0
}

test "every Polish, Ukrainian and German letter is in the table" {
  for letter in "ąćęłńóśźżĄĆĘŁŃÓŚŹŻабвгґдеєжзиіїйклмнопрстуфхцчшщьюяҐЄІЇäöüßÄÖÜ„”’ ".chars {
    expect widths.has(letter)
  }
}

expect regular(100).width("z\u{307}") == regular(100).width("ż")
expect regular(10).width("🥟") == 13

// Polytonic Greek, Pinyin, Welsh, a hair space, and letters of four other scripts.
expect bold(10).width(each("ἀ", "ǎ", "ẁ", "\u{200a}", "寿", "ש", "ع", "ก")) == 13

// Any other change of a width could give a finished draft a problem, so it has to be meant.
test "every other character keeps the width that it has always had" {
  listed = written_characters()
  var regular_sum = 0, bold_sum = 0
  for code in 0..0x20000 {
    c = Char.of(code) else continue
    if listed.has(c) { continue }
    regular_sum += code * regular(10).units(c)
    bold_sum += code * bold(10).units(c)
  }

  expect (regular_sum, bold_sum) == (22547123463695, 22547140346227)
}

// A phone's emoji keyboard adds U+FE0F, which has the sign drawn as an emoji.
expect regular(10).width("®\u{fe0f}") == 13
expect regular(10).width(each("1\u{fe0f}\u{20e3}", "1\u{20e3}")) == 13

test "whatever Unicode lets be drawn as an emoji takes an emoji's room when it is" {
  for range in (unicode.property_ranges("Emoji") else panic("no such property")).chunks(2) {
    for code in range[0]..=range[1] {
      for font in [regular(10), bold(10)] { expect font.width("{Char(code)}\u{fe0f}") == 13 }
    }
  }
}

test "text is cut only when it has to be" {
  expect regular(10).cut_to(56, "0123456789") == "0123456789"
  expect regular(10).cut_to(55, "0123456789") == "01234567…"
}

test "cut text fits" (text: Text, spare: u8) {
  room = 12 + Int(spare)
  expect bold(12).width(bold(12).cut_to(room, text)) <= room
}
