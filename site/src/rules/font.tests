import ./characters { characters_with, written_characters }

// Arial's published widths, in thousandths of an em, are 222 for "i", 944 for "W" and 556 for a
// digit.
test "width depends on the letters, and not just on how many there are" {
  expect regular(10).width("iiiiiiiiii") == 23
  expect regular(10).width("WWWWWWWWWW") == 95
  expect regular(20).width("0123456789") == 112
  expect bold(10).width("iiiiiiiiii") == 28
  expect regular(10).width("") == 0
}

test "every Polish, Ukrainian and German letter is in the table" {
  for letter in "ąćęłńóśźżĄĆĘŁŃÓŚŹŻабвгґдеєжзиіїйклмнопрстуфхцчшщьюяҐЄІЇäöüßÄÖÜ„”’ ".chars {
    expect widths.has(letter)
  }
}

expect regular(100).width("z\u{307}") == regular(100).width("ż")
expect regular(10).width("🥟") == 13

// Polytonic Greek, Pinyin, Welsh, a hair space, and letters of four other scripts.
expect bold(10).width(each("ἀ", "ǎ", "ẁ", "\u{200a}", "寿", "ש", "ع", "ก")) == 13

// Any other change of a width could give a finished draft a problem, so it has to be meant.
test "every other character keeps the width that it has always had" {
  listed = written_characters()
  var regular_sum = 0, bold_sum = 0
  for code in 0..0x20000 {
    c = Char.of(code) else continue
    if listed.has(c) { continue }
    regular_sum += code * regular(10).units(c)
    bold_sum += code * bold(10).units(c)
  }

  expect (regular_sum, bold_sum) == (22547123463695, 22547140346227)
}

// A phone's emoji keyboard adds U+FE0F, which has the sign drawn as an emoji.
expect regular(10).width("®\u{fe0f}") == 13
expect regular(10).width(each("1\u{fe0f}\u{20e3}", "1\u{20e3}")) == 13

test "whatever Unicode lets be drawn as an emoji takes an emoji's room when it is" {
  for c in characters_with("Emoji") {
    for font in [regular(10), bold(10)] { expect font.width("{c}\u{fe0f}") == 13 }
  }
}

test "text is cut only when it has to be" {
  expect regular(10).cut_to(56, "0123456789") == "0123456789"
  expect regular(10).cut_to(55, "0123456789") == "01234567…"
}

test "cut text fits" (text: Text, spare: u8) {
  room = 12 + Int(spare)
  expect bold(12).width(bold(12).cut_to(room, text)) <= room
}

test "every flag, every emoji with a skin tone and every joined emoji counts as one" {
  font = each(regular(10), bold(10))
  halves = characters_with("Regional_Indicator")
  for first in halves {
    for second in halves { expect font.width("{first}{second}") == 13 }
  }

  for person in characters_with("Emoji_Modifier_Base") {
    for tone in characters_with("Emoji_Modifier") {
      expect font.width("{person}{tone}") == 13
      expect font.width("{person}{tone}\u{200d}♀\u{fe0f}") == 13
    }
  }

  for picture in characters_with("Extended_Pictographic") {
    if picture is '©' | '®' | '™' { continue }
    expect font.width("{picture}\u{200d}{picture}") == 13
    expect font.width("{picture}\u{fe0f}\u{200d}{picture}\u{fe0f}") == 13
  }
}

// Each of these is one thing to the eye.
table Symbol | text: Str                                 | is_emoji: Bool {
  letter     | "W"                                       | false
  accented   | "z\u{307}"                                | false
  dot        | "."                                       | false
  sign       | "©"                                       | false
  plain      | "🥟"                                      | true
  keycap     | "1\u{fe0f}\u{20e3}"                       | true
  poland     | "🇵🇱"                                      | true
  ukraine    | "🇺🇦"                                      | true
  wales      | "🏴\u{e0067}\u{e0062}\u{e0077}\u{e006c}\u{e0073}\u{e007f}" | true
  rainbow    | "🏳\u{fe0f}\u{200d}🌈"                     | true
  thumb      | "👍"                                      | true
  toned      | "👍🏼"                                      | true
  pointing   | "☝\u{fe0f}🏿"                             | true
  cook       | "👩🏽\u{200d}🍳"                            | true
  family     | "👨\u{200d}👩\u{200d}👧\u{200d}👦"        | true
  kiss       | "👩🏻\u{200d}❤\u{fe0f}\u{200d}💋\u{200d}👨🏿" | true
}

fn written(symbols: [Symbol]) -> Text { symbols.map(symbol => Text(symbol.text)).join("") }

test "any emoji is measured and cut just as a plain one is" (symbols: List<Symbol>, room: u8) {
  plain = symbols.map(symbol => if symbol.is_emoji { Symbol.plain } else { symbol })
  expect bold(18).width(written(symbols)) == bold(18).width(written(plain))
  if bold(18).width(written(plain)) <= room { return }
  kept = unicode.grapheme_count(bold(18).cut_to(room, written(plain))) - 1
  expect bold(18).cut_to(room, written(symbols)) == "{written(symbols[..kept])}…"
}

// A lone half of a flag, a tone on what has no skin, and a joiner beside a letter join nothing.
test "characters that don't make one emoji each take their own room" {
  font = regular(units_per_em)
  scraps = "aب1©🥟👍🏼🇵\u{200d}\u{200b}\u{301}".chars.list()
  for first in scraps {
    for second in scraps {
      for third in scraps {
        text = "{first}{second}{third}"
        is_joined = first is '🥟' | '👍' and second == '\u{200d}' and third is '🥟' | '👍'
        if is_joined or text.contains("👍🏼") or text.contains("🇵🇵") { continue }
        expect font.width(text) == font.units(first) + font.units(second) + font.units(third)
      }
    }
  }
}
