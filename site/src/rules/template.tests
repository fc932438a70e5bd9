test "wording is split at its placeholders" {
  expect parse(`Masz {count} dań`) == [:words("Masz "), :hole(:count), :words(" dań")]
  expect parse(`{{time}}`) == [:brace(`{`), :hole(:time), :brace(`}`)]
  expect parse(`{ilość}{`) == [:unknown("ilość"), :brace(`{`)]
  expect parse("") == []
}

test "each kind of mistake is told from the others" {
  required = [Placeholder.count]
  expect fault_in(`{count} dań`, required) is none
  expect fault_in("5 dań", required) == :lacks(:count)
  expect fault_in(`{count dań`, required) == :stray_brace
  expect fault_in(`{count} dań}`, required) == :stray_brace
  expect fault_in(`{liczba} dań`, required) == :unknown("liczba")
  expect fault_in(`{Count} dań`, required) == :unknown("Count")
  expect fault_in(`{ count } dań`, required) == :unknown(" count ")
  expect fault_in(`{count} z {count}`, required) == :repeated(:count)
  expect fault_in(`{count} za {total}`, required) == :unwanted(:total)
}

test "placeholders can come in any order" {
  expect fault_in(`{time}: {count}`, [:count, :time]) is none
  expect fault_in(`{count}`, [:count, :time]) == :lacks(:time)
}

test "wording that can't be seen is blank" {
  expect fault_in(each("", "  ", "\u{a0}", "\u{200b} \u{200b}", "\u{200b}\u{2003}\u{200b}"), [])
    == :blank
}

test "only a whole word for the currency, straight after the total, doubles it" {
  expect doubles_currency(
    each(`{total}zł`, `{total} ZŁ.`, `{total} Pln/os`, `{total} i {total} zł`)
  )
}

test "other words and other places don't double the currency" {
  expect not doubles_currency(
    each(
      `{total}`,
      `{total} złóż`,
      `{total} złotych`,
      `{total} PLN5`,
      `{total} zl`,
      `{total} €`,
      `{total}, zł`,
      `{total} w PLN`,
      `zł {total}`,
      `{count} zł`,
    )
  )
}

// The rule as README.md gives it, for all of Unicode.
fn plainly_doubles_currency(text: Str) -> Bool {
  text.split_text(`{total}`)[1..].any(after => {
    (_, visible) = unicode.split_prefix_where(after, c => c.is_space() or c == '\u{200b}')
    (word, _) = unicode.split_prefix_where(visible, unicode.is_word_char)
    unicode.lower(word) is "zł" | "pln"
  })
}

test "any three scraps after the total are read as the plain rule reads them" {
  scraps: [Str] = [
    "",
    " ",
    "\u{a0}",
    "\u{2009}",
    "\u{200b}",
    `{total}`,
    "zł",
    "zŁ",
    "z",
    "Ł",
    "PlN",
    "pl",
    "n",
    "ó",
    "5",
    "…",
    "”",
    "\u{301}",
    ".",
  ]
  start = each(`{total}`, `Płacę {total}`, `{total`, `{count}`)
  for first in scraps {
    for second in scraps {
      for third in scraps {
        text = "{start}{first}{second}{third}"
        expect doubles_currency(text) == plainly_doubles_currency(text)
      }
    }
  }
}

test "filling replaces the placeholders and leaves the mistakes to be seen" {
  expect fill(`{count} za {total}, {x}{`, placeholder => "<{placeholder.name}>")
    == `<count> za <total>, {x}{`
}

test "parsing loses nothing" (parts: List<Part>) {
  text = spell(parts)
  expect spell(parse(text)) == text
}

expect tidy("  Do \t koszyka\n") == "Do koszyka"

test "tidying takes out Unicode's direction controls, and no other character" {
  controls = unicode.property_ranges("Bidi_Control") else panic("no such property")
  for code in 0..0x10000 {
    c = Char.of(code) else continue
    is_control = controls.chunks(2).any(range => range[0] <= code <= range[1])
    expect tidy("a{c}b") == if is_control { "ab" } else if is_gap(c) { "a b" } else { "a{c}b" }
  }
}
