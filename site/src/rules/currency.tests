test "only a whole word for the currency, straight after the total, doubles it" {
  expect doubles_currency(
    each(`{total}zł`, `{total} ZŁ.`, `{total} Pln/os`, `{total} i {total} zł`)
  )
}

test "other words and other places don't double the currency" {
  expect not doubles_currency(
    each(
      `{total}`,
      `{total} złóż`,
      `{total} złotych`,
      `{total} PLN5`,
      `{total} zl`,
      `{total} €`,
      `{total}, zł`,
      `{total} w PLN`,
      `zł {total}`,
      `{count} zł`,
    )
  )
}

// The rule as README.md gives it, for all of Unicode.
fn plainly_doubles_currency(text: Str) -> Bool {
  text.split_text(`{total}`)[1..].any(after => {
    (_, visible) = unicode.split_prefix_where(after, c => c.is_space() or c == '\u{200b}')
    (word, _) = unicode.split_prefix_where(visible, unicode.is_word_char)
    unicode.lower(word) is "zł" | "pln"
  })
}

test "any three scraps after the total are read as the plain rule reads them" {
  scraps: [Str] = [
    "",
    " ",
    "\u{a0}",
    "\u{2009}",
    "\u{200b}",
    `{total}`,
    "zł",
    "zŁ",
    "z",
    "Ł",
    "PlN",
    "pl",
    "n",
    "ó",
    "5",
    "…",
    "”",
    "\u{301}",
    ".",
  ]
  start = each(`{total}`, `Płacę {total}`, `{total`, `{count}`)
  for first in scraps {
    for second in scraps {
      for third in scraps {
        text = "{start}{first}{second}{third}"
        expect doubles_currency(text) == plainly_doubles_currency(text)
      }
    }
  }
}
