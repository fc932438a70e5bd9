test "wording is split at its placeholders" {
  expect parse(`Masz {count} dań`) == [:words("Masz "), :hole(:count), :words(" dań")]
  expect parse(`{{time}}`) == [:brace(`{`), :hole(:time), :brace(`}`)]
  expect parse(`{ilość}{`) == [:unknown("ilość"), :brace(`{`)]
  expect parse("") == []
}

test "filling replaces the placeholders and leaves the mistakes to be seen" {
  expect fill(`{count} za {total}, {x}{`, placeholder => "<{placeholder.name}>")
    == `<count> za <total>, {x}{`
}

test "parsing loses nothing" (parts: List<Part>) {
  text = spell(parts)
  expect spell(parse(text)) == text
}
