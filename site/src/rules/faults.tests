test "each kind of mistake is told from the others" {
  required = [Placeholder.count]
  expect fault_in(`{count} dań`, required) is none
  expect fault_in("5 dań", required) == :lacks(:count)
  expect fault_in(`{count dań`, required) == :stray_brace
  expect fault_in(`{count} dań}`, required) == :stray_brace
  expect fault_in(`{liczba} dań`, required) == :unknown("liczba")
  expect fault_in(`{Count} dań`, required) == :unknown("Count")
  expect fault_in(`{ count } dań`, required) == :unknown(" count ")
  expect fault_in(`{count} z {count}`, required) == :repeated(:count)
  expect fault_in(`{count} za {total}`, required) == :unwanted(:total)
}

test "placeholders can come in any order" {
  expect fault_in(`{time}: {count}`, [:count, :time]) is none
  expect fault_in(`{count}`, [:count, :time]) == :lacks(:time)
}

test "wording that can't be seen is blank" {
  expect fault_in(each("", "  ", "\u{a0}", "\u{200b} \u{200b}", "\u{200b}\u{2003}\u{200b}"), [])
    == :blank
}
