const slavic_few: List<Int> = [
  2, 3, 4, 22, 23, 24, 32, 33, 34, 42, 43, 44, 52, 53, 54, 62, 63, 64, 72, 73, 74, 82, 83, 84, 92,
  93, 94,
]

fn numbers_taking(language: Language, form: Form) -> List<Int> {
  var numbers = List<Int>()
  for number in 0..=max_count {
    if language.form_for(:whole(number)) == form { numbers.push(number) }
  }

  numbers
}

test "Polish says 1 pieróg, 2 pierogi, 12 pierogów, 22 pierogi and 1,5 pieroga" {
  expect numbers_taking(:polish, :one) == [1]
  expect numbers_taking(:polish, :few) == slavic_few
  expect numbers_taking(:polish, :other) == []
  expect Language.polish.form_for(:whole(0)) == :many
  expect Language.polish.form_for(:fraction) == :other
}

test "Ukrainian goes back to the singular at 21, but not at 11" {
  expect numbers_taking(:ukrainian, :one) == [1, 21, 31, 41, 51, 61, 71, 81, 91]
  expect numbers_taking(:ukrainian, :few) == slavic_few
  expect numbers_taking(:ukrainian, :other) == []
  expect Language.ukrainian.form_for(:fraction) == :other
}

test "English and German have a singular and a plural" {
  language = each(Language.english, Language.german)
  expect language.forms() == [:one, :other]
  expect numbers_taking(language, :one) == [1]
  expect numbers_taking(language, :other).size == 99
}

test "every form has an example" (language: Language) {
  for form in language.forms() { expect not language.examples(form).is_empty() }
}

expect Language.polish.examples(:many).map(count => Language.polish.write(count))
  == ["5", "12", "21"]

expect Language.polish.write(:fraction) == "1,5"
expect Language.english.write(:fraction) == "1.5"
