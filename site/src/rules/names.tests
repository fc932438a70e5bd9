import ./characters { characters_with }
import ./clients { file_for }
import ./intake { Intake }
import ./problems { name_problem }

test "no mark, symbol or emoji is a name, though any of them can be in one" {
  for c in ["P", "S"].flat_map(characters_with) + ['\u{2bc}', 'ˇ', 'ー', '\u{640}'] {
    expect name_problem("{c}") == :no_name
    expect name_problem("{c}".repeat(60)) == :no_name
    expect name_problem("{c}a{c}") is none
  }
}

test "a letter or a digit of any alphabet is a name" {
  name =
    each("ż", "Ї", "ώ", "ữ", "ש", "ع", "ก", "क", "한", "の", "々", "〇", "0", "٤", "Ⅷ", "z\u{307}")
  expect file_for(Intake { ..Intake.blank(), name }).at("app_name").text() == name
}

expect name_problem("🥟\u{200d}".repeat(9) + "🥟") == :no_name
expect name_problem("🥟\u{200d}".repeat(9) + "🥟Miś") is none
