import ./intake { Intake }
import ./problems { problems_in }
import ./repairs { repairs_for }

expect shorter_names("Pierogarnia u Babci Zosi") == ["U Babci Zosi", "Pierogarnia u Babci"]
expect shorter_names("Najlepszapierogarniawmiescie") == ["Najlepszapierogarnia"]

test "only the words at its ends that have no letter are taken off a shorter name" {
  expect shorter_names("🥟 Pierogarnia Staropolska 🥟") == ["Staropolska", "Pierogarnia"]
  expect shorter_names("Pierogarnia Staropolska – u Babci Zosi") == ["U Babci Zosi", "Pierogarnia"]
  expect shorter_names("„Pierogarnia” (Staropolska)") == ["(Staropolska)", "„Pierogarnia”"]
  expect shorter_names("Kuchnia Staropolska –\u{a0}Pod Lipami")
    == ["Pod Lipami", "Kuchnia Staropolska"]
  expect shorter_names("Kuchnia Staropolska\u{a0}– Pod Lipami")
    == ["Pod Lipami", "Kuchnia Staropolska"]
}

test "a name that's too long has a repair, however it begins" {
  expect shorter_names("\u{a0}".repeat(70) + "Najlepszapierogarniawmiescie")
    == ["Najlepszapierogarnia"]
  expect shorter_names("🥟" + "🏼".repeat(9) + "Miś") == ["Miś"]  // Each tone is drawn by itself.
  expect shorter_names("-".repeat(190) + "Miś") == ["Miś"]
  expect shorter_names("\u{1100}".repeat(12)) == ["\u{1100}"]  // These join into one Korean letter.
}

test "a name that's cut short keeps each emoji whole" {
  emoji = each("🇵🇱", "👍🏼", "👩‍🍳")
  expect shorter_names("Bar" + emoji.repeat(9)) == ["Bar" + emoji.repeat(6)]
}

// This is `is_each_letter_a_good_name`.
test "every letter and digit would do as a shorter name by itself" {
  set_time_limit(120s)
  for code in 0..=0x10ffff {
    c = Char.of(code) else continue
    if is_letter_or_digit(c) { expect is_good_name("{c}") }
  }
}

table NameWord | text: Str                      | is_lettered: Bool {
  short        | "u"                            | true
  usual        | "Staropolska"                  | true
  quoted       | "„Miś”"                        | true
  number       | "#1"                           | true
  too_wide     | "Najlepszapierogarniawmiescie" | true
  late_letter  | "🥟🥟🥟🥟🥟🥟🥟🥟🥟Bar"        | true
  dash         | "—"                            | false
  stars        | "***"                          | false
  emoji        | "🥟🥟🥟"                       | false
  apostrophe   | "\u{2bc}"                      | false
  unseen       | "\u{3164}\u{200b}\u{301}"      | false
}

table Gap  | text: Str {
  space    | " "
  no_break | "\u{a0}"
  narrow   | "\u{202f}"
  braille  | "\u{2800}"
}

type NameWords = List<(NameWord, Gap)> where it.size <= 10

test "however its words are spaced, a long name is offered shorter ones with a letter at each end" (
  parts: NameWords,
) {
  var intake = Intake.blank()
  for (word, gap) in parts { intake.name.add(word.text + gap.text) }

  if fits(:app_name, intake.app_name()) or not parts.any(part => part.0.is_lettered) { return }
  repairs = repairs_for(intake, problems_in(intake)[0])
  expect not repairs.is_empty()
  for repair in repairs {
    words = unicode.words(repair.applied_to(intake).name.replace("\u{2800}", " "))
    for word in [words[0], words[words.size - 1]] {
      expect word.bytes.any(byte => byte is 'a'..='z' | 'A'..='Z' | '0'..='9')
    }
  }
}

test "any name that's too long has a repair" (start: Text, times: u8) {
  name = tidy(start.repeat(times))
  if name_problem(name) is some(:long_name) { expect not shorter_names(name).is_empty() }
}
