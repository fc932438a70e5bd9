import ./clients { Entry, intake_of }
import ./language { Form }

fn dishes(language: Language, form: Form) -> Line { Line { message: :dish_count, language, form } }

test "one typed form makes the message the client's own, in that language alone" {
  var intake = Intake.blank()
  expect intake.wording(dishes(:polish, :many)) == `{count} dań`
  intake.type_in(dishes(:polish, :one), ` {count}  pieróg `)
  expect intake.wording(dishes(:polish, :one)) == `{count} pieróg`
  expect intake.wording(dishes(:polish, :many)) == ""
  expect intake.wording(dishes(:english, :one)) == `{count} dish`
  intake.use_standard(:dish_count, :polish)
  expect intake == Intake.blank()
}

test "a stray space doesn't replace the standard wording" {
  var intake = Intake.blank()
  intake.type_in(dishes(:polish, :one), " ")
  expect intake.wording(dishes(:polish, :few)) == `{count} dania`
}

test "ordering can't be switched off, and the last language can't be removed" {
  var intake = Intake.blank()
  intake.set_enabled(:ordering, false)
  intake.set_chosen(:polish, false)
  expect intake.is_enabled(:ordering) and intake.chosen_languages() == [:polish]
  intake.set_chosen(:german, true)
  intake.set_chosen(:english, true)
  intake.set_chosen(:polish, false)
  expect intake.chosen_languages() == [:english, :german]
}

test "an intake reads back from JSON" (entries: List<Entry>) {
  intake = intake_of(entries)
  expect json.try_decode<Intake>(json.encode(intake)) == intake
}

test "a file with no language or a see-through color is refused" {
  saved = json.encode(Intake.blank())
  expect json.try_decode<Intake>(saved.replace(`["polish"]`, "[]")) is none
  expect json.try_decode<Intake>(saved.replace("#1f4a8a", "#1f4a8a80")) is none
}

test "an ink that follows can't be locked, in the form or in a file" {
  var intake = Intake.blank()
  intake.set_locked(:brand_ink, true)
  expect intake == Intake.blank()
  intake.scheme.brand_ink = plain_scheme.text
  intake.set_locked(:brand_ink, true)
  expect intake.is_locked(:brand_ink) and intake.could_be_entered()
  intake.set_following(:brand)
  expect intake == Intake.blank()
  expect not Intake { ..intake, locked: [:brand_ink] }.could_be_entered()
}
