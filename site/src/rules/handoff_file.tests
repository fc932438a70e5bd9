import ./catalog { Line, Message }
import ./clients { Entry, intake_of }
import ./handoff { finish }
import ./intake { Intake }
import ./problems { problems_in }
import ./repairs { repairs_for }

fn branding_of(intake: Intake) -> Branding {
  json.decode<Branding>(write(finish(intake) else panic("the intake isn't ready")))
}

test "the file has the client's wording, the standard for the rest, and nothing that's disabled" {
  var intake = Intake { ..Intake.blank(), name: ` Bar  "Miś" `, languages: [:german, :polish] }
  intake.type_in(Line { message: :add_button, language: :polish, form: :other }, " Chcę ")
  intake.type_in(Line { message: :reward_button, language: :polish, form: :other }, `{broken`)
  branding = branding_of(intake)
  expect branding.app_name == `Bar "Miś"`
  expect branding.features == ["ordering"] and branding.languages == ["pl", "de"]
  expect branding.colors.size == 8 and branding.colors.get("brand") == "#1F4A8A"
  expect branding.contrast_limit == "4.5:1" and branding.contrast.size == 10
  expect branding.contrast.has(Contrast { color: "on_brand", against: "brand", ratio: "8.73:1" })
  expect branding.messages["pl"].size == 10
  expect json.encode(branding.messages["pl"]["add_button"]) == `{"other":"Chcę"}`
  expect json.encode(branding.messages["de"]["dish_count"])
    == `{"one":"{count} Gericht","other":"{count} Gerichte"}`
  expect branding.messages["pl"]["dish_count"].keys() == ["one", "few", "many", "other"]
}

test "taking the first suggestion each time always ends in a complete file" (entries: List<Entry>) {
  var intake = intake_of(entries)
  while problems_in(intake).first() is some(problem) {
    expect finish(intake) is none
    (repairs_for(intake, problem).first() else :rename("Bar")).apply(edit intake)
  }

  branding = branding_of(intake)
  for message in Message.all.filter(message => intake.is_enabled(message.feature)) {
    for language in intake.languages {
      forms = branding.messages[language.code][message.name]
      expect forms.size
        == if not message.is_counted() { 1 } else if language.code is "pl" | "uk" { 4 } else { 2 }
      for _, text in forms {
        expect text.bytes.count(byte => byte == '{') == message.placeholders.size
        for placeholder in message.placeholders { expect text.contains(placeholder.spelling()) }
      }
    }
  }
}
