import ./catalog { Feature, Message }
import ./clients { Entry, file_for, intake_of, polish }
import ./color_typing { read_color }
import ./examples
import ./handoff { finish }
import ./intake { Intake }
import ./language { Language }
import ./locks { locks_in_the_way }
import ./problems { problems_in }
import ./repairs { repairs_for }
import ./scheme { Fill, Limit, Role }

fn branding_of(intake: Intake) -> Branding { file_for(intake).root().decode<Branding>() }

test "the file has the client's wording, the standard for the rest, and nothing that's disabled" {
  var intake = Intake { ..Intake.blank(), name: ` Bar  "Miś" `, languages: [:german, :polish] }
  intake.type_in(polish(:add_button), " Chcę ")
  intake.type_in(polish(:reward_button), `{broken`)
  branding = branding_of(intake)
  expect branding.app_name == `Bar "Miś"`
  expect branding.features == ["ordering"] and branding.languages == ["pl", "de"]
  expect branding.colors.size == 8 and branding.colors.get("brand") == "#1F4A8A"
  expect branding.contrast_limit == "4.5:1" and branding.contrast.size == 10
  expect branding.contrast.has(Contrast { color: "on_brand", against: "brand", ratio: "8.73:1" })
  expect branding.messages["pl"].size == 10
  expect json.encode(branding.messages["pl"]["add_button"]) == `{"other":"Chcę"}`
  expect json.encode(branding.messages["de"]["dish_count"])
    == `{"one":"{count} Gericht","other":"{count} Gerichte"}`
  expect branding.messages["pl"]["dish_count"].keys() == ["one", "few", "many", "other"]
}

test "taking the first suggestion each time always ends in a complete file" (entries: List<Entry>) {
  var intake = intake_of(entries)
  while problems_in(intake).first() is some(problem) {
    expect finish(intake) is none
    if problem is :low_contrast(pair) and repairs_for(intake, problem).is_empty() {
      for role in locks_in_the_way(intake, pair) { intake.set_locked(role, false) }
      expect not repairs_for(intake, problem).is_empty()
    }

    (repairs_for(intake, problem).first() else :rename("Bar")).apply(edit intake)
  }

  branding = branding_of(intake)
  for message in Message.all.filter(message => intake.is_enabled(message.feature)) {
    for language in intake.languages {
      forms = branding.messages[language.code][message.name]
      expect forms.size
        == if not message.is_counted() { 1 } else if language.code is "pl" | "uk" { 4 } else { 2 }
      for _, text in forms {
        expect text.bytes.count(byte => byte == '{') == message.placeholders.size
        for placeholder in message.placeholders { expect text.contains(placeholder.spelling()) }
      }
    }
  }
}

test "the file has just what the form had, under the names that the agency reads" (
  extras: List<Feature>,
  languages: intake.Languages,
  limit: Limit,
) {
  var form = Intake { ..examples.ramen_bar(), extras, languages, limit, typed: Map() }
  form.scheme.muted = scheme.rgb(0xd0d0e0)
  used = problems.used_lines(form)

  // No two lines are alike, and each needs escaping.
  for index, line in used {
    holes = line.message.placeholders.map(placeholder => placeholder.spelling()).join("")
    form.type_in(line, "\"{index}\\{holes}")
  }

  file = file_for(form)
  for line in used {
    code = ["pl", "en", "uk", "de"][Int(line.language)]
    expect file.at("messages").at(code).at(line.message.name).at(line.form.name).text()
      == form.typed_in(line)
  }

  branding = branding_of(form)
  expect branding.messages.values().flat_map(all => all.values()).sum(forms => forms.size)
    == used.size
  expect branding.features == Feature.all.filter(it => form.is_enabled(it)).map(it => Text(it.name))
  expect branding.languages.size == Language.all.count(language => languages.has(language))
  expect branding.contrast_limit == limit.title
  for role in Role.all {
    is_shown = (role is not :stamp | :stamp_card or extras.has(:loyalty))
      and role is not :brand_ink | :accent_ink
    expect read_color(branding.colors.get(role.name) else "")
      == if is_shown { form.scheme.color(role) } else { none }
  }
}

test "an ink is handed over just when it's its own and is drawn, and so are outlines and locks" (
  extras: List<Feature>,
  own_inks: List<Fill>,
  outlined: List<Fill>,
  locked: List<Role>,
) {
  var form = Intake { ..Intake.blank(), name: "Bar Miś", extras }
  for fill in own_inks { form.scheme.set_color(fill.ink, scheme.rgb(0x27251f)) }
  for fill in outlined { form.scheme.set_outlined(fill, true) }
  for role in locked { form.set_locked(role, true) }
  shown = Role.all.filter(role => match role {
    :brand_ink => own_inks.has(:brand)
    :accent_ink =>
      own_inks.has(:accent) and (outlined.has(:accent) or extras.any(it => it != :ordering))
    :stamp | :stamp_card => extras.has(:loyalty)
    else => true
  })

  branding = branding_of(form)
  expect branding.colors.keys() == shown.map(role => Text(role.name))
  expect Set.of(branding.contrast.flat_map(pair => [pair.color, pair.against])).keys().sorted()
    == branding.colors.keys().sorted()
  expect branding.outlined == Fill.all.filter(it => outlined.has(it)).map(it => Text(it.name))
  expect branding.locked == shown.filter(it => locked.has(it)).map(it => Text(it.name))
}
