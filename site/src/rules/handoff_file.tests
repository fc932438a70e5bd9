import sim
import unicode
import ./catalog { Feature, Message }
import ./clients { Entry, intake_of }
import ./examples
import ./handoff { finish }
import ./intake { Intake }
import ./language { Language }
import ./locks { locks_in_the_way }
import ./preview { Preview }
import ./problems { problems_in }
import ./repairs { repairs_for }
import ./scheme { Fill, Limit, Role, read_color }
import ./screens { slots }

fn branding_of(intake: Intake) -> Branding {
  json.decode<Branding>(write(finish(intake) else panic("the intake isn't ready")))
}

test "the file has the client's wording, the standard for the rest, and nothing that's disabled" {
  var intake = Intake { ..Intake.blank(), name: ` Bar  "Miś" `, languages: [:german, :polish] }
  intake.type_in(Line { message: :add_button, language: :polish, form: :other }, " Chcę ")
  intake.type_in(Line { message: :reward_button, language: :polish, form: :other }, `{broken`)
  branding = branding_of(intake)
  expect branding.app_name == `Bar "Miś"`
  expect branding.features == ["ordering"] and branding.languages == ["pl", "de"]
  expect branding.colors.size == 8 and branding.colors.get("brand") == "#1F4A8A"
  expect branding.contrast_limit == "4.5:1" and branding.contrast.size == 10
  expect branding.contrast.has(Contrast { color: "on_brand", against: "brand", ratio: "8.73:1" })
  expect branding.messages["pl"].size == 10
  expect json.encode(branding.messages["pl"]["add_button"]) == `{"other":"Chcę"}`
  expect json.encode(branding.messages["de"]["dish_count"])
    == `{"one":"{count} Gericht","other":"{count} Gerichte"}`
  expect branding.messages["pl"]["dish_count"].keys() == ["one", "few", "many", "other"]
}

test "taking the first suggestion each time always ends in a complete file" (entries: List<Entry>) {
  var intake = intake_of(entries)
  while problems_in(intake).first() is some(problem) {
    expect finish(intake) is none
    if problem is :low_contrast(pair) and repairs_for(intake, problem).is_empty() {
      for role in locks_in_the_way(intake, pair) { intake.set_locked(role, false) }
      expect not repairs_for(intake, problem).is_empty()
    }

    (repairs_for(intake, problem).first() else :rename("Bar")).apply(edit intake)
  }

  branding = branding_of(intake)
  for message in Message.all.filter(message => intake.is_enabled(message.feature)) {
    for language in intake.languages {
      forms = branding.messages[language.code][message.name]
      expect forms.size
        == if not message.is_counted() { 1 } else if language.code is "pl" | "uk" { 4 } else { 2 }
      for _, text in forms {
        expect text.bytes.count(byte => byte == '{') == message.placeholders.size
        for placeholder in message.placeholders { expect text.contains(placeholder.spelling()) }
      }
    }
  }
}

test "the file has just what the form had, under the names that the agency reads" (
  extras: List<Feature>,
  languages: intake.Languages,
  limit: Limit,
) {
  var form = Intake { ..examples.ramen_bar(), extras, languages, limit, typed: Map() }
  form.scheme.muted = scheme.rgb(0xd0d0e0)
  used = problems.used_lines(form)

  // No two lines are alike, and each needs escaping.
  for index, line in used {
    holes = line.message.placeholders.map(placeholder => placeholder.spelling()).join("")
    form.type_in(line, "\"{index}\\{holes}")
  }

  file = json.parse(write(finish(form) else panic("the form isn't ready")))
  for line in used {
    code = ["pl", "en", "uk", "de"][Int(line.language)]
    expect file.at("messages").at(code).at(line.message.name).at(line.form.name).text()
      == form.typed_in(line)
  }

  branding = branding_of(form)
  expect branding.messages.values().flat_map(all => all.values()).sum(forms => forms.size)
    == used.size
  expect branding.features == Feature.all.filter(it => form.is_enabled(it)).map(it => Text(it.name))
  expect branding.languages.size == Language.all.count(language => languages.has(language))
  expect branding.contrast_limit == limit.title
  for role in Role.all {
    is_shown = (role is not :stamp | :stamp_card or extras.has(:loyalty))
      and role is not :brand_ink | :accent_ink
    expect read_color(branding.colors.get(role.name) else "")
      == if is_shown { form.scheme.color(role) } else { none }
  }
}

// A text field takes out a pasted "\n", but not the line breaks of design tools and word
// processors.
test "a line break that's pasted into a label reaches the file as a space" {
  var intake = Intake { ..Intake.blank(), name: "Bar\u{2028}Miś" }
  intake.type_in(Line { message: :total_label, language: :polish, form: :other }, "Do\u{b}zapłaty")
  branding = branding_of(intake)
  expect branding.app_name == "Bar Miś"
  expect branding.messages["pl"]["total_label"]["other"] == "Do zapłaty"
}

fn every_character_in(categories: [Str]) -> List<Char> {
  var found = List<Char>()
  for category in categories {
    for range in (unicode.category_ranges(category) else panic("no such category")).chunks(2) {
      for code in range[0]..=range[1] { found.push(Char(code)) }
    }
  }

  found
}

test "no control character or line break is handed over, or counts as wording" {
  line = Line { message: :total_label, language: :polish, form: :other }
  characters = every_character_in(["Cc", "Zl", "Zp"])
  expect characters.size == 67
  for c in characters {
    var intake = Intake { ..Intake.blank(), name: "{c}Bar{c}Miś{c}" }
    intake.type_in(line, "{c}Za {c}to{c}")
    expect branding_of(intake).app_name == "Bar Miś"
    expect branding_of(intake).messages["pl"]["total_label"]["other"] == "Za to"
    intake.type_in(line, "{c}")
    expect branding_of(intake).messages["pl"]["total_label"]["other"] == "Razem"
    expect problems_in(Intake { ..intake, name: "{c}" }) == [:no_name]
  }
}

// Accents, spaces, all that Unicode says to ignore, and the characters that are drawn as a blank.
fn unseen_characters() -> List<Char> {
  var found = every_character_in(["M", "Z", "Cc"])
  found += every_character_in(["Cf", "Lo"]).filter(unicode.is_default_ignorable)
  found + ['\u{2800}', '\u{fff9}', '\u{fffc}', '\u{13430}', '\u{13441}', '\u{13442}', '\u{1d159}']
}

test "nothing that can't be seen is a name or wording, alone or with others like it" {
  line = Line { message: :add_button, language: :polish, form: :other }
  for c in unseen_characters() {
    for text in ["{c}", "\u{2800}{c} \u{301}\u{200b}{c}"] {
      var intake = Intake { ..Intake.blank(), name: text }
      intake.type_in(line, text)
      expect problems.name_problem(intake.app_name()) == :no_name
      expect intake.wording(line) == "Dodaj"
      intake.type_in(line, "{text}+")
      expect intake.wording(line).ends_with("+")
    }
  }
}

test "no mark, symbol or emoji is a name, though any of them can be in one" {
  for c in every_character_in(["P", "S"]) + ['\u{2bc}', 'ˇ', 'ー', '\u{640}'] {
    expect problems.name_problem("{c}") == :no_name
    expect problems.name_problem("{c}".repeat(60)) == :no_name
    expect problems.name_problem("{c}a{c}") is none
  }
}

test "a letter or a digit of any alphabet is a name" {
  name =
    each("ż", "Ї", "ώ", "ữ", "ש", "ع", "ก", "क", "한", "の", "々", "〇", "0", "٤", "Ⅷ", "z\u{307}")
  expect branding_of(Intake { ..Intake.blank(), name }).app_name == name
}

test "an ink is handed over just when it's its own and is drawn, and so are outlines and locks" (
  extras: List<Feature>,
  own_inks: List<Fill>,
  outlined: List<Fill>,
  locked: List<Role>,
) {
  var form = Intake { ..Intake.blank(), name: "Bar Miś", extras }
  for fill in own_inks { form.scheme.set_color(fill.ink, scheme.rgb(0x27251f)) }
  for fill in outlined { form.scheme.set_outlined(fill, true) }
  for role in locked { form.set_locked(role, true) }
  shown = Role.all.filter(role => match role {
    :brand_ink => own_inks.has(:brand)
    :accent_ink =>
      own_inks.has(:accent) and (outlined.has(:accent) or extras.any(it => it != :ordering))
    :stamp | :stamp_card => extras.has(:loyalty)
    else => true
  })

  branding = branding_of(form)
  expect branding.colors.keys() == shown.map(role => Text(role.name))
  expect Set.of(branding.contrast.flat_map(pair => [pair.color, pair.against])).keys().sorted()
    == branding.colors.keys().sorted()
  expect branding.outlined == Fill.all.filter(it => outlined.has(it)).map(it => Text(it.name))
  expect branding.locked == shown.filter(it => locked.has(it)).map(it => Text(it.name))
}

const direction_controls: [Str] = [
  "\u{61c}", "\u{200e}", "\u{200f}", "\u{202a}", "\u{202b}", "\u{202c}", "\u{202d}", "\u{202e}",
  "\u{2066}", "\u{2067}", "\u{2068}", "\u{2069}",
]

fn with_direction_controls(text: Str) -> Text {
  var pasted = Text(sim.one_of(direction_controls))
  for c in text.chars {
    pasted.push_char(c)
    if Sim.below(3) == 0 { pasted.add(sim.one_of(direction_controls)) }
  }

  pasted
}

test "direction controls change nothing that's checked, drawn, suggested or handed over" (
  entries: List<Entry>,
) {
  var plain = intake_of(entries)
  plain.copy_standard(sim.one_of(Message.all), :polish)
  pasted = Intake {
    ..plain,
    name: with_direction_controls(plain.name),
    typed: Map.of(plain.typed.keys(), line => (line, with_direction_controls(plain.typed[line]))),
  }

  expect problems_in(pasted) == problems_in(plain)
  for problem in problems_in(plain) {
    expect repairs_for(pasted, problem) == repairs_for(plain, problem)
  }

  preview = Preview { language: sim.one_of(plain.languages), count: :whole(5) }
  for slot in slots {
    :label(label) = slot.spot.piece().shape else panic("a slot is a label")
    expect preview.lettering(label, slot.room, pasted) == preview.lettering(label, slot.room, plain)
  }

  expect finish(pasted).map(write) == finish(plain).map(write)
}
