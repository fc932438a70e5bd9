import sim
import ./catalog { Message }
import ./characters { characters_with }
import ./clients { Entry, file_for, intake_of, polish, polish_wording }
import ./handoff { finish }
import ./handoff_file { write }
import ./intake { Intake }
import ./preview { Preview }
import ./problems { name_problem, problems_in }
import ./repairs { repairs_for }
import ./screens { slots }

expect tidy("  Do \t koszyka\n") == "Do koszyka"

test "tidying takes out Unicode's direction controls, and no other character" {
  controls = characters_with("Bidi_Control")
  for code in 0..0x10000 {
    c = Char.of(code) else continue
    is_control = controls.has(c)
    expect tidy("a{c}b") == if is_control { "ab" } else if is_gap(c) { "a b" } else { "a{c}b" }
  }
}

// A text field takes out a pasted "\n", but not the line breaks of design tools and word
// processors.
test "a line break that's pasted into a label reaches the file as a space" {
  var intake = Intake { ..Intake.blank(), name: "Bar\u{2028}Miś" }
  intake.type_in(polish(:total_label), "Do\u{b}zapłaty")
  expect file_for(intake).at("app_name").text() == "Bar Miś"
  expect polish_wording(file_for(intake), "total_label") == "Do zapłaty"
}

test "no control character or line break is handed over, or counts as wording" {
  line = polish(:total_label)
  characters = ["Cc", "Zl", "Zp"].flat_map(characters_with)
  expect characters.size == 67
  for c in characters {
    var intake = Intake { ..Intake.blank(), name: "{c}Bar{c}Miś{c}" }
    intake.type_in(line, "{c}Za {c}to{c}")
    expect file_for(intake).at("app_name").text() == "Bar Miś"
    expect polish_wording(file_for(intake), "total_label") == "Za to"
    intake.type_in(line, "{c}")
    expect polish_wording(file_for(intake), "total_label") == "Razem"
    expect problems_in(Intake { ..intake, name: "{c}" }) == [:no_name]
  }
}

// Accents, spaces, all that Unicode says to ignore, and the characters that are drawn as a blank.
fn unseen_characters() -> List<Char> {
  var found = ["M", "Z", "Cc"].flat_map(characters_with)
  found += ["Cf", "Lo"].flat_map(characters_with).filter(unicode.is_default_ignorable)
  found + ['\u{2800}', '\u{fff9}', '\u{fffc}', '\u{13430}', '\u{13441}', '\u{13442}', '\u{1d159}']
}

test "nothing that can't be seen is a name or wording, alone or with others like it" {
  line = polish(:add_button)
  for c in unseen_characters() {
    for text in ["{c}", "\u{2800}{c} \u{301}\u{200b}{c}"] {
      var intake = Intake { ..Intake.blank(), name: text }
      intake.type_in(line, text)
      expect name_problem(intake.app_name()) == :no_name
      expect intake.wording(line) == "Dodaj"
      intake.type_in(line, "{text}+")
      expect intake.wording(line).ends_with("+")
    }
  }
}

const direction_controls: [Str] = [
  "\u{61c}", "\u{200e}", "\u{200f}", "\u{202a}", "\u{202b}", "\u{202c}", "\u{202d}", "\u{202e}",
  "\u{2066}", "\u{2067}", "\u{2068}", "\u{2069}",
]

fn with_direction_controls(text: Str) -> Text {
  var pasted = Text(sim.one_of(direction_controls))
  for c in text.chars {
    pasted.push_char(c)
    if Sim.below(3) == 0 { pasted.add(sim.one_of(direction_controls)) }
  }

  pasted
}

test "direction controls change nothing that's checked, drawn, suggested or handed over" (
  entries: List<Entry>,
) {
  var plain = intake_of(entries)
  plain.copy_standard(sim.one_of(Message.all), :polish)
  pasted = Intake {
    ..plain,
    name: with_direction_controls(plain.name),
    typed: Map.of(plain.typed.keys(), line => (line, with_direction_controls(plain.typed[line]))),
  }

  expect problems_in(pasted) == problems_in(plain)
  for problem in problems_in(plain) {
    expect repairs_for(pasted, problem) == repairs_for(plain, problem)
  }

  preview = Preview { language: sim.one_of(plain.languages), count: :whole(5) }
  for slot in slots {
    :label(label) = slot.spot.piece().shape else panic("a slot is a label")
    expect preview.lettering(label, slot.room, pasted) == preview.lettering(label, slot.room, plain)
  }

  expect finish(pasted).map(write) == finish(plain).map(write)
}
