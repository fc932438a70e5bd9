import sim
import ./catalog { Feature }
import ./problems { problems_in }
import ./screens { Slot, slots }

// What a customer would see go wrong at any count, found from the screens and not from the checks.
fn spoiled_forms(intake: Intake, message: Message, language: Language) -> Set<Line> {
  var counts: List<Count> = [:fraction]
  for number in 0..=99 { counts.push(:whole(number)) }

  var spoiled = Set<Line>()
  for slot in slots.filter(slot => slot.words == :message(message)) {
    :label(label) = slot.spot.piece().shape else panic("a slot is a label")
    for count in counts {
      preview = Preview { language, count }
      shown = preview.lettering(label, slot.spot.piece().area.width, intake)
      if shown.ends_with("…") { spoiled.add(preview.line_of(message)) }
    }
  }

  spoiled
}

test "a label is too wide exactly when some count cuts it short on some screen" {
  set_time_limit(120s)
  message = each(Message.all)
  language = each(Language.all)
  var intake = Intake {
    ..Intake.blank(),
    name: "Bar",
    extras: [message.feature],
    languages: [language],
  }

  for line in message.lines(language) {
    // Narrow letters creep up on the limit, so that the last wording to fit has little to spare.
    var fitting = standard.wording(line)
    while problems.wording_problem(line, "{fitting}i") is none { fitting.add("i") }

    intake.copy_standard(message, language)
    intake.type_in(line, fitting)
    expect problems_in(intake) == [] and spoiled_forms(intake, message, language).is_empty()
    intake.type_in(line, "{fitting}i")
    expect problems_in(intake) == [:too_wide(line)]
    expect spoiled_forms(intake, message, language).keys() == [line]
  }
}
