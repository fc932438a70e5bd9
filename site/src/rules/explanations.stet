// Says what each problem is, in a client's words.
import ./catalog { Line }
import ./faults { Fault }
import ./intake { Intake }
import ./layout { Words }
import ./places { spoiled_spots }
import ./problems { Problem, widest_text }
import ./scheme { write_ratio }
import ./screens { tightest_slot }
import ./standard

pub fn headline(problem: Problem) -> Text {
  match problem {
    :no_name => "The app has no name"
    :long_name => "The name doesn’t fit"
    :low_contrast(pair) => "{pair.figure.title} is too faint on {pair.ground.title}"
    :too_wide(_) => "A label doesn’t fit"
    :faulty(line, fault) => fault_headline(line, fault)
  }
}

fn fault_headline(line: Line, fault: Fault) -> Text {
  match fault {
    :blank => "The “{line.form.name}” form is missing"
    :stray_brace => "A brace has no partner"
    :unknown(name) => "\{{name}} isn’t a placeholder"
    :unwanted(placeholder) => "{placeholder.spelling()} doesn’t belong here"
    :repeated(placeholder) => "{placeholder.spelling()} is repeated"
    :lacks(placeholder) => "{placeholder.spelling()} is missing"
    :doubled_currency => "The currency is doubled"
  }
}

pub fn detail(intake: Intake, problem: Problem) -> Text {
  match problem {
    :no_name => "Type the name that customers should see at the top of the menu. "
      + "It needs a visible letter or digit, in any alphabet."
    :long_name => room_detail(:app_name, intake.app_name())
    :too_wide(line) => room_detail(:message(line.message), widest_text(line, intake.wording(line)))
    :faulty(line, :blank) => "{line.language.title} needs it for counts such as {examples(line)}."
    :faulty(line, :doubled_currency) => {
      doubled = reading(line, intake.wording(line))
      "\{total} already has its currency, so this reads “{doubled}”."
    }
    :faulty(line, _) => placeholder_detail(line)
    :low_contrast(pair) => {
      ratio = write_ratio(intake.scheme.contrast(pair))
      times = spoiled_spots(intake, problem).size.with_noun("place", "places")
      "They meet in {times} at {ratio}, and need {intake.limit.title}."
    }
  }
}

pub fn examples(line: Line) -> Text {
  line.language.examples(line.form).map(count => line.language.write(count)).join(", ")
}

// The wording as a customer would see it, with the first of the counts that take its form.
pub fn reading(line: Line, wording: Str) -> Text {
  standard.fill(wording, line.language, line.language.examples(line.form)[0])
}

fn room_detail(words: Words, text: Str) -> Text {
  slot = tightest_slot(words, text)
  "“{text}” needs {slot.font.width(text)} px, and has {slot.room}."
}

fn placeholder_detail(line: Line) -> Text {
  required = line.message.placeholders.map(it => "{it.spelling()} for {it.meaning}")
  if required.is_empty() {
    return "This message has no placeholders, so it can’t have braces."
  }

  "This message takes just {required.join(", and ")}."
}
