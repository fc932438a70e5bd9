// What the labels on the sample screens say.
import ./catalog { Line, Message }
import ./intake { Intake }
import ./language { Count, Language, cldr_form }
import ./layout { Label, Words }
import ./standard
import ./unseen { looks_blank }

// The customer whose phone is being shown: the language that they read, and how many they have of
// everything that's counted.
pub data Preview { language: Language, count: Count }

pub fn Preview.line_of(self, message: Message) -> Line {
  // The screens only show lines that the client is asked for, and that are checked.
  claim result.message == message and result.language == @language
  claim message.has_form(@language, result.form)
  claim result.form
    == if message.placeholders.has(:count) and @count is :whole(number) {
      cldr_form(@language, number)
    } else {
      :other
    }

  form = if message.is_counted() { @language.form_for(@count) } else { :other }
  Line { message, language: @language, form }
}

// What's drawn: the label's text, cut short if it has to be, or marks in place of missing wording.
pub fn Preview.lettering(self, label: Label, room: Int, intake: Intake) -> Text {
  text = @text_of(label.words, intake)
  if looks_blank(text) { "? ? ?" } else { label.font.cut_to(room, text) }
}

fn Preview.text_of(self, words: Words, intake: Intake) -> Text {
  match words {
    :message(message) => standard.fill(intake.wording(@line_of(message)), @language, @count)
    :app_name => intake.app_name()
    :sample(text) => text
    :price(cents) => "{cents / 100}{@language.decimal_mark}{(cents % 100).zero_pad(2)} zł"
  }
}

pub fn Preview.shows(self, line: Line) -> Bool { @line_of(line.message) == line }

// Changes the language, and the count too if it has to.
pub fn Preview.showing(self, line: Line) -> Preview {
  translated = Preview { ..self, language: line.language }
  if translated.shows(line) { return translated }
  Preview { ..translated, count: line.language.examples(line.form)[0] }
}
