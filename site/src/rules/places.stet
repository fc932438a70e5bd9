// Ties each problem to its field in the form, and to the places that it spoils on the screens.
import ./catalog { Line }
import ./intake { Intake }
import ./layout { Piece, Words }
import ./preview { Preview }
import ./problems { Problem }
import ./scheme { Role, Scheme }
import ./screens { Spot, meetings, slots }

pub type Field = name | color(Role) | wording(Line)

// The id of the field's input.
pub fn Field.id(self) -> HtmlName {
  match self {
    :name => "app-name"
    :color(role) => "color-{role.name}"
    :wording(line) => "wording-{line.message.name}-{line.language.name}-{line.form.name}"
  }
}

pub fn Field.title(self) -> Text {
  match self {
    :name => "App name"
    :color(role) => "{role.title} color"
    :wording(line) if line.message.is_counted() =>
      "{line.message.title}, {line.language.title}, {line.form.name}"
    :wording(line) => "{line.message.title}, {line.language.title}"
  }
}

pub fn field_of(problem: Problem) -> Field {
  match problem {
    :no_name | :long_name => :name
    :low_contrast(pair) => :color(pair.figure)
    :faulty(line, _) | :too_wide(line) => :wording(line)
  }
}

fn spots_showing(words: Words) -> List<Spot> {
  slots.filter(slot => slot.words == words).map(slot => slot.spot)
}

pub fn spoiled_spots(intake: Intake, problem: Problem) -> List<Spot> {
  match problem {
    :no_name | :long_name => spots_showing(:app_name)
    :faulty(line, _) => spots_showing(:message(line.message))
    :too_wide(line) => {
      text = problems.widest_text(line, intake.wording(line))
      slots
        .filter(slot => slot.words == :message(line.message) and slot.excess(text) > 0)
        .map(slot => slot.spot)
    }
    :low_contrast(pair) => {
      meetings
        .filter(
          meeting => meeting.pair_in(intake.scheme) == pair and intake.is_enabled(meeting.feature)
        )
        .map(meeting => meeting.spot)
    }
  }
}

// The spot that shows a problem best: words that matter if there are any, and else the smallest
// thing.
pub fn clearest(spots: [Spot]) -> Spot? {
  spots.min_by(spot => match spot.piece().shape {
    :label(label) if label.words is not :sample(_) => 0
    else => spot.piece().area.width * spot.piece().area.height
  })
}

// A preview in which the problem can be seen, which is as like the current one as it can be.
pub fn revealing(problem: Problem, current: Preview) -> Preview {
  match problem {
    :too_wide(line) if line.message.is_counted() => Preview {
      language: line.language,
      count: line.language.widest_count(line.form),
    }
    :faulty(line, _) | :too_wide(line) => current.showing(line)
    else => current
  }
}

// A mistake in one language or form doesn't show while the screens have another.
pub fn is_in_view(problem: Problem, preview: Preview) -> Bool {
  :wording(line) = field_of(problem) else return true
  preview.shows(line)
}

// A color is in too many places for them to be worth pointing out.
pub fn spots_filled_by(field: Field) -> List<Spot> {
  match field {
    :name => spots_showing(:app_name)
    :color(_) => []
    :wording(line) => spots_showing(:message(line.message))
  }
}

// The field that a client most likely wants when they point at a piece.
pub fn field_behind(piece: Piece, scheme: Scheme, preview: Preview) -> Field? {
  if piece.shape is :label(label) {
    if label.words is :message(message) { return :wording(preview.line_of(message)) }
    if label.words is :app_name { return :name }
  }

  :color(scheme.source(try piece.color))
}
