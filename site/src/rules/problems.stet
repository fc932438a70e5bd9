// Finds all that stands between an intake and its handoff.
import ./catalog { Feature, Line, Message }
import ./currency { doubles_currency }
import ./faults { Fault, fault_in, has_fault, is_exact }
import ./intake { Intake }
import ./language { Language }
import ./layout { Words }
import ./names { has_letter_or_digit }
import ./scheme { Pair, Scheme }
import ./screens { Meeting, meetings, slots }
import ./standard

pub type Problem = no_name | long_name | low_contrast(Pair) | faulty(Line, Fault) | too_wide(Line)

pub spec fn Problem.is_about(self, line: Line) -> Bool {
  self is :faulty(named, _) | :too_wide(named) and named == line
}

// A pair of colors may meet in several features.
pub spec fn Problem.shows_in(self, scheme: Scheme, feature: Feature) -> Bool {
  match self {
    :no_name | :long_name => feature == :ordering
    :low_contrast(pair) => any meeting in meetings {
      meeting.pair_in(scheme) == pair and meeting.feature == feature
    }
    :faulty(line, _) | :too_wide(line) => line.message.feature == feature
  }
}

pub fn fits(words: Words, text: Str) -> Bool {
  slots.all(slot => slot.words != words or slot.excess(text) <= 0)
}

// The wording as it reads with the widest count of its form.
pub fn widest_text(line: Line, wording: Str) -> Text {
  standard.fill(wording, line.language, line.language.widest_count(line.form))
}

pub fn is_used(intake: Intake, line: Line) -> Bool {
  intake.is_enabled(line.message.feature)
    and intake.languages.has(line.language)
    and line.message.has_form(line.language, line.form)
}

pub spec fn is_sound(line: Line, wording: Str) -> Bool {
  opaque
  is_exact(wording, line.message.placeholders)
    and not doubles_currency(wording)
    and fits(:message(line.message), widest_text(line, wording))
}

pub spec fn has_sound_wording(intake: Intake) -> Bool {
  every line: Line {
    if is_used(intake, line) { is_sound(line, intake.wording(line)) }
  }
}

// A proof can't measure every label, so claims that need this suppose it, and a test tries each
// line.
pub spec fn is_standard_sound() -> Bool {
  every line: Line {
    if line.message.has_form(line.language, line.form) { is_sound(line, standard.wording(line)) }
  }
}

// The two colors meet in an enabled feature.
pub spec fn is_drawn(intake: Intake, pair: Pair) -> Bool {
  any meeting in meetings {
    meeting.pair_in(intake.scheme) == pair and intake.is_enabled(meeting.feature)
  }
}

pub spec fn has_contrast(intake: Intake) -> Bool {
  every meeting in meetings {
    if intake.is_enabled(meeting.feature) and meeting.happens_in(intake.scheme) {
      intake.passes(meeting.pair)
    }
  }
}

// What it takes to finish. None of it looks at a feature that's switched off.
pub spec fn is_ready(intake: Intake) -> Bool {
  name_problem(intake.app_name()) is none and has_contrast(intake) and has_sound_wording(intake)
}

// The intake has this problem, in a feature and a language that are switched on. A line has one
// problem at a time.
pub spec fn has_problem(intake: Intake, problem: Problem) -> Bool {
  opaque
  match problem {
    :no_name | :long_name => name_problem(intake.app_name()) == problem
    :low_contrast(pair) => not intake.passes(pair) and is_drawn(intake, pair)
    :faulty(line, _) | :too_wide(line) =>
      is_used(intake, line) and problem_at(intake, line) == problem
  }
}

// No line that would spoil a screen goes unmentioned.
spec fn covers_unsound_lines(found: [Problem], intake: Intake) -> Bool {
  every line: Line {
    if is_used(intake, line) and not is_sound(line, intake.wording(line)) {
      any problem in found { problem.is_about(line) }
    }
  }
}

pub fn name_problem(name: Str) -> Problem? {
  claim match result {
    none => has_letter_or_digit(name) and fits(:app_name, name)
    some(:no_name) => not has_letter_or_digit(name)
    some(:long_name) => has_letter_or_digit(name) and not fits(:app_name, name)
    else => false
  }

  if not has_letter_or_digit(name) { return :no_name }
  if fits(:app_name, name) { none } else { :long_name }
}

pub fn wording_problem(line: Line, wording: Str) -> Problem? {
  claim (result is none) == is_sound(line, wording)

  if fault_in(wording, line.message.placeholders) is some(fault) { return :faulty(line, fault) }
  if fits(:message(line.message), widest_text(line, wording)) { none } else { :too_wide(line) }
}

// A line's problem is its own, and what it says is true.
pub fn problem_at(intake: Intake, line: Line) -> Problem? {
  spec wording = intake.wording(line)
  claim (result is none) == is_sound(line, wording)
  claim match result {
    none => true
    some(:faulty(named, fault)) =>
      named == line and has_fault(wording, line.message.placeholders, fault)
    some(:too_wide(named)) =>
      named == line and not fits(:message(line.message), widest_text(line, wording))
    else => false
  }

  wording_problem(line, intake.wording(line))
}

// Each pair of colors that meet in an enabled feature, once.
pub fn used_pairs(intake: Intake) -> List<Pair> {
  claim every pair: Pair { result.has(pair) == is_drawn(intake, pair) }
  claim every pair in result { intake.scheme.named(pair) == pair }
  claim every meeting in meetings {
    if intake.is_enabled(meeting.feature) and meeting.happens_in(intake.scheme) {
      result.has(intake.scheme.named(meeting.pair))
    }
  }

  var pairs = List<Pair>()
  for meeting in meetings {
    pair = meeting.pair_in(intake.scheme) else continue
    if intake.is_enabled(meeting.feature) and not pairs.has(pair) { pairs.push(pair) }
  }

  pairs
}

pub fn used_lines(intake: Intake) -> List<Line> {
  claim every line: Line { result.has(line) == is_used(intake, line) }

  var lines = List<Line>()
  for message_index, message in Message.all {
    invariant every line: Line {
      lines.has(line) == (Int(line.message) < message_index and is_used(intake, line))
    }

    lines += used_lines_of(intake, message)
  }

  lines
}

fn used_lines_of(intake: Intake, message: Message) -> List<Line> {
  claim every line: Line {
    result.has(line) == (line.message == message and is_used(intake, line))
  }

  if not intake.is_enabled(message.feature) { return [] }
  var lines = List<Line>()
  for index, language in Language.all {
    invariant every line: Line {
      lines.has(line)
        == (line.message == message and Int(line.language) < index and is_used(intake, line))
    }

    if intake.languages.has(language) { lines += message.lines(language) }
  }

  lines
}

fn failing_pairs(intake: Intake) -> List<Pair> {
  claim result.is_empty() == has_contrast(intake)
  claim every pair: Pair { result.has(pair) == has_problem(intake, :low_contrast(pair)) }

  failing = used_pairs(intake).filter(pair => not intake.passes(pair))
  prove if failing.first() is some(pair) { is_drawn(intake, pair) and not intake.passes(pair) }
  prove every meeting: Meeting {
    intake.passes(intake.scheme.named(meeting.pair)) == intake.passes(meeting.pair)
  }

  failing
}

fn color_problems(intake: Intake) -> List<Problem> {
  claim result.is_empty() == has_contrast(intake)
  claim every problem: Problem {
    result.has(problem) == (problem is :low_contrast(_) and has_problem(intake, problem))
  }

  failing_pairs(intake).map(pair => Problem.low_contrast(pair))
}

fn wording_problems(intake: Intake) -> List<Problem> {
  claim result.is_empty() == has_sound_wording(intake)
  claim covers_unsound_lines(result, intake)
  claim every problem: Problem {
    result.has(problem)
      == (problem is :faulty(_, _) | :too_wide(_) and has_problem(intake, problem))
  }

  lines = used_lines(intake)
  var found = List<Problem>()
  for index, line in lines {
    invariant found.is_empty() == lines[..index].all(done => is_sound(done, intake.wording(done)))
    invariant every done in lines[..index] {
      is_sound(done, intake.wording(done)) or any problem in found { problem.is_about(done) }
    }

    invariant every problem: Problem {
      found.has(problem) == lines[..index].any(done => problem_at(intake, done) == problem)
    }

    if problem_at(intake, line) is some(problem) { found.push(problem) }
  }

  found
}

pub fn problems_in(intake: Intake) -> List<Problem> {
  claim result.is_empty() == is_ready(intake)
  claim if result.is_empty() {
    fits(:app_name, intake.app_name()) and has_letter_or_digit(intake.app_name())
  }

  claim covers_unsound_lines(result, intake)
  claim every problem: Problem { result.has(problem) == has_problem(intake, problem) }

  var found = List<Problem>()
  if name_problem(intake.app_name()) is some(problem) { found.push(problem) }
  found + color_problems(intake) + wording_problems(intake)
}

// The problems that switching a feature on would bring.
pub fn waiting_in(intake: Intake, feature: Feature) -> List<Problem> {
  claim if not intake.is_enabled(feature) {
    every problem: Problem {
      result.has(problem)
        == (has_problem(intake.switched(feature, true), problem)
          and not has_problem(intake, problem))
    }
  }

  if intake.is_enabled(feature) { return [] }
  known = problems_in(intake)
  problems_in(intake.switched(feature, true)).filter(problem => not known.has(problem))
}

// The usual case: only one feature has problems, and the client switches it off.
pub proof fn switching_off_unblocks(intake: Intake, feature: Feature) {
  require feature != :ordering
  require every problem in problems_in(intake) {
    every other: Feature {
      if intake.is_enabled(other) and problem.shows_in(intake.scheme, other) { other == feature }
    }
  }

  claim is_ready(intake.switched(feature, false))

  disabled_features_never_block(intake, intake.switched(feature, false))
}

// Take any intake, and switch off each feature that has a problem, and any others. Then do anything
// at all to their wording, and to the colors that only they use. It's ready.
pub proof fn disabled_features_never_block(before: Intake, after: Intake) {
  require every problem in problems_in(before) {
    every feature: Feature {
      not (problem.shows_in(before.scheme, feature) and after.is_enabled(feature))
    }
  }

  require after.name == before.name and after.limit == before.limit
  require after.languages == before.languages
  require every feature: Feature {
    if after.is_enabled(feature) { before.is_enabled(feature) }
  }

  require every line: Line {
    if after.is_enabled(line.message.feature) { after.typed.get(line) == before.typed.get(line) }
  }

  require every meeting in meetings {
    if after.is_enabled(meeting.feature) and meeting.happens_in(after.scheme) {
      meeting.happens_in(before.scheme)
        and after.scheme.color(meeting.pair.figure) == before.scheme.color(meeting.pair.figure)
        and after.scheme.color(meeting.pair.ground) == before.scheme.color(meeting.pair.ground)
    }
  }

  claim is_ready(after)

  prove every meeting in meetings {
    if after.is_enabled(meeting.feature) and meeting.happens_in(after.scheme) {
      before.passes(meeting.pair)
    }
  } by {
    prove not problems_in(before).has(:low_contrast(before.scheme.named(meeting.pair)))
  }

  prove name_problem(before.app_name()) is none

  wording_stays_sound(before, after, problems_in(before))
}

proof fn wording_stays_sound(before: Intake, after: Intake, found: [Problem]) {
  require covers_unsound_lines(found, before)
  require every line: Line {
    if is_used(after, line) {
      is_used(before, line) and not found.any(it => it.is_about(line))
    }
  }

  require every line: Line {
    if after.is_enabled(line.message.feature) { after.typed.get(line) == before.typed.get(line) }
  }

  claim has_sound_wording(after)

  prove every line: Line {
    if is_used(after, line) { after.wording(line) == before.wording(line) }
  } by {
    if is_used(after, line) { same_wording(before, after, line) }
  }
}

proof fn same_wording(a: Intake, b: Intake, line: Line) {
  require every other: Line {
    if other.message == line.message { a.typed.get(other) == b.typed.get(other) }
  }

  claim a.wording(line) == b.wording(line)

  prove every other in line.message.lines(line.language) { a.typed_in(other) == b.typed_in(other) }
}
