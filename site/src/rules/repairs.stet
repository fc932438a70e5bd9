// What the page offers to do about each problem.
import ./catalog { Line, Message }
import ./color_repair/soundness { changes_pass, mends_pair }
import ./currency { doubles_currency, has_currency_after_total }
import ./faults { fault_in, is_exact }
import ./intake { Intake }
import ./locks { allowed_suggestions, keeps_locked_colors, must_have_repair }
import ./name_repair { has_lettered_ends, is_each_letter_a_good_name, shorter_names }
import ./names { has_letter_or_digit }
import ./polish_nouns
import ./problems {
  Problem, fits, has_problem, is_sound, is_standard_sound, is_used, name_problem, wording_problem,
}
import ./rewording { keeps_counted }
import ./scheme { Pair, Scheme }
import ./unseen { looks_blank, tidy }

pub type Repair = rename(Text) | recolor(Scheme) | reword(Line, Text) | use_standard(Line)

// The repair is for the very name, pair or line that has the problem, and what it puts there is
// good. Text is already tidy, so that what a button offers is just what the app will show.
spec fn Repair.is_for(self, intake: Intake, problem: Problem) -> Bool {
  match self {
    :rename(name) => problem is :long_name and tidy(name) == name and name_problem(name) is none
    :recolor(scheme) => problem is :low_contrast(pair) and mends_pair(intake, pair, scheme)
    :reword(line, wording) =>
      problem.is_about(line) and tidy(wording) == wording and is_sound(line, wording)
    :use_standard(line) => problem.is_about(line)
  }
}

// Wording that's only too wide keeps all that the client wrote after the count. Any other keeps all
// that's there once its placeholders are mended.
spec fn spares_counted(line: Line, written: Str, offered: Str) -> Bool {
  if is_exact(written, line.message.placeholders) and not doubles_currency(written) {
    keeps_counted(written, offered)
  } else {
    looks_blank(written)
      or keeps_counted(rewording.with_placeholders(written, line.message.placeholders), offered)
  }
}

// A missing name has no repair but to type one, and locks may leave a pair of colors with none.
pub fn repairs_for(intake: Intake, problem: Problem) -> List<Repair> {
  claim if problem is :faulty(_, _) | :too_wide(_) { not result.is_empty() }
  claim if problem is :low_contrast(pair) and must_have_repair(intake, pair) {
    not result.is_empty()
  }

  claim if problem is :long_name and has_problem(intake, problem) and is_each_letter_a_good_name() {
    not result.is_empty()
  }

  claim every repair in result {
    match repair {
      :rename(name) => name_problem(name) is none
        and fits(:app_name, name)
        and has_letter_or_digit(name)
        and has_lettered_ends(name)
      :recolor(scheme) => changes_pass(intake, scheme) and keeps_locked_colors(intake, scheme)
      :reword(line, wording) => is_sound(line, wording)
        and not doubles_currency(wording)
        and not has_currency_after_total(wording)
      :use_standard(_) => true
    }
  }

  claim every repair in result { repair.is_for(intake, problem) }
  claim every repair in result {
    if repair is :reword(line, offered) { spares_counted(line, intake.wording(line), offered) }
  }

  match problem {
    :no_name => []
    :long_name => shorter_names(intake.app_name()).map(name => Repair.rename(name))
    :low_contrast(pair) => allowed_suggestions(intake, pair).map(scheme => Repair.recolor(scheme))
    :faulty(line, _) | :too_wide(line) =>
      rewordings(intake, line).map(wording => Repair.reword(line, wording)) + [:use_standard(line)]
  }
}

pub fn Repair.apply(self, edit intake: Intake) {
  match self {
    :rename(name) => intake.name = name
    :recolor(scheme) => intake.scheme = scheme
    :reword(line, wording) => intake.type_in(line, wording)
    :use_standard(line) => intake.use_standard(line.message, line.language)
  }
}

pub fn Repair.applied_to(self, intake: Intake) -> Intake {
  var repaired = intake
  @apply(edit repaired)
  repaired
}

// The problem is gone, and there's none that wasn't there before.
spec fn mends(before: Intake, after: Intake, problem: Problem) -> Bool {
  not has_problem(after, problem) and every other: Problem {
    if has_problem(after, other) { has_problem(before, other) }
  }
}

// So a client who keeps taking repairs has ever fewer problems.
pub proof fn every_repair_mends(intake: Intake, problem: Problem, repair: Repair) {
  require is_standard_sound()
  require has_problem(intake, problem) and repairs_for(intake, problem).has(repair)
  claim mends(intake, repair.applied_to(intake), problem)

  match repair {
    :recolor(scheme) => recoloring_mends(intake, problem, scheme)
    else => new_text_mends(intake, problem, repair)
  }
}

proof fn recoloring_mends(intake: Intake, problem: Problem, scheme: Scheme) {
  require problem is :low_contrast(pair) and mends_pair(intake, pair, scheme)

  spec after = Intake { ..intake, scheme }
  claim mends(intake, after, problem)

  prove every pair: Pair {
    if has_problem(after, :low_contrast(pair)) {
      problem != :low_contrast(pair) and has_problem(intake, :low_contrast(pair))
    }
  }

  prove every line: Line { after.wording(line) == intake.wording(line) }
}

proof fn new_text_mends(intake: Intake, problem: Problem, repair: Repair) {
  require is_standard_sound() and repair is not :recolor(_)
  require has_problem(intake, problem) and repair.is_for(intake, problem)

  spec after = repair.applied_to(intake)
  claim mends(intake, after, problem)

  prove every pair: Pair {
    has_problem(after, :low_contrast(pair)) == has_problem(intake, :low_contrast(pair))
  }

  match repair {
    :reword(line, wording) => {
      // The line takes its new wording, and each other line keeps its own.
      prove not looks_blank(wording) and after.wording(line) == wording
      prove every other: Line {
        if other != line and is_used(intake, other) {
          after.wording(other) == intake.wording(other)
        }
      }

      prove mends(intake, after, problem)
    }
    :use_standard(_) => prove mends(intake, after, problem)
    else => prove mends(intake, after, problem)
  }
}

pub proof fn no_repair_changes_what_is_locked(intake: Intake, problem: Problem, repair: Repair) {
  require repairs_for(intake, problem).has(repair)

  spec after = repair.applied_to(intake)
  claim after.locked == intake.locked
  claim every role in intake.locked {
    intake.scheme.follows(role)
      or (after.scheme.color(role) == intake.scheme.color(role) and not after.scheme.follows(role))
  }
}

fn is_good_wording(line: Line, wording: Str) -> Bool {
  claim result == (tidy(wording) == wording and is_sound(line, wording))

  tidy(wording) == wording and wording_problem(line, wording) is none
}

fn rewordings(intake: Intake, line: Line) -> List<Text> {
  claim every wording in result { tidy(wording) == wording and is_sound(line, wording) }
  claim every wording in result { spares_counted(line, intake.wording(line), wording) }

  wording = intake.wording(line)
  if looks_blank(wording) {
    return guesses(intake, line).filter(guess => is_good_wording(line, guess))
  }

  required = line.message.placeholders
  is_faulty = fault_in(wording, required) is not none
  mended = if is_faulty { rewording.with_placeholders(wording, required) } else { wording }
  var proposals: List<Text> = [mended]
  if not rewording.leaves_out_count(wording, required) {
    proposals += rewording.shortenings(mended)
  }

  for proposal in proposals {
    if is_good_wording(line, proposal) { return [proposal] }
  }

  []
}

// Guesses at a missing Polish form, from the first of the others that gives any.
fn guesses(intake: Intake, line: Line) -> List<Text> {
  if line.language != :polish { return [] }
  for other in line.message.lines(:polish) {
    found = polish_nouns.guesses(intake.wording(other), other.form, line.form)
    if not found.is_empty() { return Set.of(found).keys() }
  }

  []
}
