// The finished branding. Only `finish` can make one, so whatever the page exports has been checked.
import ./catalog { Feature, Line, Message }
import ./currency { doubles_currency, has_currency_after_total }
import ./faults { is_exact }
import ./intake { Intake }
import ./language { Language, cldr_form }
import ./names { has_letter_or_digit }
import ./problems { fits, is_ready, is_used, problems_in, used_lines, used_pairs }
import ./scheme { Limit, Pair, Role, Scheme }
import ./screens { meetings }

pub type Handoff {
  pub readonly name: Text,
  pub readonly features: List<Feature>,
  pub readonly languages: List<Language>,
  pub readonly limit: Limit,
  pub readonly scheme: Scheme,
  pub readonly locked: List<Role>,
  pub readonly pairs: List<Pair>,
  pub readonly wording: Map<Line, Text>,
}
  // The app's header shows all of the name, and there's something in it to read.
  claim fits(:app_name, @name) and has_letter_or_digit(@name)
  // Every message of every feature has all of its forms in every language, and there's nothing
  // else.
  claim every line: Line {
    @wording.has(line)
      == (@features.has(line.message.feature)
        and @languages.has(line.language)
        and line.message.has_form(line.language, line.form))
  }
  // Each has exactly its required placeholders.
  claim every line, text in @wording { is_exact(text, line.message.placeholders) }
  // No total has its currency written after it a second time.
  claim every _, text in @wording {
    not doubles_currency(text) and not has_currency_after_total(text)
  }
  // Nothing that a customer can see falls below the limit.
  claim every meeting in meetings {
    if @features.has(meeting.feature) and meeting.happens_in(@scheme) {
      @scheme.passes(meeting.pair, @limit)
    }
  }
  // The contrast report has just the pairs that a customer can see.
  claim every pair: Pair {
    @pairs.has(pair) == any meeting in meetings {
      meeting.pair_in(@scheme) == pair and @features.has(meeting.feature)
    }
  }

pub fn finish(intake: Intake) -> Handoff? {
  claim (result is not none) == is_ready(intake)
  claim if result is some(handoff) {
    handoff.name == intake.app_name()
      and handoff.scheme == intake.scheme
      and handoff.locked == intake.locked
      and handoff.limit == intake.limit
      and every feature: Feature { handoff.features.has(feature) == intake.is_enabled(feature) }
      and every language: Language {
        handoff.languages.has(language) == intake.languages.has(language)
      }
      and every line, text in handoff.wording { text == intake.wording(line) }
  }

  if not problems_in(intake).is_empty() { return none }
  Handoff {
    name: intake.app_name(),
    features: Feature.all.filter(feature => intake.is_enabled(feature)),
    languages: intake.chosen_languages(),
    limit: intake.limit,
    scheme: intake.scheme,
    locked: intake.locked,
    pairs: used_pairs(intake),
    wording: used_wording(intake),
  }
}

fn used_wording(intake: Intake) -> Map<Line, Text> {
  claim every line: Line { result.has(line) == is_used(intake, line) }
  claim every line, text in result { text == intake.wording(line) }

  Map.of(used_lines(intake), line => (line, intake.wording(line)))
}

// A color that only a disabled feature uses hasn't been checked, so it isn't handed over. Nor is an
// ink that follows its fill.
pub fn Handoff.roles(self) -> List<Role> {
  claim every role: Role {
    result.has(role) == any meeting in meetings {
      @features.has(meeting.feature)
        and meeting.pair_in(@scheme) is some(pair)
        and (pair.figure == role or pair.ground == role)
    }
  }

  claim every role in result { not @scheme.follows(role) }

  prove every pair in @pairs {
    any meeting in meetings {
      meeting.pair_in(@scheme) == pair and @features.has(meeting.feature)
    }
  } by {
    prove @pairs.has(pair)
  }

  Role.all.filter(role => @pairs.any(pair => pair.has(role)))
}

pub fn Handoff.outlined_roles(self) -> List<Role> {
  claim every role: Role {
    result.has(role) == (@roles().has(role) and @scheme.is_outlined(role))
  }

  @roles().filter(role => @scheme.is_outlined(role))
}

pub fn Handoff.locked_roles(self) -> List<Role> {
  claim every role: Role {
    result.has(role) == (@roles().has(role) and @locked.has(role))
  }

  @roles().filter(role => @locked.has(role))
}

// Whatever a customer has so many of, in any language that's offered, the app has words for it.
pub proof fn every_count_has_wording(
  handoff: Handoff,
  message: Message,
  language: Language,
  number: Size,
) {
  require handoff.features.has(message.feature) and handoff.languages.has(language)
  claim handoff.wording.has(Line { message, language, form: :other })
  claim if message.placeholders.has(:count) {
    handoff.wording.has(Line { message, language, form: cldr_form(language, number) })
  }
}
