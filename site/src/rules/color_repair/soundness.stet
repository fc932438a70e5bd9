// What counts as a repair of a pair of colors. Each search is proved to find nothing else.
import ../intake { Intake }
import ../problems { used_pairs }
import ../scheme { Pair, Role, Scheme }
import ../screens { Meeting, meetings }

// Wherever two colors meet in an enabled feature, either they pass, or they met there before and
// neither has been changed.
pub spec fn changes_pass(intake: Intake, suggested: Scheme) -> Bool {
  every meeting in meetings {
    pair = meeting.pair
    is_untouched = meeting.happens_in(intake.scheme)
      and suggested.color(pair.figure) == intake.scheme.color(pair.figure)
      and suggested.color(pair.ground) == intake.scheme.color(pair.ground)
    if intake.is_enabled(meeting.feature) and meeting.happens_in(suggested) {
      is_untouched or suggested.passes(pair, intake.limit)
    }
  }
}

// The colors that meet once a suggestion is taken.
pub fn pairs_after(intake: Intake, suggested: Scheme) -> List<Pair> {
  used_pairs(Intake { ..intake, scheme: suggested })
}

// The pair is mended, and nothing is too faint that wasn't so before.
pub spec fn mends_pair(intake: Intake, pair: Pair, suggested: Scheme) -> Bool {
  every other in pairs_after(intake, suggested) {
    suggested.passes(other, intake.limit)
      or (other != pair and used_pairs(intake).has(other) and not intake.passes(other))
  }
}

pub spec fn is_repair(intake: Intake, pair: Pair, suggested: Scheme) -> Bool {
  opaque
  changes_pass(intake, suggested) and mends_pair(intake, pair, suggested)
}

pub spec fn changes_only(intake: Intake, role: Role, suggested: Scheme) -> Bool {
  every other: Role {
    other == role or suggested.own_color(other) == intake.scheme.own_color(other)
  }
}

// A pair passes, or else it isn't the one to mend and has been left alone.
pub fn is_settled(intake: Intake, changed: Scheme, to_mend: Pair, pair: Pair) -> Bool {
  changed.passes(pair, intake.limit)
    or (pair != to_mend
      and changed.color(pair.figure) == intake.scheme.color(pair.figure)
      and changed.color(pair.ground) == intake.scheme.color(pair.ground))
}

// Only colors have changed, so the same pairs meet, and each of them is settled.
pub spec fn is_recoloring(intake: Intake, pair: Pair, changed: Scheme) -> Bool {
  changed.is_drawn_like(intake.scheme) and every other in used_pairs(intake) {
    is_settled(intake, changed, intake.scheme.named(pair), other)
  }
}

pub proof fn recoloring_repairs(intake: Intake, pair: Pair, changed: Scheme) {
  require is_recoloring(intake, pair, changed)
  claim is_repair(intake, pair, changed)

  prove every role: Role { changed.source(role) == intake.scheme.source(role) }
  prove every meeting: Meeting {
    meeting.happens_in(changed) == meeting.happens_in(intake.scheme)
  }

  prove every meeting: Meeting { meeting.pair_in(changed) == meeting.pair_in(intake.scheme) }
  prove changes_pass(intake, changed)
  prove every other in pairs_after(intake, changed) { used_pairs(intake).has(other) }
  prove mends_pair(intake, pair, changed)
}
