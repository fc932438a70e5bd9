// The repair that keeps a client's Brand or Accent, by outlining it in an ink that stands out.
import ../intake { Intake }
import ../scheme { Fill, Limit, Pair, Role, Scheme, Solid }
import ../screens { Meeting, meetings }
import ./shades { shades_of }
import ./soundness { changes_only, changes_pass, is_repair, mends_pair, pairs_after }

// The fill that's too faint on what lies around it, if that's the trouble with this pair.
pub fn faint_fill(pair: Pair) -> Fill? {
  if pair.ground is :background | :card { pair.figure.as_fill() } else { none }
}

// The scheme with a fill outlined in this ink, and nothing else changed.
fn outlined_in(scheme: Scheme, fill: Fill, ink: Solid) -> Scheme {
  claim every role: Role {
    result.own_color(role) == (if role == fill.ink { some(ink) } else { scheme.own_color(role) })
      and result.is_outlined(role) == (role == fill.role or scheme.is_outlined(role))
  }

  var outlined = scheme.with_color(fill.ink, ink)
  outlined.set_outlined(fill, true)
  outlined
}

// With the fill outlined, this ink would pass wherever it's then drawn.
spec fn passes_as_ink(intake: Intake, fill: Fill, ink: Solid) -> Bool {
  outlined = outlined_in(intake.scheme, fill, ink)
  every pair in pairs_after(intake, outlined) {
    if pair.has(fill.ink) { outlined.passes(pair, intake.limit) }
  }
}

pub spec fn has_passing_ink(intake: Intake, fill: Fill) -> Bool {
  intake.scheme.own_color(fill.ink) is some(own) and passes_as_ink(intake, fill, own)
}

pub spec fn has_shade_for_ink(intake: Intake, fill: Fill) -> Bool {
  any shade in shades_of(intake.scheme.color(fill.role)) { passes_as_ink(intake, fill, shade) }
}

// The fill is outlined, and only its ink may have changed. An ink that passes hasn't.
pub spec fn keeps_fill(intake: Intake, fill: Fill, suggested: Scheme) -> Bool {
  suggested.is_outlined(fill.role)
    and changes_only(intake, fill.ink, suggested)
    and if has_passing_ink(intake, fill) {
      suggested.own_color(fill.ink) == intake.scheme.own_color(fill.ink)
    }
}

// Keeps a faint fill and the words on it, and leaves it to the ink to stand out.
pub fn with_outline(intake: Intake, pair: Pair, fill: Fill) -> Scheme? {
  require pair.figure == fill.role
  claim (result is not none) == (has_passing_ink(intake, fill) or has_shade_for_ink(intake, fill))
  claim if result is some(outlined) {
    is_repair(intake, pair, outlined) and keeps_fill(intake, fill, outlined)
  }

  scheme = intake.scheme

  // Which pairs an ink is in doesn't depend on its color.
  like = outlined_in(scheme, fill, scheme.color(fill.role))
  pairs = pairs_after(intake, like).filter(other => other.has(fill.ink))
  prove every ink: Solid {
    passes_as_ink(intake, fill, ink)
      == outlined_in(scheme, fill, ink).passes_all(pairs, intake.limit)
  } by {
    same_pairs(intake, like, outlined_in(scheme, fill, ink))
  }

  ink = if scheme.own_color(fill.ink) is some(own)
      and outlined_in(scheme, fill, own).passes_all(pairs, intake.limit) {
    own
  } else {
    try shades_of(scheme.color(fill.role))
      .first_where(shade => outlined_in(scheme, fill, shade).passes_all(pairs, intake.limit))
  }

  proof outline_repairs(intake, pair, fill, ink)
  outlined_in(scheme, fill, ink)
}

proof fn same_pairs(intake: Intake, a: Scheme, b: Scheme) {
  require a.is_drawn_like(b)
  claim every pair: Pair {
    pairs_after(intake, a).has(pair) == pairs_after(intake, b).has(pair)
  }

  prove every meeting: Meeting { meeting.pair_in(a) == meeting.pair_in(b) }
}

proof fn outline_repairs(intake: Intake, pair: Pair, fill: Fill, ink: Solid) {
  require pair.figure == fill.role and passes_as_ink(intake, fill, ink)

  spec outlined = outlined_in(intake.scheme, fill, ink)
  claim is_repair(intake, pair, outlined)

  prove every role: Role {
    role == fill.ink
      or (outlined.source(role) == intake.scheme.source(role)
        and outlined.color(role) == intake.scheme.color(role))
  }

  prove every meeting: Meeting {
    if meeting.happens_in(outlined) and not meeting.pair.has(fill.ink) {
      meeting.happens_in(intake.scheme) and outlined.named(meeting.pair) != pair
    }
  }

  prove every meeting in meetings {
    if intake.is_enabled(meeting.feature)
        and meeting.happens_in(outlined)
        and meeting.pair.has(fill.ink) {
      outlined.passes(outlined.named(meeting.pair), intake.limit)
    }
  }

  prove changes_pass(intake, outlined)
  prove mends_pair(intake, pair, outlined)
}

// The fill that a suggestion keeps, by outlining it or by parting its ink from it.
pub fn kept_fill(from: Scheme, to: Scheme) -> Fill? {
  Fill.all.first_where(fill => {
    from.is_outlined(fill.role) != to.is_outlined(fill.role)
      or from.follows(fill.ink) != to.follows(fill.ink)
  })
}
