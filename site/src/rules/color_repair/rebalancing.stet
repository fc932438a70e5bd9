// The repair that moves several colors at once. There always is one.
import ../intake { Intake }
import ../problems { used_pairs }
import ../scheme { Fill, Limit, Pair, Role, Scheme, contrast_between, plain_scheme }
import ../screens { meetings }
import ./shades { black, distance, shades_of, white }

type Foolproof = Scheme where meetings.all(meeting => it.passes(meeting.pair, :strict))

// The build fails unless the agency's own colors pass everywhere.
const last_resort: Foolproof = Foolproof.of(plain_scheme) else panic("the plain scheme fails")

// The agency's colors in place of the client's. The outlines stay, and an ink that had a color of
// its own still has one.
fn in_plain_colors(scheme: Scheme) -> Scheme {
  claim result.is_drawn_like(scheme)
  claim every role: Role { result.color(role) == last_resort.color(role) }

  Scheme {
    ..last_resort,
    brand_ink: scheme.brand_ink.map(_ => last_resort.color(:brand_ink)),
    accent_ink: scheme.accent_ink.map(_ => last_resort.color(:accent_ink)),
    is_brand_outlined: scheme.is_brand_outlined,
    is_accent_outlined: scheme.is_accent_outlined,
  }
}

// Where nothing smaller will do, this moves several colors, so that every pair passes.
pub fn rebalance(intake: Intake) -> Scheme {
  claim result.is_drawn_like(intake.scheme)
  claim every pair in used_pairs(intake) { result.passes(pair, intake.limit) }

  pairs = used_pairs(intake)
  var best = in_plain_colors(intake.scheme), least = F64.max_value()
  for proposed in proposals(intake.scheme, pairs, intake.limit) {
    invariant best.passes_all(pairs, intake.limit)

    moved = distance(intake.scheme, proposed)
    if moved < least
        and proposed.is_drawn_like(intake.scheme)
        and proposed.passes_all(pairs, intake.limit) {
      (best, least) = (proposed, moved)
    }
  }

  best
}

// Pulls the deep and the pale colors apart, as a light theme and as a dark one, and with the gap
// between them at several heights. A color that has N:1 against white and one that has
// 21 × limit / N against black have the limit between them.
pub fn proposals(scheme: Scheme, pairs: [Pair], limit: Limit) -> List<Scheme> {
  roles = Role.all.filter(role => pairs.any(pair => pair.has(role)))
  shades = roles.map(role => shades_of(scheme.color(role)))
  var found = List<Scheme>()
  for is_dark_theme in [false, true] {
    for height in 0..=8 {
      against_white = limit.ratio * (21.0 / limit.ratio).pow(F64(height) / 8.0)
      against_black = 21.0 * limit.ratio / against_white
      var proposed = scheme
      for index, role in roles {
        shade = if role.is_deep == is_dark_theme {
          shades[index].first_where(it => contrast_between(it, black) >= against_black) else white
        } else {
          shades[index].first_where(it => contrast_between(it, white) >= against_white) else black
        }

        proposed.set_color(role, shade)
      }

      found.push(eased(proposed, scheme, pairs, limit))
    }
  }

  found
}

// Gives the client back each color that didn't have to move.
fn eased(take proposed: Scheme, original: Scheme, pairs: [Pair], limit: Limit) -> Scheme {
  // A fill that meets only its words may have both back, though neither would pass alone.
  for fill in Fill.all {
    if not original.is_outlined(fill.role) or original.follows(fill.ink) { continue }
    restored = proposed
      .with_color(fill.role, original.color(fill.role))
      .with_color(fill.words(), original.color(fill.words()))
    if restored.passes_all(pairs, limit) { proposed = restored }
  }

  for role in original.own_roles() {
    restored = proposed.with_color(role, original.color(role))
    if restored.passes_all(pairs, limit) { proposed = restored }
  }

  proposed
}
