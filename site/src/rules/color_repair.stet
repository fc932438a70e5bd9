// Suggests colors. A search proposes shades of the client's own, and a check against every place
// where they'd be used decides.
import ./color_repair/outline {
  faint_fill, has_passing_ink, has_shade_for_ink, keeps_fill, with_outline,
}
import ./color_repair/shades { black, distance, shades_of, white }
import ./color_repair/soundness {
  changes_only, is_recoloring, is_repair, is_settled, recoloring_repairs,
}
import ./intake { Intake }
import ./problems { used_pairs }
import ./scheme { Fill, Limit, Pair, Role, Scheme, Solid, contrast_between, plain_scheme, rgb }
import ./screens { meetings }

// Some shade of this color passes wherever the color is used.
pub spec fn has_passing_shade(intake: Intake, role: Role) -> Bool {
  any shade in shades_of(intake.scheme.color(role)) {
    every pair in used_pairs(intake) {
      if pair.has(role) {
        intake.scheme.with_color(role, shade).passes(pair, intake.limit)
      }
    }
  }
}

// The pair is words on their fill, and black or white would pass wherever those words are used.
pub spec fn can_be_plain(intake: Intake, pair: Pair) -> Bool {
  (pair.figure, pair.ground) is (:on_brand, :brand) | (:on_accent, :accent) | (:stamp, :stamp_card)
    and every other in used_pairs(intake) {
      if other.has(pair.figure) {
        intake.scheme.with_color(pair.figure, plainest_on(intake.scheme.color(pair.ground)))
          .passes(other, intake.limit)
      }
    }
}

spec fn plainest_on(fill: Solid) -> Solid {
  if contrast_between(white, fill) > contrast_between(black, fill) { white } else { black }
}

// The words are black or white, and every other color, ink and outline is as it was.
pub spec fn makes_plain(intake: Intake, pair: Pair, suggested: Scheme) -> Bool {
  suggested.own_color(pair.figure) == plainest_on(intake.scheme.color(pair.ground))
    and changes_only(intake, pair.figure, suggested)
    and suggested.is_drawn_like(intake.scheme)
}

// Ways to mend a pair, whatever is locked. One that keeps the client's fill comes first: an outline
// if the fill is too faint, and plain black or white if the words on it are.
pub fn suggest(intake: Intake, pair: Pair) -> List<Scheme> {
  claim not result.is_empty()
  claim every suggested in result { is_repair(intake, pair, suggested) }
  claim every role: Role {
    if intake.scheme.named(pair).has(role) and has_passing_shade(intake, role) {
      any suggested in result { changes_only(intake, role, suggested) }
    }
  }

  claim if faint_fill(pair) is some(fill)
      and (has_passing_ink(intake, fill) or has_shade_for_ink(intake, fill)) {
    keeps_fill(intake, fill, result[0])
  }

  claim if can_be_plain(intake, pair) {
    makes_plain(intake, pair, result[0]) and not result[1..].has(result[0])
  }

  var found = recolorings(intake, pair)
  prove every changed in found { is_repair(intake, pair, changed) } by {
    recoloring_repairs(intake, pair, changed)
  }

  if faint_fill(pair) is some(fill) and with_outline(intake, pair, fill) is some(outlined) {
    found.insert(0, outlined)
  }

  if with_plain_words(intake, pair) is some(plain) {
    proof recoloring_repairs(intake, pair, plain)
    found.retain(other => other != plain)
    found.insert(0, plain)
  }

  found
}

// Ways to mend a pair by changing colors alone, with the smallest change first.
fn recolorings(intake: Intake, pair: Pair) -> List<Scheme> {
  claim not result.is_empty()
  claim every suggested in result { is_recoloring(intake, pair, suggested) }
  claim every role: Role {
    if intake.scheme.named(pair).has(role) and has_passing_shade(intake, role) {
      any suggested in result { changes_only(intake, role, suggested) }
    }
  }

  pairs = used_pairs(intake)
  Pair { figure, ground } = intake.scheme.named(pair)
  var found = List<Scheme>()
  if with_shade(intake.scheme, figure, pairs, intake.limit) is some(changed) { found.push(changed) }

  if with_shade(intake.scheme, ground, pairs, intake.limit) is some(changed) { found.push(changed) }

  if found.is_empty() {
    return [with_fill_and_words(intake, pair) else rebalance(intake)]
  }

  if found.size == 2 and distance(intake.scheme, found[1]) < distance(intake.scheme, found[0]) {
    found.swap(0, 1)
  }

  found
}

// The scheme with one color moved to its nearest shade that passes in all of its pairs.
fn with_shade(scheme: Scheme, role: Role, pairs: [Pair], limit: Limit) -> Scheme? {
  claim if result is some(changed) {
    every pair in pairs {
      if pair.has(role) { changed.passes(pair, limit) }
    } and any shade in shades_of(scheme.color(role)) { changed == scheme.with_color(role, shade) }
  }

  claim if result is none {
    every shade in shades_of(scheme.color(role)) {
      any pair in pairs {
        pair.has(role) and not scheme.with_color(role, shade).passes(pair, limit)
      }
    }
  }

  own_pairs = pairs.filter(pair => pair.has(role))
  for shade in shades_of(scheme.color(role)) {
    changed = scheme.with_color(role, shade)
    if changed.passes_all(own_pairs, limit) { return changed }
  }

  none
}

// The words on a fill in black or white, whichever stands out more. At the strict limit, a fill may
// be too dark for one and too light for the other.
fn with_plain_words(intake: Intake, pair: Pair) -> Scheme? {
  claim (result is not none) == can_be_plain(intake, pair)
  claim if result is some(plain) {
    is_recoloring(intake, pair, plain) and makes_plain(intake, pair, plain)
  }

  if pair.ground.words() != pair.figure { return none }
  fill = intake.scheme.color(pair.ground)
  color = if contrast_between(white, fill) > contrast_between(black, fill) { white } else { black }
  plain = intake.scheme.with_color(pair.figure, color)
  own_pairs = used_pairs(intake).filter(other => other.has(pair.figure))
  if plain.passes_all(own_pairs, intake.limit) { plain } else { none }
}

// A client is known by a fill and not by the words on it. So the fill moves only as far as its
// surroundings need, and the words then go as far as they must.
fn with_fill_and_words(intake: Intake, pair: Pair) -> Scheme? {
  claim if result is some(changed) { is_recoloring(intake, pair, changed) }

  (scheme, pairs, limit) = (intake.scheme, used_pairs(intake), intake.limit)
  Pair { figure, ground } = scheme.named(pair)
  fill = if figure.words() is none { ground } else { figure }
  words = try fill.words()
  shaded = try with_shade(scheme, fill, pairs.filter(other => not other.has(words)), limit)
  with_shade(shaded, words, pairs, limit)
}

type Foolproof = Scheme where meetings.all(meeting => it.passes(meeting.pair, :strict))

// The build fails unless the agency's own colors pass everywhere.
const last_resort: Foolproof = Foolproof.of(plain_scheme) else panic("the plain scheme fails")

// The agency's colors in place of the client's. The outlines stay, and an ink that had a color of
// its own still has one.
fn in_plain_colors(scheme: Scheme) -> Scheme {
  claim result.is_drawn_like(scheme)
  claim every role: Role { result.color(role) == last_resort.color(role) }

  Scheme {
    ..last_resort,
    brand_ink: scheme.brand_ink.map(_ => last_resort.color(:brand_ink)),
    accent_ink: scheme.accent_ink.map(_ => last_resort.color(:accent_ink)),
    is_brand_outlined: scheme.is_brand_outlined,
    is_accent_outlined: scheme.is_accent_outlined,
  }
}

// Where nothing smaller will do, this moves several colors, so that every pair passes.
fn rebalance(intake: Intake) -> Scheme {
  claim result.is_drawn_like(intake.scheme)
  claim every pair in used_pairs(intake) { result.passes(pair, intake.limit) }

  pairs = used_pairs(intake)
  var best = in_plain_colors(intake.scheme), least = F64.max_value()
  for proposed in proposals(intake.scheme, pairs, intake.limit) {
    invariant best.passes_all(pairs, intake.limit)

    moved = distance(intake.scheme, proposed)
    if moved < least
        and proposed.is_drawn_like(intake.scheme)
        and proposed.passes_all(pairs, intake.limit) {
      (best, least) = (proposed, moved)
    }
  }

  best
}

// Pulls the deep and the pale colors apart, as a light theme and as a dark one, and with the gap
// between them at several heights. A color that has N:1 against white and one that has
// 21 × limit / N against black have the limit between them.
fn proposals(scheme: Scheme, pairs: [Pair], limit: Limit) -> List<Scheme> {
  roles = Role.all.filter(role => pairs.any(pair => pair.has(role)))
  shades = roles.map(role => shades_of(scheme.color(role)))
  var found = List<Scheme>()
  for is_dark_theme in [false, true] {
    for height in 0..=8 {
      against_white = limit.ratio * (21.0 / limit.ratio).pow(F64(height) / 8.0)
      against_black = 21.0 * limit.ratio / against_white
      var proposed = scheme
      for index, role in roles {
        shade = if role.is_deep == is_dark_theme {
          shades[index].first_where(it => contrast_between(it, black) >= against_black) else white
        } else {
          shades[index].first_where(it => contrast_between(it, white) >= against_white) else black
        }

        proposed.set_color(role, shade)
      }

      found.push(eased(proposed, scheme, pairs, limit))
    }
  }

  found
}

// Gives the client back each color that didn't have to move.
fn eased(take proposed: Scheme, original: Scheme, pairs: [Pair], limit: Limit) -> Scheme {
  // A fill that meets only its words may have both back, though neither would pass alone.
  for fill in Fill.all {
    if not original.is_outlined(fill.role) or original.follows(fill.ink) { continue }
    restored = proposed
      .with_color(fill.role, original.color(fill.role))
      .with_color(fill.words(), original.color(fill.words()))
    if restored.passes_all(pairs, limit) { proposed = restored }
  }

  for role in original.own_roles() {
    restored = proposed.with_color(role, original.color(role))
    if restored.passes_all(pairs, limit) { proposed = restored }
  }

  proposed
}

// More ways to mend a pair, for when locks rule out the usual ones. Unlike a rebalancing, these
// leave other problems alone, so a lock that has nothing to do with this one isn't in their way.
pub fn alternatives(intake: Intake, pair: Pair) -> List<Scheme> {
  claim every suggested in result { is_repair(intake, pair, suggested) }

  named = intake.scheme.named(pair)
  pairs = used_pairs(intake)
  var found = List<Scheme>()
  for proposed in proposals(intake.scheme, pairs, intake.limit) {
    invariant every changed in found { is_repair(intake, pair, changed) }

    for first in [named.figure, named.ground] {
      if with_part_of(intake, proposed, first, named, pairs) is some(changed) {
        proof recoloring_repairs(intake, pair, changed)
        found.push(changed)
      }
    }
  }

  found.sort_by(changed => distance(intake.scheme, changed))
  if with_fill_and_words(intake, pair) is some(changed) { found.insert(0, changed) }

  found
}

// Takes one color from a proposal, and then each other that has to go with it.
fn with_part_of(
  intake: Intake,
  proposed: Scheme,
  first: Role,
  pair: Pair,
  pairs: [Pair],
) -> Scheme? {
  claim if result is some(changed) {
    changed.is_drawn_like(intake.scheme)
      and pairs.all(other => is_settled(intake, changed, pair, other))
  }

  var changed = intake.scheme, next = first
  for _ in Role.all {
    changed.set_color(changed.source(next), proposed.color(next))
    failing =
      pairs.first_where(other => not is_settled(intake, changed, pair, other)) else return changed
    is_figure_taken = changed.color(failing.figure) == proposed.color(failing.figure)
    next = if is_figure_taken { failing.ground } else { failing.figure }
  }

  none
}
