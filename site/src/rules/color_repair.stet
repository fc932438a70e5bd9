// Which repairs a pair of colors is offered, and in what order. Each kind has a module in
// color_repair/, where a search proposes colors, and a check against every place where they'd be
// used decides.
import ./color_repair/nearest_shade { has_passing_shade, with_fill_and_words, with_shade }
import ./color_repair/outline {
  faint_fill, has_passing_ink, has_shade_for_ink, keeps_fill, with_outline,
}
import ./color_repair/plain_words { can_be_plain, makes_plain, with_plain_words }
import ./color_repair/rebalancing { rebalance }
import ./color_repair/shades { distance }
import ./color_repair/soundness { changes_only, is_recoloring, is_repair, recoloring_repairs }
import ./intake { Intake }
import ./problems { used_pairs }
import ./scheme { Pair, Role, Scheme }

// Ways to mend a pair, whatever is locked. One that keeps the client's fill comes first: an outline
// if the fill is too faint, and plain black or white if the words on it are.
pub fn suggest(intake: Intake, pair: Pair) -> List<Scheme> {
  claim not result.is_empty()
  claim every suggested in result { is_repair(intake, pair, suggested) }
  claim every role: Role {
    if intake.scheme.named(pair).has(role) and has_passing_shade(intake, role) {
      any suggested in result { changes_only(intake, role, suggested) }
    }
  }

  claim if faint_fill(pair) is some(fill)
      and (has_passing_ink(intake, fill) or has_shade_for_ink(intake, fill)) {
    keeps_fill(intake, fill, result[0])
  }

  claim if can_be_plain(intake, pair) {
    makes_plain(intake, pair, result[0]) and not result[1..].has(result[0])
  }

  var found = recolorings(intake, pair)
  prove every changed in found { is_repair(intake, pair, changed) } by {
    recoloring_repairs(intake, pair, changed)
  }

  if faint_fill(pair) is some(fill) and with_outline(intake, pair, fill) is some(outlined) {
    found.insert(0, outlined)
  }

  if with_plain_words(intake, pair) is some(plain) {
    proof recoloring_repairs(intake, pair, plain)
    found.retain(other => other != plain)
    found.insert(0, plain)
  }

  found
}

// Ways to mend a pair by changing colors alone, with the smallest change first.
fn recolorings(intake: Intake, pair: Pair) -> List<Scheme> {
  claim not result.is_empty()
  claim every suggested in result { is_recoloring(intake, pair, suggested) }
  claim every role: Role {
    if intake.scheme.named(pair).has(role) and has_passing_shade(intake, role) {
      any suggested in result { changes_only(intake, role, suggested) }
    }
  }

  pairs = used_pairs(intake)
  Pair { figure, ground } = intake.scheme.named(pair)
  var found = List<Scheme>()
  if with_shade(intake.scheme, figure, pairs, intake.limit) is some(changed) { found.push(changed) }

  if with_shade(intake.scheme, ground, pairs, intake.limit) is some(changed) { found.push(changed) }

  if found.is_empty() {
    return [with_fill_and_words(intake, pair) else rebalance(intake)]
  }

  if found.size == 2 and distance(intake.scheme, found[1]) < distance(intake.scheme, found[0]) {
    found.swap(0, 1)
  }

  found
}
