// The search for a way round locks, which takes just a part of each rebalancing.
import ../intake { Intake }
import ../problems { used_pairs }
import ../scheme { Pair, Role, Scheme }
import ./nearest_shade { with_fill_and_words }
import ./rebalancing { proposals }
import ./shades { distance }
import ./soundness { is_repair, is_settled, recoloring_repairs }

// More ways to mend a pair, for when locks rule out the usual ones. Unlike a rebalancing, these
// leave other problems alone, so a lock that has nothing to do with this one isn't in their way.
pub fn alternatives(intake: Intake, pair: Pair) -> List<Scheme> {
  claim every suggested in result { is_repair(intake, pair, suggested) }

  named = intake.scheme.named(pair)
  pairs = used_pairs(intake)
  var found = List<Scheme>()
  for proposed in proposals(intake.scheme, pairs, intake.limit) {
    invariant every changed in found { is_repair(intake, pair, changed) }

    for first in [named.figure, named.ground] {
      if with_part_of(intake, proposed, first, named, pairs) is some(changed) {
        proof recoloring_repairs(intake, pair, changed)
        found.push(changed)
      }
    }
  }

  found.sort_by(changed => distance(intake.scheme, changed))
  if with_fill_and_words(intake, pair) is some(changed) { found.insert(0, changed) }

  found
}

// Takes one color from a proposal, and then each other that has to go with it.
fn with_part_of(
  intake: Intake,
  proposed: Scheme,
  first: Role,
  pair: Pair,
  pairs: [Pair],
) -> Scheme? {
  claim if result is some(changed) {
    changed.is_drawn_like(intake.scheme)
      and pairs.all(other => is_settled(intake, changed, pair, other))
  }

  var changed = intake.scheme, next = first
  for _ in Role.all {
    changed.set_color(changed.source(next), proposed.color(next))
    failing =
      pairs.first_where(other => not is_settled(intake, changed, pair, other)) else return changed
    is_figure_taken = changed.color(failing.figure) == proposed.color(failing.figure)
    next = if is_figure_taken { failing.ground } else { failing.figure }
  }

  none
}
