// The repairs that move a color no further than it has to go.
import ../intake { Intake }
import ../problems { used_pairs }
import ../scheme { Limit, Pair, Role, Scheme }
import ./shades { shades_of }
import ./soundness { is_recoloring }

// Some shade of this color passes wherever the color is used.
pub spec fn has_passing_shade(intake: Intake, role: Role) -> Bool {
  any shade in shades_of(intake.scheme.color(role)) {
    every pair in used_pairs(intake) {
      if pair.has(role) {
        intake.scheme.with_color(role, shade).passes(pair, intake.limit)
      }
    }
  }
}

// The scheme with one color moved to its nearest shade that passes in all of its pairs.
pub fn with_shade(scheme: Scheme, role: Role, pairs: [Pair], limit: Limit) -> Scheme? {
  claim if result is some(changed) {
    every pair in pairs {
      if pair.has(role) { changed.passes(pair, limit) }
    } and any shade in shades_of(scheme.color(role)) { changed == scheme.with_color(role, shade) }
  }

  claim if result is none {
    every shade in shades_of(scheme.color(role)) {
      any pair in pairs {
        pair.has(role) and not scheme.with_color(role, shade).passes(pair, limit)
      }
    }
  }

  own_pairs = pairs.filter(pair => pair.has(role))
  for shade in shades_of(scheme.color(role)) {
    changed = scheme.with_color(role, shade)
    if changed.passes_all(own_pairs, limit) { return changed }
  }

  none
}

// A client is known by a fill and not by the words on it. So the fill moves only as far as its
// surroundings need, and the words then go as far as they must.
pub fn with_fill_and_words(intake: Intake, pair: Pair) -> Scheme? {
  claim if result is some(changed) { is_recoloring(intake, pair, changed) }

  (scheme, pairs, limit) = (intake.scheme, used_pairs(intake), intake.limit)
  Pair { figure, ground } = scheme.named(pair)
  fill = if figure.words() is none { ground } else { figure }
  words = try fill.words()
  shaded = try with_shade(scheme, fill, pairs.filter(other => not other.has(words)), limit)
  with_shade(shaded, words, pairs, limit)
}
