// The repair that keeps a fill, by making the words on it plain black or white.
import ../intake { Intake }
import ../problems { used_pairs }
import ../scheme { Pair, Scheme, Solid, contrast_between }
import ./shades { black, white }
import ./soundness { changes_only, is_recoloring }

// The pair is words on their fill, and black or white would pass wherever those words are used.
pub spec fn can_be_plain(intake: Intake, pair: Pair) -> Bool {
  (pair.figure, pair.ground) is (:on_brand, :brand) | (:on_accent, :accent) | (:stamp, :stamp_card)
    and every other in used_pairs(intake) {
      if other.has(pair.figure) {
        intake.scheme.with_color(pair.figure, plainest_on(intake.scheme.color(pair.ground)))
          .passes(other, intake.limit)
      }
    }
}

spec fn plainest_on(fill: Solid) -> Solid {
  if contrast_between(white, fill) > contrast_between(black, fill) { white } else { black }
}

// The words are black or white, and every other color, ink and outline is as it was.
pub spec fn makes_plain(intake: Intake, pair: Pair, suggested: Scheme) -> Bool {
  suggested.own_color(pair.figure) == plainest_on(intake.scheme.color(pair.ground))
    and changes_only(intake, pair.figure, suggested)
    and suggested.is_drawn_like(intake.scheme)
}

// The words on a fill in black or white, whichever stands out more. At the strict limit, a fill may
// be too dark for one and too light for the other.
pub fn with_plain_words(intake: Intake, pair: Pair) -> Scheme? {
  claim (result is not none) == can_be_plain(intake, pair)
  claim if result is some(plain) {
    is_recoloring(intake, pair, plain) and makes_plain(intake, pair, plain)
  }

  if pair.ground.words() != pair.figure { return none }
  fill = intake.scheme.color(pair.ground)
  color = if contrast_between(white, fill) > contrast_between(black, fill) { white } else { black }
  plain = intake.scheme.with_color(pair.figure, color)
  own_pairs = used_pairs(intake).filter(other => other.has(pair.figure))
  if plain.passes_all(own_pairs, intake.limit) { plain } else { none }
}
