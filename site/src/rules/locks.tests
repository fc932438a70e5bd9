import random
import ./clients { palette_of }
import ./problems { problems_in, used_pairs }
import ./scheme { rgb }

fn with_some_locks(seed: u64) -> Intake {
  var intake = palette_of(seed), rng = random.new(~seed)
  odds = 1 + rng.below(3)
  for role in Role.all { intake.set_locked(role, rng.below(4) < odds) }
  intake
}

test "with any locks, a problem has repairs that keep them, or else names those to unlock" (
  seed: u64,
) {
  set_time_limit(120s)
  intake = with_some_locks(seed)
  before = problems_in(intake)
  for problem in before {
    :low_contrast(pair) = problem else panic("only colors were changed")
    allowed = allowed_suggestions(intake, pair)
    for scheme in allowed {
      expect intake.locked.all(role => scheme.color(role) == intake.scheme.color(role))
      after = Intake { ..intake, scheme }
      expect problems_in(after).all(left => left != problem and before.has(left))
      for role in changed_roles(intake.scheme, scheme) {
        expect used_pairs(after).all(used => not used.has(role) or after.passes(used))
      }
    }

    if not allowed.is_empty() { continue }
    var unlocked = copy intake
    for role in locks_in_the_way(intake, pair) { unlocked.set_locked(role, false) }
    expect not allowed_suggestions(unlocked, pair).is_empty()
  }
}

// No one color mends the text, since it lies on a black background and on white cards.
fn split_theme() -> Intake {
  var intake = Intake { ..Intake.blank(), extras: [:loyalty], limit: :strict }
  (intake.scheme.background, intake.scheme.muted) = (rgb(0x000000), rgb(0x777777))
  (intake.scheme.stamp_card, intake.scheme.stamp) = (rgb(0x000000), rgb(0x111111))
  intake
}

const heading = Pair { figure: :text, ground: :background }

test "locked colors that fail elsewhere don't stand in a repair's way" {
  intake = Intake { ..split_theme(), locked: [:stamp_card, :stamp] }
  expect suggest(intake, heading).all(it => not broken_locks(intake, it).is_empty())
  [allowed] = allowed_suggestions(intake, heading) else panic("there should be one")

  // The background turns a light gray, and what lies on it darkens to suit.
  expect changed_roles(intake.scheme, allowed) == [:brand, :accent, :background, :muted]
}

test "only the locks that matter are named" {
  intake = Intake { ..split_theme(), locked: [:text, :background, :stamp_card, :stamp] }
  expect allowed_suggestions(intake, heading) == []
  expect locks_in_the_way(intake, heading) == [:background, :text]
}
