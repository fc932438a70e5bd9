// Holds color repairs to the client's locks. The search knows nothing of them, and they only rule
// out some of what it finds. So it can be said which locks are in the way.
import ./color_repair { suggest }
import ./color_repair/alternatives { alternatives }
import ./color_repair/nearest_shade { has_passing_shade }
import ./color_repair/outline { faint_fill, has_passing_ink, has_shade_for_ink, keeps_fill }
import ./color_repair/plain_words { can_be_plain, makes_plain }
import ./color_repair/soundness { is_repair }
import ./intake { Intake }
import ./scheme { Fill, Pair, Role, Scheme, changed_roles }

pub spec fn keeps_locked_colors(intake: Intake, suggested: Scheme) -> Bool {
  every role in intake.locked { suggested.own_color(role) == intake.scheme.own_color(role) }
}

fn all_found(intake: Intake, pair: Pair) -> List<Scheme> {
  suggest(intake, pair) + alternatives(intake, pair)
}

fn broken_locks(intake: Intake, suggested: Scheme) -> List<Role> {
  claim result.is_empty() == keeps_locked_colors(intake, suggested)
  claim every role: Role {
    result.has(role)
      == (intake.is_locked(role) and suggested.own_color(role) != intake.scheme.own_color(role))
  }

  changed_roles(intake.scheme, suggested).filter(role => intake.is_locked(role))
}

// An outline would mend this fill, without changing a locked ink.
spec fn can_be_kept(intake: Intake, fill: Fill) -> Bool {
  has_passing_ink(intake, fill)
    or (has_shade_for_ink(intake, fill) and not intake.is_locked(fill.ink))
}

pub spec fn must_have_repair(intake: Intake, pair: Pair) -> Bool {
  opaque
  intake.locked.is_empty()
    or (faint_fill(pair) is some(fill) and can_be_kept(intake, fill))
    or any role: Role {
      intake.scheme.named(pair).has(role)
        and not intake.is_locked(role)
        and has_passing_shade(intake, role)
    }
}

pub fn allowed_suggestions(intake: Intake, pair: Pair) -> List<Scheme> {
  claim if must_have_repair(intake, pair) { not result.is_empty() }
  claim if faint_fill(pair) is some(fill) and can_be_kept(intake, fill) {
    result.first() is some(first) and keeps_fill(intake, fill, first)
  }

  claim if can_be_plain(intake, pair) and not intake.is_locked(pair.figure) {
    result.first() is some(first) and makes_plain(intake, pair, first)
  }

  claim result.is_empty()
    == not any found in all_found(intake, pair) { keeps_locked_colors(intake, found) }
  claim every suggested in result {
    keeps_locked_colors(intake, suggested) and is_repair(intake, pair, suggested)
  }

  usual = suggest(intake, pair).filter(suggested => broken_locks(intake, suggested).is_empty())
  if not usual.is_empty() { return usual }
  other = alternatives(intake, pair).first_where(it => broken_locks(intake, it).is_empty())
  [other else return []]
}

// The locks that rule out the repairs which come closest to being allowed.
pub fn locks_in_the_way(intake: Intake, pair: Pair) -> List<Role> {
  claim every role in result { intake.is_locked(role) }
  claim any found in all_found(intake, pair) {
    every role in broken_locks(intake, found) { result.has(role) }
  }

  broken = all_found(intake, pair).map(suggested => broken_locks(intake, suggested))
  fewest = broken.map(locks => locks.size).min() else panic("there's always a suggestion")
  Role.all.filter(role => broken.any(locks => locks.size == fewest and locks.has(role)))
}

pub proof fn unlocking_brings_a_repair(intake: Intake, pair: Pair, locked: List<Role>) {
  require every role in locked {
    intake.is_locked(role) and not locks_in_the_way(intake, pair).has(role)
  }

  spec unlocked = Intake { ..intake, locked }
  claim not allowed_suggestions(unlocked, pair).is_empty()

  // The search finds the same repairs as before, and one of them now keeps every lock.
  prove all_found(unlocked, pair) == all_found(intake, pair)
  prove any found in all_found(intake, pair) { keeps_locked_colors(unlocked, found) }
}
