// Holds color repairs to the client's locks. The search knows nothing of them, and they only rule
// out some of what it finds. So unlocking a color can never take a repair away.
import ./color_repair { alternatives, changed_roles, changes_pass, mends_pair, suggest }
import ./intake { Intake }
import ./scheme { Pair, Role, Scheme }

pub spec fn keeps_locked_colors(intake: Intake, suggested: Scheme) -> Bool {
  every role in intake.locked { suggested.own_color(role) == intake.scheme.own_color(role) }
}

fn broken_locks(intake: Intake, suggested: Scheme) -> List<Role> {
  claim result.is_empty() == keeps_locked_colors(intake, suggested)

  changed_roles(intake.scheme, suggested).filter(role => intake.is_locked(role))
}

pub fn allowed_suggestions(intake: Intake, pair: Pair) -> List<Scheme> {
  claim if intake.locked.is_empty() { not result.is_empty() }
  claim every suggested in result {
    keeps_locked_colors(intake, suggested)
      and changes_pass(intake, suggested)
      and mends_pair(intake, pair, suggested)
  }

  usual = suggest(intake, pair).filter(suggested => broken_locks(intake, suggested).is_empty())
  if not usual.is_empty() { return usual }
  other = alternatives(intake, pair).first_where(it => broken_locks(intake, it).is_empty())
  [other else return []]
}

// The locks that rule out the repairs which come closest to being allowed.
pub fn locks_in_the_way(intake: Intake, pair: Pair) -> List<Role> {
  claim every role in result { intake.is_locked(role) }

  found = suggest(intake, pair) + alternatives(intake, pair)
  broken = found.map(suggested => broken_locks(intake, suggested))
  fewest = broken.map(locks => locks.size).min() else panic("there's always a suggestion")
  Role.all.filter(role => broken.any(locks => locks.size == fewest and locks.has(role)))
}
