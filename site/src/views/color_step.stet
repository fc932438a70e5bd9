// The second step: the contrast limit, and each color beside those that it meets.
import icons { Icon }
import ../draft
import ../rules/places { Field }
import ../rules/problems { used_pairs }
import ../rules/scheme { Fill, Limit, Pair, Role, write_ratio }
import ../viewing
import ./color_inputs { ColorCode, ColorPicker }

pub view ColorStep() {
  live pairs = used_pairs(draft.intake)

  <hgroup>
    <h2>"Colors"</h2>
    <p>
      "Each color is checked against just those that it meets on your screens. Lock any that can’t change."
    </p>
  </hgroup>
  <div class="limits segmented" role="group" aria-label="Least contrast">
    for limit in Limit.all {
      <button
        aria-pressed={limit == draft.intake.limit}
        on.click={draft.change(intake => intake.limit = limit)}
      >
        <b>{limit.title}</b>
        <small>{limit.summary}</small>
      </button>
    }
  </div>
  <div>
    for role in Role.all {
      <ColorRow role={role} pairs={@pairs.filter(pair => pair.has(role))}/>
    }
  </div>
}

view ColorRow(role: Role, pairs: List<Pair>) {
  <div class="color" id="role-{role.name}">
    <ColorPicker role={role}/>
    <label for={Field.color(role).id()}>
      <b>{role.title}</b>
      <small>
        if pairs.is_empty() and not draft.intake.scheme.follows(role) {
          "Not used by your features"
        } else {
          {draft.intake.scheme.usage(role)}
        }
      </small>
    </label>
    <ColorCode
      role={role}
      is_too_faint={not draft.intake.scheme.passes_all(pairs, draft.intake.limit)}
    />
    <LockButton role={role}/>
    <div class="options">
      if role.as_fill() is some(fill) { <OutlineSwitch fill={fill}/> }
      if role.inked_fill() is some(fill) { <FollowSwitch fill={fill}/> }
    </div>
    <ul>
      for pair in pairs key (pair.figure.name, pair.ground.name) {
        <Ratio pair={pair} role={role}/>
      }
    </ul>
  </div>
}

view LockButton(role: Role) {
  is_locked = draft.intake.is_locked(role)

  <button
    class="ghost icon lock"
    aria-label="Lock {role.title}"
    aria-pressed={is_locked}
    data-tip={
      if is_locked {
        "Locked, so no repair changes it"
      } else {
        "Lock it, so that no repair changes it"
      }
    }
    disabled={draft.intake.scheme.follows(role)}
    on.click={draft.change(intake => intake.set_locked(role, not is_locked))}
  >
    <Icon name={if is_locked { icons.lock } else { icons.lock_open }}/>
  </button>
}

view OutlineSwitch(fill: Fill) {
  <label>
    <input
      type="checkbox"
      role="switch"
      aria-label="Outline {fill.role.title}"
      checked={draft.intake.scheme.is_outlined(fill.role)}
      on.change={draft.change(intake => intake.scheme.set_outlined(fill, checked))}
    />
    "Outline"
  </label>
}

// An ink that stops following starts from its fill's color.
view FollowSwitch(fill: Fill) {
  fn set_following(follows: Bool) {
    draft.change(intake => if follows {
      intake.set_following(fill)
    } else {
      intake.scheme.set_color(fill.ink, intake.scheme.color(fill.role))
    })
  }

  <label>
    <input
      type="checkbox"
      role="switch"
      checked={draft.intake.scheme.follows(fill.ink)}
      on.change={set_following(checked)}
    />
    "Follow {fill.role.title}"
  </label>
}

view Ratio(pair: Pair, role: Role) {
  scheme = draft.intake.scheme
  passes = draft.intake.passes(pair)

  <li class.failing={not passes}>
    <span
      class="sample"
      aria-hidden="true"
      style.color={scheme.color(pair.figure)}
      style.background-color={scheme.color(pair.ground)}
    >
      "Aa"
    </span>
    <span class="ratio">
      "{if pair.figure == role { pair.ground.title } else { pair.figure.title }} {write_ratio(scheme.contrast(pair))}"
    </span>
    if draft.number_of(:low_contrast(pair)) is some(number) {
      <button
        class="flag"
        aria-label="Too low. Show problem {number}"
        on.click={viewing.show_problem(:low_contrast(pair))}
      >
        "{number}"
      </button>
    }
  </li>
}
