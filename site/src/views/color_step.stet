// The second step: the contrast limit, and each color beside those that it meets.
import browser
import icons { Icon }
import unicode
import widgets/toasts
import ../draft
import ../rules/places { Field }
import ../rules/problems { used_pairs }
import ../rules/scheme { Fill, Limit, Pair, Role, Solid, hex, read_color, write_ratio }
import ../viewing

pub view ColorStep() {
  live pairs = used_pairs(draft.intake)

  <hgroup>
    <h2>"Colors"</h2>
    <p>
      "Each color is checked against just those that it meets on your screens. Lock any that can’t change."
    </p>
  </hgroup>
  <div class="limits segmented" role="group" aria-label="Least contrast">
    for limit in Limit.all {
      <button
        aria-pressed={limit == draft.intake.limit}
        on.click={draft.change(intake => intake.limit = limit)}
      >
        <b>{limit.title}</b>
        <small>{limit.summary}</small>
      </button>
    }
  </div>
  <div>
    for role in Role.all {
      <ColorField role={role} pairs={@pairs.filter(pair => pair.has(role))}/>
    }
  </div>
}

fn set_color(role: Role, color: Solid) {
  draft.change(intake => intake.scheme.set_color(role, color), field: :color(role))
}

// A field keeps the cursor while the client is in another tab or window.
fn has_cursor(role: Role) -> Bool {
  Window.find("#{Field.color(role).id()}", "id").any(((_, is_focused)) => is_focused)
}

fn is_browser_undo(handle: EventHandle) -> Bool {
  browser.event_of(handle)?.as<InputEvent>()?.input_type is some("historyUndo" | "historyRedo")
}

// A short code waits until the field is left, since "#EE6" is also the start of "#EE6C4D".
fn read_full_code(text: Str) -> Solid? {
  if unicode.trim(text).replace("#", "").size == 6 { read_color(text) } else { none }
}

view ColorField(role: Role, pairs: List<Pair>) {
  // This is none for an ink that follows.
  live own_color = draft.intake.scheme.own_color(role)

  // What's in the field while it's being typed in.
  var typed: Text? = none

  // The color from before the typing began, which comes back if the text is refused, and the color
  // as the last key left it.
  var color_before: Solid? = none
  var color_after: Solid? = none

  live shown = @typed else hex(draft.intake.scheme.color(role))

  // Another tab may change the color while the typing waits. That change stands, and replaces a
  // code that had already been taken.
  task give_way {
    run while @typed is not none and @own_color != @color_after

    if @typed is some(text) and read_full_code(text) is not none { @typed = none }
    (@color_before, @color_after) = (@own_color, @own_color)
  }

  fn keep_typing(text: Str) {
    if @typed is none { @color_before = @own_color }
    @typed = text
    if read_full_code(text) is some(found) { set_color(role, found) }
    @color_after = @own_color
  }

  fn finish_typing() {
    text = @typed.take() else return
    if read_color(text) is some(found) { return set_color(role, found) }
    if @color_before is some(color) {
      set_color(role, color)
    } else if role.inked_fill() is some(fill) {
      draft.change(intake => intake.set_following(fill), field: :color(role))
    }

    toasts.show(
      "“{text}” isn’t a solid color, so {role.title} is still {hex(draft.intake.scheme.color(role))}.",
      kind: :warning,
    )
  }

  <div class="color" id="role-{role.name}">
    <input
      type="color"
      aria-label="Pick {role.title}"
      value={hex(draft.intake.scheme.color(role)).lower_ascii()}
      on.input={if read_color(value) is some(picked) { set_color(role, picked) }}
    />
    <label for={Field.color(role).id()}>
      <b>{role.title}</b>
      <small>
        if pairs.is_empty() and not draft.intake.scheme.follows(role) {
          "Not used by your features"
        } else {
          {draft.intake.scheme.usage(role)}
        }
      </small>
    </label>
    <input
      class="code"
      id={Field.color(role).id()}
      aria-label="{role.title} color"
      autocomplete="off"
      spellcheck="false"
      value={@shown}
      aria-invalid={pairs.any(pair => not draft.intake.passes(pair))}
      on.input={
        // The browser's undo reports to the field that was last typed in, even if nothing in it
        // changes, or it has been left and so will get no blur.
        if value == @shown and is_browser_undo(event.handle) { return }
        keep_typing(value)
        if not has_cursor(role) { finish_typing() }
      }
      on.focus={viewing.enter_field(:color(role))}
      on.blur={if not has_cursor(role) { finish_typing() }}
      on.keydown.enter={finish_typing()}
    />
    <LockButton role={role}/>
    <div class="options">
      if role.as_fill() is some(fill) { <OutlineSwitch fill={fill}/> }
      if role.inked_fill() is some(fill) { <FollowSwitch fill={fill}/> }
    </div>
    <ul>
      for pair in pairs key (pair.figure.name, pair.ground.name) {
        <Ratio pair={pair} role={role}/>
      }
    </ul>
  </div>
}

view LockButton(role: Role) {
  is_locked = draft.intake.is_locked(role)

  <button
    class="ghost icon lock"
    aria-label="Lock {role.title}"
    aria-pressed={is_locked}
    data-tip={
      if is_locked {
        "Locked, so no repair changes it"
      } else {
        "Lock it, so that no repair changes it"
      }
    }
    disabled={draft.intake.scheme.follows(role)}
    on.click={draft.change(intake => intake.set_locked(role, not is_locked))}
  >
    <Icon name={if is_locked { icons.lock } else { icons.lock_open }}/>
  </button>
}

view OutlineSwitch(fill: Fill) {
  <label>
    <input
      type="checkbox"
      role="switch"
      aria-label="Outline {fill.role.title}"
      checked={draft.intake.scheme.is_outlined(fill.role)}
      on.change={draft.change(intake => intake.scheme.set_outlined(fill, checked))}
    />
    "Outline"
  </label>
}

// An ink that stops following starts from its fill's color.
view FollowSwitch(fill: Fill) {
  fn set_following(follows: Bool) {
    draft.change(intake => if follows {
      intake.set_following(fill)
    } else {
      intake.scheme.set_color(fill.ink, intake.scheme.color(fill.role))
    })
  }

  <label>
    <input
      type="checkbox"
      role="switch"
      checked={draft.intake.scheme.follows(fill.ink)}
      on.change={set_following(checked)}
    />
    "Follow {fill.role.title}"
  </label>
}

view Ratio(pair: Pair, role: Role) {
  scheme = draft.intake.scheme
  passes = draft.intake.passes(pair)

  <li class.failing={not passes}>
    <span
      class="sample"
      aria-hidden="true"
      style.color={scheme.color(pair.figure)}
      style.background-color={scheme.color(pair.ground)}
    >
      "Aa"
    </span>
    <span class="ratio">
      "{if pair.figure == role { pair.ground.title } else { pair.figure.title }} {write_ratio(scheme.contrast(pair))}"
    </span>
    if draft.number_of(:low_contrast(pair)) is some(number) {
      <button
        class="flag"
        aria-label="Too low. Show problem {number}"
        on.click={viewing.show_problem(:low_contrast(pair))}
      >
        "{number}"
      </button>
    }
  </li>
}
