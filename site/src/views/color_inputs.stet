// The two ways to enter a color. rules/color_typing.stet says what becomes of a code that's typed.
import browser
import widgets/toasts
import ../draft
import ../rules/color_typing { CodeField, Input, read_color }
import ../rules/places { Field }
import ../rules/scheme { Role, Solid, hex }
import ../viewing

pub view ColorPicker(role: Role) {
  <input
    type="color"
    aria-label="Pick {role.title}"
    value={hex(draft.intake.scheme.color(role)).lower_ascii()}
    on.input={if read_color(value) is some(picked) { set_color(role, picked) }}
  />
}

pub view ColorCode(role: Role, is_too_faint: Bool) {
  var field = CodeField(role)

  task notice_outside_change {
    run while @field.is_overtaken(draft.intake.scheme)

    report(:outside_change)
  }

  fn report(happened: color_typing.Event) {
    match @field.respond(happened, draft.intake.scheme) {
      :unchanged => {}
      :taken(color) => set_color(role, color)
      :refused(text, fallback) => refuse(role, text, fallback)
    }
  }

  <input
    class="code"
    id={Field.color(role).id()}
    aria-label="{role.title} color"
    autocomplete="off"
    spellcheck="false"
    value={@field.shown(draft.intake.scheme)}
    aria-invalid={is_too_faint}
    on.input={report(:input(Input {
      text: value,
      has_cursor: has_cursor(role),
      is_browser_undo: is_browser_undo(event.handle),
    }))}
    on.focus={viewing.enter_field(:color(role))}
    on.blur={report(:blur(has_cursor(role)))}
    on.keydown.enter={report(:enter)}
  />
}

fn refuse(role: Role, text: Str, fallback: Solid?) {
  if fallback is some(color) {
    set_color(role, color)
  } else if role.inked_fill() is some(fill) {
    draft.change(intake => intake.set_following(fill), field: :color(role))
  }

  toasts.show(
    "“{text}” isn’t a solid color, so {role.title} is still {hex(draft.intake.scheme.color(role))}.",
    kind: :warning,
  )
}

fn set_color(role: Role, color: Solid) {
  draft.change(intake => intake.scheme.set_color(role, color), field: :color(role))
}

fn has_cursor(role: Role) -> Bool {
  Window.find("#{Field.color(role).id()}", "id").any(((_, is_focused)) => is_focused)
}

fn is_browser_undo(handle: EventHandle) -> Bool {
  browser.event_of(handle)?.as<InputEvent>()?.input_type is some("historyUndo" | "historyRedo")
}
