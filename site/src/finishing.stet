// Going from the form to the handoff, and back.
import widgets/toasts
import ./draft
import ./rules/handoff { Handoff, finish }
import ./viewing

var is_open = false

// This follows the draft, so what's on show is never out of date.
pub live finished: Handoff? = if @is_open { finish(draft.intake) } else { none }

// Undo, or another tab, may bring a problem back. The form then stays until Finish is pressed
// again.
task return_to_form {
  run while @is_open and @finished is none

  @is_open = false
}

pub fn try_to_finish() {
  if draft.problems.first() is some(problem) {
    toasts.show(
      "Fix {draft.problems.size.with_noun("problem", "problems")} to finish. Start with this one."
    )
    viewing.edit_problem(problem)
  } else {
    @is_open = true
    Window.focus("handoff-title")
  }
}

pub fn keep_editing() { @is_open = false }
