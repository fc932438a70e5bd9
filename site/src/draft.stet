// The intake that's being filled in, which is saved in the browser as it changes.
import storage
import extra/undo
import widgets/toasts
import ./rules/examples
import ./rules/intake { Intake }
import ./rules/places { Field }
import ./rules/problems { Problem, problems_in }

var history = undo.History<Intake>.new(max_steps: 200)

// Changes in a row to one field, such as the letters of a word, are undone together.
var field_being_changed: Field? = none

// After another tab's change, undoing would erase its work.
live saved = storage.slot("intake", examples.pierogi_shop(), on.outside_change: forget_history())

pub live intake = @saved.value
pub live problems = problems_in(@intake)
pub live can_undo = @history.can_undo()
pub live can_redo = @history.can_redo()

// Any change to the draft stops this, even one that can't be saved, and the toast goes with it.
task tell_of_unreadable_draft {
  run while @saved.is_unreadable and @saved.found is none

  notice = "Your saved draft couldn’t be read, so this is an example."
  _ = await toasts.show_with_button(notice, "OK", kind: :warning, duration: 0s)
}

pub fn number_of(problem: Problem) -> Int? { @problems.find(problem).map(index => index + 1) }

pub fn change(make_change: fn(edit Intake), field: Field? = none) {
  var changed = copy @intake
  make_change(edit changed)
  if changed == @intake { return }
  if field is none or field != @field_being_changed { @history.record(@intake) }
  @field_being_changed = field
  @saved.set(changed)
}

pub fn leave_field() { @field_being_changed = none }

pub fn undo_change() {
  var earlier = copy @intake
  if @history.undo(edit earlier) { @saved.set(earlier) }
  leave_field()
}

pub fn redo_change() {
  var later = copy @intake
  if @history.redo(edit later) { @saved.set(later) }
  leave_field()
}

fn forget_history() {
  @history.clear()
  leave_field()
}
