// The intake that's being filled in, and the earlier drafts. Both are saved in the browser as they
// change.
import storage
import extra/undo
import widgets/toasts
import ./rules/earlier_drafts { EarlierDrafts }
import ./rules/examples
import ./rules/intake { Intake }
import ./rules/places { Field }
import ./rules/problems { Problem, problems_in }

// Replacing the draft changes the earlier ones too, so Undo has to put back both.
data Version { intake: Intake, earlier: EarlierDrafts }

var history = undo.History<Version>.new(max_steps: 200)

// Changes in a row to one field, such as the letters of a word, are undone together.
var field_being_changed: Field? = none

// After another tab's change, undoing would erase its work.
live saved = storage.slot("intake", examples.pierogi_shop(), on.outside_change: forget_history())
live kept = storage.slot("earlier_drafts", EarlierDrafts {}, on.outside_change: forget_history())
live version = Version { intake: @intake, earlier: @kept.value }

pub live intake = @saved.value
pub live problems = problems_in(@intake)
pub live can_undo = @history.can_undo()
pub live can_redo = @history.can_redo()

// One that's just like the open draft is only hidden, since the next key may set them apart.
pub live earlier = @kept.value.drafts.filter(other => other != @intake)
pub live is_earlier_unreadable = @kept.is_unreadable

// Any change to the draft stops this, even one that can't be saved, and the toast goes with it.
task tell_of_unreadable_draft {
  run while @saved.is_unreadable and @saved.found is none

  notice = "Your saved draft couldn’t be read, so this is an example."
  _ = await toasts.show_with_button(notice, "OK", kind: :warning, duration: 0s)
}

pub fn number_of(problem: Problem) -> Int? { @problems.find(problem).map(index => index + 1) }

pub fn change(make_change: fn(edit Intake), field: Field? = none) {
  var changed = copy @intake
  make_change(edit changed)
  if changed == @intake { return }
  if field is none or field != @field_being_changed { @history.record(@version) }
  @field_being_changed = field
  save(changed)
}

pub fn replace_with(start: Intake) {
  replaced = copy @intake
  if start == replaced { return }
  @history.record(@version)
  @kept.change(it => it.swap(replaced, start))
  save(start)
  leave_field()
}

pub fn leave_field() { @field_being_changed = none }

pub fn undo_change() {
  var before = copy @version
  if @history.undo(edit before) { restore(before) }
  leave_field()
}

pub fn redo_change() {
  var after = copy @version
  if @history.redo(edit after) { restore(after) }
  leave_field()
}

fn restore(wanted: Version) {
  if wanted.earlier != @kept.value { @kept.set(wanted.earlier) }
  save(wanted.intake)
}

fn save(changed: Intake) {
  @saved.set(changed)

  // This may have overwritten a draft that a full storage kept out of the earlier ones.
  if @kept.has_failed {
    @kept.change(_ => {})
  }
}

fn forget_history() {
  @history.clear()
  leave_field()
}
