// The intake that's being filled in, and the earlier drafts. Both are saved in the browser as they
// change.
import storage
import extra/undo
import widgets/toasts
import ./rules/earlier_drafts { EarlierDrafts }
import ./rules/examples
import ./rules/intake { Intake }
import ./rules/places { Field }
import ./rules/problems { Problem, problems_in }

// Replacing the draft changes the earlier ones too, so Undo has to put back both.
data Version { intake: Intake, earlier_drafts: EarlierDrafts }

var history = undo.History<Version>.new(max_steps: 200)

// Changes in a row to one field, such as the letters of a word, are undone together.
var field_being_changed: Field? = none

// After another tab's change, undoing would erase its work.
live stored_intake =
  storage.slot("intake", examples.pierogi_shop(), on.outside_change: forget_history())

live stored_earlier_drafts =
  storage.slot("earlier_drafts", EarlierDrafts {}, on.outside_change: forget_history())

live version = Version { intake: @intake, earlier_drafts: @stored_earlier_drafts.value }

pub live intake = @stored_intake.value
pub live problems = problems_in(@intake)
pub live can_undo = @history.can_undo()
pub live can_redo = @history.can_redo()

// The earlier drafts that can be brought back. One that's just like the open draft is only hidden,
// since the next key may set them apart.
pub live drafts_on_offer = @stored_earlier_drafts.value.drafts.filter(other => other != @intake)
pub live are_earlier_drafts_unreadable = @stored_earlier_drafts.is_unreadable

// Any change to the draft stops this, even one that can't be saved, and the toast goes with it.
task tell_of_unreadable_draft {
  run while @stored_intake.is_unreadable and @stored_intake.found is none

  notice = "Your saved draft couldn’t be read, so this is an example."
  _ = await toasts.show_with_button(notice, "OK", kind: :warning, duration: 0s)
}

pub fn number_of(problem: Problem) -> Int? { @problems.find(problem).map(index => index + 1) }

pub fn change(make_change: fn(edit Intake), field: Field? = none) {
  var changed = copy @intake
  make_change(edit changed)
  if changed == @intake { return }
  if field is none or field != @field_being_changed { @history.record(@version) }
  @field_being_changed = field
  save(changed)
}

// Opening the draft that's already open does nothing, and has no notice.
pub fn replace_with(start: Intake, notice: Str) {
  replaced = copy @intake
  if start == replaced { return }
  toasts.show("{notice} Undo brings back what you had.")
  @history.record(@version)
  @stored_earlier_drafts.change(it => it.swap(replaced, start))
  save(start)
  leave_field()
}

pub fn leave_field() { @field_being_changed = none }

pub fn undo_change() {
  var before = copy @version
  if @history.undo(edit before) { restore(before) }
  leave_field()
}

pub fn redo_change() {
  var after = copy @version
  if @history.redo(edit after) { restore(after) }
  leave_field()
}

fn restore(wanted: Version) {
  if wanted.earlier_drafts != @stored_earlier_drafts.value {
    @stored_earlier_drafts.set(wanted.earlier_drafts)
  }

  save(wanted.intake)
}

fn save(changed: Intake) {
  @stored_intake.set(changed)

  // A full storage may have refused the earlier drafts, and then the one that was replaced is
  // stored nowhere. A change that changes nothing tries that save again.
  if @stored_earlier_drafts.has_failed {
    @stored_earlier_drafts.change(_ => {})
  }
}

fn forget_history() {
  @history.clear()
  leave_field()
}
