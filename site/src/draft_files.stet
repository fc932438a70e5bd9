// Replacing the whole draft, and passing it to someone else as a file.
import browser
import json
import widgets/toasts
import ./draft
import ./rules/intake { Intake }
import ./viewing

// A real draft has a few kilobytes.
const max_file_size = 1_000_000

pub fn start_from(start: Intake, notice: Str) {
  if start != draft.intake { toasts.show("{notice} Undo brings back what you had.") }
  draft.replace_with(start)
  viewing.open_step(:app)
}

pub fn start_blank() {
  start_from(Intake.blank(), "Here’s a blank form.")
  viewing.open_field(:name)
}

// Unlike the handoff, this keeps problems, and the wording of features that are switched off.
pub fn save() {
  Files.download(File([json.encode(draft.intake)], "branding-draft.json"))
}

pub action open(file: File) {
  queue if running

  text = if Files.size(file) <= max_file_size { await Files.read_text(file) } else { none }
  if json.try_decode<Intake>(text else "") is some(opened) and opened.could_be_entered() {
    start_from(opened, "Opened {Files.name(file)}.")
  } else {
    toasts.show("{Files.name(file)} isn’t a draft that was saved from this page.", kind: :error)
  }
}
