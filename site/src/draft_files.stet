// Passing the draft to someone else as a file.
import browser
import json
import widgets/toasts
import ./draft
import ./replacing
import ./rules/intake { Intake }

// A real draft has a few kilobytes.
const max_file_size = 1_000_000

// Unlike the handoff, this keeps problems, and the wording of features that are switched off.
pub fn save() {
  Files.download(File([json.encode(draft.intake)], "branding-draft.json"))
}

pub action open(file: File) {
  queue if running

  text = if Files.size(file) <= max_file_size { await Files.read_text(file) } else { none }
  if json.try_decode<Intake>(text else "") is some(opened) and opened.could_be_entered() {
    replacing.start_from(opened, "Opened {Files.name(file)}.")
  } else {
    toasts.show("{Files.name(file)} isn’t a draft that was saved from this page.", kind: :error)
  }
}
