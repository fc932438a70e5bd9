// Putting another draft in place of the open one.
import ./draft
import ./rules/intake { Intake }
import ./viewing

pub fn start_from(start: Intake, notice: Str) {
  draft.replace_with(start, notice)
  viewing.open_step(:app)
}

pub fn start_blank() {
  start_from(Intake.blank(), "Here’s a blank form.")
  viewing.open_field(:name)
}
