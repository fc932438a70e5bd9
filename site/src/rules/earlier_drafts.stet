// The drafts that a blank form, an example or a file has replaced. Undo alone won't do for these,
// since it's forgotten when the page closes.
import json { Json }
import ./examples
import ./intake { Intake }

pub const max_kept = 10

// The newest comes first.
pub data EarlierDrafts is Json { drafts: List<Intake> = [] }

// A blank form or an untouched example is nobody's work, and can be had again anyway.
fn is_own_work(draft: Intake) -> Bool {
  draft != Intake.blank() and draft != examples.pierogi_shop() and draft != examples.ramen_bar()
}

pub fn EarlierDrafts.keep(edit self, replaced: Intake) {
  claim if is_own_work(replaced) { @drafts.first() == replaced }

  // A draft is forgotten only to make room for one that's someone's work.
  claim if (old @drafts).size < max_kept or not is_own_work(replaced) {
    every draft in old @drafts { @drafts.has(draft) }
  }

  if not is_own_work(replaced) { return }
  @drafts = [replaced] + @drafts.filter(draft => draft != replaced)
  @drafts.truncate(max_kept)
}
