// The drafts that another has replaced. Undo alone won't do for these, since it's forgotten when
// the page closes.
import json { Json }
import ./examples
import ./intake { Intake }

pub const max_kept = 10

// The newest comes first.
pub data EarlierDrafts is Json { drafts: List<Intake> = [] }

// A blank form or an untouched example is nobody's work, and can be had again anyway.
fn is_own_work(draft: Intake) -> Bool { draft != Intake.blank() and not examples.all.has(draft) }

// `opened` takes the place of `replaced` in the form. If it's one of these, it's being brought
// back.
pub fn EarlierDrafts.swap(edit self, replaced: Intake, opened: Intake) {
  require opened != replaced
  claim not @drafts.has(opened)
  claim if is_own_work(replaced) { @drafts.first() == replaced }

  // A draft is forgotten only to make room for one that's someone's work, and never when one is
  // brought back.
  claim if (old @drafts).has(opened) or (old @drafts).size < max_kept or not is_own_work(replaced) {
    every draft in old @drafts { draft == opened or @drafts.has(draft) }
  }

  is_brought_back = @drafts.has(opened)
  @drafts.retain(draft => draft != opened)
  if not is_own_work(replaced) { return }
  @drafts = [replaced] + @drafts.filter(draft => draft != replaced)
  prove every draft in old @drafts { draft == opened or @drafts.has(draft) }
  if not is_brought_back { @drafts.truncate(max_kept) }
}
