import icons { Icon }
import ../draft
import ../finishing
import ./draft_menu { DraftMenu }

pub view TopBar() {
  <header>
    <h1><Icon name={icons.swatch_book}/><span>"App Branding Intake"</span></h1>
    <div class="tools">
      <button
        class="ghost icon"
        aria-label="Undo"
        data-tip="Undo"
        disabled={not draft.can_undo}
        on.click={draft.undo_change()}
      >
        <Icon name={icons.undo_2}/>
      </button>
      <button
        class="ghost icon"
        aria-label="Redo"
        data-tip="Redo"
        disabled={not draft.can_redo}
        on.click={draft.redo_change()}
      >
        <Icon name={icons.redo_2}/>
      </button>
      <DraftMenu/>
      <button
        class.primary={finishing.finished is none}
        on.click={
          if finishing.finished is none {
            finishing.try_to_finish()
          } else {
            finishing.keep_editing()
          }
        }
      >
        if finishing.finished is none { "Finish" } else { "Keep editing" }
      </button>
    </div>
  </header>
}
