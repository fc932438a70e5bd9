import icons { Icon }
import widgets/tabs
import ../draft
import ../viewing { Step }

pub view TopBar() {
  <header>
    <h1><Icon name={icons.swatch_book}/><span>"App Branding Intake"</span></h1>
    <tabs.Tabs
      id="steps"
      class="steps"
      aria-label="Steps"
      items={Step.all}
      selected={viewing.step}
      on.select={viewing.open_step(value)}
    >
      view label(step) { {step.title} }
    </tabs.Tabs>
    <div class="tools">
      <button
        class="ghost icon"
        aria-label="Undo"
        data-tip="Undo"
        disabled={not draft.can_undo}
        on.click={draft.undo_change()}
      >
        <Icon name={icons.undo_2}/>
      </button>
      <button
        class="ghost icon"
        aria-label="Redo"
        data-tip="Redo"
        disabled={not draft.can_redo}
        on.click={draft.redo_change()}
      >
        <Icon name={icons.redo_2}/>
      </button>
    </div>
  </header>
}
