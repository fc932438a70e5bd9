// Chooses what shows, on a window that's too narrow for the form, the screens and the problems.
import icons { Icon }
import ../draft
import ../viewing { Pane }

table icon_of(pane: Pane) -> icons.Drawing {
  :form     => icons.pencil
  :screens  => icons.smartphone
  :problems => icons.list_checks
}

pub view PaneSwitch() {
  <nav aria-label="Panes">
    for pane in Pane.all {
      <button
        class="ghost to-{pane.name}"
        class.beside={pane == viewing.side_pane}
        aria-label="Go to {pane.title}"
        aria-pressed={pane == viewing.pane}
        on.click={viewing.open_pane(pane)}
      >
        <Icon name={icon_of(pane)}/>
        {pane.title}
        if pane == :problems and not draft.problems.is_empty() {
          <span class="flag">"{draft.problems.size}"</span>
        }
      </button>
    }
  </nav>
}
