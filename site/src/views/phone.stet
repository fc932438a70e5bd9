// One sample screen, with a numbered pin on each problem that it shows.
import ../draft
import ../rules/explanations { headline }
import ../rules/layout { screen_height, screen_width }
import ../rules/pins { pins_on }
import ../rules/places { field_behind, spoiled_spots }
import ../rules/screens { Screen }
import ../viewing
import ./drawing { Drawing, Ring, whole_screen }

pub view Phone(screen: Screen) {
  // This includes those in other languages and forms, which have no pin just now.
  live spoilers = draft.problems.count(
    problem => spoiled_spots(draft.intake, problem).any(spot => spot.screen == screen)
  )

  <figure id="screen-{screen.name}">
    <div class="phone">
      <Drawing
        screen={screen}
        intake={draft.intake}
        preview={viewing.preview}
        window={whole_screen}
        role="group"
        aria-label="{screen.title} screen"
        on.point={
          if field_behind(value, draft.intake.scheme, viewing.preview) is some(field) {
            viewing.open_field(field)
          }
        }
      >
        for spot in viewing.ringed.filter(spot => spot.screen == screen) key spot.index {
          <Ring area={spot.piece().area} is_problem={viewing.current_problem is not none}/>
        }
      </Drawing>
      for pin in pins_on(screen, draft.intake, draft.problems, viewing.preview) {
        <button
          class="flag pin"
          aria-label="Problem {pin.number} on {screen.title}"
          data-tip={headline(pin.problem)}
          style.left="{F64(pin.x) * 100.0 / F64(screen_width)}%"
          style.top="{F64(pin.y) * 100.0 / F64(screen_height)}%"
          on.click={viewing.edit_problem(pin.problem, screen: screen)}
        >
          "{pin.number}"
        </button>
      }
    </div>
    <figcaption>
      <b>{screen.title}</b>
      if @spoilers > 0 {
        <small>{@spoilers.with_noun("problem", "problems")}</small>
      }
    </figcaption>
  </figure>
}
