// Every problem, with a close-up of what it spoils and the repairs for it.
import icons { Icon }
import ../draft
import ../finishing
import ../rules/explanations { detail, headline }
import ../rules/layout { at, screen_height, screen_width }
import ../rules/places { clearest, field_of, revealing, spoiled_spots }
import ../rules/problems { Problem }
import ../rules/screens { Spot }
import ../viewing
import ./drawing { Drawing, Ring }
import ./repair_buttons { RepairButtons }

const close_up_height = 46

pub view ProblemList() {
  <aside class="problems" aria-label="Problems" tabindex="-1">
    <h2 role="status">
      if draft.problems.is_empty() {
        "No problems"
      } else {
        "{draft.problems.size.with_noun("problem", "problems")} to fix"
      }
    </h2>
    if draft.problems.is_empty() {
      <div class="all-clear">
        <Icon name={icons.circle_check}/>
        <p>
          "Every label fits, every message is complete, and your colors pass {draft.intake.limit.title}."
        </p>
        <button on.click={finishing.try_to_finish()}>"See the handoff"</button>
      </div>
    }
    <ol>
      for index, problem in draft.problems key "{problem}" {
        <ProblemCard problem={problem} number={index + 1}/>
      }
    </ol>
  </aside>
}

view ProblemCard(problem: Problem, number: Int) {
  <li id="problem-{number}" class="problem" class.current={problem == viewing.current_problem}>
    <h3><span class="flag">"{number}"</span><span>{headline(problem)}</span></h3>
    if clearest(spoiled_spots(draft.intake, problem)) is some(spot) {
      <CloseUp problem={problem} spot={spot}/>
    }
    <p>{detail(draft.intake, problem)}</p>
    <button
      class="link field"
      aria-label="Edit problem {number}"
      on.click={viewing.edit_problem(problem)}
    >
      <Icon name={icons.pencil}/>{field_of(problem).title()}
    </button>
    <RepairButtons problem={problem}/>
  </li>
}

view CloseUp(problem: Problem, spot: Spot) {
  area = spot.piece().area
  top = (area.y + (area.height - close_up_height) / 2).clamp(0, screen_height - close_up_height)

  <button
    class="plain close-up"
    aria-label="Show it on the {spot.screen.title} screen"
    data-tip="Show it on the {spot.screen.title} screen"
    on.click={viewing.show_problem(problem)}
  >
    <Drawing
      screen={spot.screen}
      intake={draft.intake}
      preview={revealing(problem, viewing.preview)}
      window={at(0, top, screen_width, close_up_height)}
      aria-hidden="true"
    >
      <Ring area={area} is_problem={true}/>
    </Drawing>
  </button>
}
