// Goes under a field that has a problem, with a link to the screen and the repairs.
import ../draft
import ../rules/explanations { headline }
import ../rules/places { Field, field_of }
import ../viewing
import ./repair_buttons { RepairButtons }

pub view ProblemNote(field: Field) {
  index = draft.problems.find_where(problem => field_of(problem) == field) else return
  problem = draft.problems[index]

  <div class="problem-note">
    <p>
      <span class="flag">"{index + 1}"</span>
      <b>{headline(problem)}</b>
      <button
        class="link"
        aria-label="Show problem {index + 1}"
        on.click={viewing.show_problem(problem)}
      >
        "Show"
      </button>
    </p>
    <RepairButtons problem={problem}/>
  </div>
}
