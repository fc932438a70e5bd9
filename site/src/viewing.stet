// What the client is looking at. None of it is saved.
import ./draft
import ./rules/language { Count, Language }
import ./rules/places { Field, clearest, field_of, revealing, spoiled_spots, spots_filled_by }
import ./rules/preview { Preview }
import ./rules/problems { Problem }
import ./rules/screens { Screen, Spot }

pub table Step | title: Str {
  app          | "App"
  colors       | "Colors"
  wording      | "Wording"
}

pub fn step_of(field: Field) -> Step {
  match field {
    :name => :app
    :color(_) => :colors
    :wording(_) => :wording
  }
}

pub table Pane | title: Str {
  form         | "Form"
  screens      | "Screens"
  problems     | "Problems"
}

pub var step = Step.app

// A phone shows just `pane`. A tablet shows the screens, with `side_pane` beside them.
pub var pane = Pane.form
pub var side_pane = Pane.form

var wanted = Preview { language: :polish, count: :whole(5) }

// The wanted language may have been removed from the app since.
pub live language = if draft.intake.languages.has(@wanted.language) {
  @wanted.language
} else {
  draft.intake.chosen_languages()[0]
}

pub live count = @wanted.count
pub live preview = Preview { language: @language, count: @count }

// The problem that was last pressed, and the field that was last entered.
var pressed_problem: Problem? = none
var current_field: Field? = none

// A problem that has been mended, or whose language has been left, is no longer pointed out.
pub live current_problem: Problem? = draft.problems.first_where(
  problem => problem == @pressed_problem and places.is_in_view(problem, @preview)
)

// The places that have a ring round them: those of the current problem, or else of the current
// field.
pub live ringed: List<Spot> = if @current_problem is some(problem) {
  spoiled_spots(draft.intake, problem)
} else {
  spots = @current_field.map(spots_filled_by) else []
  spots.filter(spot => draft.intake.is_enabled(spot.piece().feature))
}

pub fn open_pane(chosen: Pane) {
  @pane = chosen
  if chosen != :screens { @side_pane = chosen }
}

pub fn open_step(chosen: Step) {
  open_pane(:form)
  (@step, @current_field) = (chosen, none)
  Window.scroll("form", 0, 0)
}

pub fn choose_language(chosen: Language) { @wanted.language = chosen }
pub fn choose_count(chosen: Count) { @wanted.count = chosen }

// Brings what a problem spoils into view, on the given screen or else where it's clearest.
pub fn show_problem(problem: Problem, screen: Screen? = none) {
  open_pane(:screens)
  @pressed_problem = problem
  @wanted = revealing(problem, @preview)
  spot = clearest(spoiled_spots(draft.intake, problem)) else return
  Window.scroll_into_view("screen-{(screen else spot.screen).name}")
  Window.scroll_into_view("problem-{draft.number_of(problem) else return}")
}

pub fn edit_problem(problem: Problem, screen: Screen? = none) {
  show_problem(problem, screen: screen)
  open_field(field_of(problem))
}

pub fn open_field(field: Field) {
  open_pane(:form)
  @step = step_of(field)
  point_at(field)
  Window.focus(field.id())
  Window.scroll_into_view(field.id())
}

// The screens follow the client from field to field. If `open_field` led here, the screen that it
// was opened from stays in view.
pub fn enter_field(field: Field) {
  is_new = field != @current_field
  point_at(field)
  if is_new and spots_filled_by(field).first() is some(spot) {
    Window.scroll_into_view("screen-{spot.screen.name}")
  }
}

fn point_at(field: Field) {
  @current_field = field
  if @pressed_problem.map(field_of) != field { @pressed_problem = none }
  if field is :wording(line) { @wanted = @preview.showing(line) }
}
