// What the client is looking at. None of it is saved.
import ./draft
import ./rules/language { Count, Language }
import ./rules/preview { Preview }

pub table Step | title: Str {
  app          | "App"
  colors       | "Colors"
  wording      | "Wording"
}

pub var step = Step.app

var wanted_language = Language.polish
pub var count = Count.whole(5)

// The wanted language may have been removed from the app since.
pub live language = if draft.intake.languages.has(@wanted_language) {
  @wanted_language
} else {
  draft.intake.chosen_languages()[0]
}

pub live preview = Preview { language: @language, count: @count }

pub fn open_step(chosen: Step) {
  @step = chosen
  Window.scroll("form", 0, 0)
}

pub fn choose_language(chosen: Language) { @wanted_language = chosen }
pub fn choose_count(chosen: Count) { @count = chosen }
