// The first step: the app's name, its features and its languages.
import ../draft
import ../replacing
import ../rules/catalog { Feature }
import ../rules/examples
import ../rules/intake { max_typed }
import ../rules/language { Language }
import ../rules/places { Field }
import ../rules/problems { name_problem, waiting_in }
import ../rules/unseen { without_direction_controls }
import ../viewing
import ./problem_note { ProblemNote }
import ./room_meter { RoomMeter }

pub view AppStep() {
  <hgroup>
    <h2>"Make the app yours"</h2>
    <p>"Everything you enter shows on the sample screens at once, and is checked there."</p>
  </hgroup>
  if examples.all.any(example => example.name == draft.intake.name) {
    <p class="example">
      "This is an example client, to try things on. "
      <button class="link" on.click={replacing.start_blank()}>"Start your own"</button>
    </p>
  }
  <label>
    <span class="heading">
      "App name" <RoomMeter words={:app_name} text={draft.intake.app_name()}/>
    </span>
    <input
      aria-label="App name"
      id={Field.name.id()}
      autocomplete="off"
      maxlength={max_typed}
      aria-invalid={name_problem(draft.intake.app_name()) is not none}
      on.focus={viewing.enter_field(:name)}
      value={without_direction_controls(draft.intake.name)}
      on.input={draft.change(intake => intake.name = value, field: :name)}
    />
  </label>
  <ProblemNote field={:name}/>
  <fieldset class="features">
    <legend>"Features"</legend>
    for feature in Feature.all { <FeatureSwitch feature={feature}/> }
  </fieldset>
  <fieldset class="languages">
    <legend>"Languages"</legend>
    for language in Language.all { <LanguageChoice language={language}/> }
  </fieldset>
}

view FeatureSwitch(feature: Feature) {
  live waiting = waiting_in(draft.intake, feature).size

  <label class="choice">
    <span>
      <b>{feature.title}</b>
      <small>{feature.summary}</small>
      if @waiting > 0 {
        <small class="waiting">
          "{@waiting.with_noun("problem", "problems")} set aside while this is off."
        </small>
      }
    </span>
    <input
      type="checkbox"
      role="switch"
      aria-label={feature.title}
      checked={draft.intake.is_enabled(feature)}
      disabled={feature == :ordering}
      on.change={draft.change(intake => intake.set_enabled(feature, checked))}
    />
  </label>
}

view LanguageChoice(language: Language) {
  is_last = draft.intake.chosen_languages() == [language]

  <label class="choice">
    <span>
      <b>{language.title}</b>
      <small>
        if is_last { "Your only language" } else { "{language.forms().size} plural forms" }
      </small>
    </span>
    <input
      type="checkbox"
      aria-label="Offer {language.title}"
      checked={draft.intake.languages.has(language)}
      disabled={is_last}
      on.change={draft.change(intake => intake.set_chosen(language, checked))}
    />
  </label>
}
