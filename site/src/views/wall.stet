// The sample screens, and the controls for what they show.
import ../draft
import ../rules/language { Count, Whole }
import ../rules/screens { Screen }
import ../viewing
import ./phone { Phone }

// Between them, these show each Polish form and the traps at 12 and 22.
const telling_counts: [Count] = [:whole(1), :whole(2), :whole(5), :whole(12), :whole(22), :fraction]

pub view Wall() {
  <section class="wall" aria-label="Sample screens">
    <div class="controls">
      <LanguagePicker label="Language of the screens"/>
      <CountPicker/>
    </div>
    <div class="phones">
      for screen in Screen.all {
        if draft.intake.is_enabled(screen.feature) { <Phone screen={screen}/> }
      }
    </div>
  </section>
}

pub view LanguagePicker(label: Str) {
  <div class="segmented" role="group" aria-label={label}>
    for language in draft.intake.chosen_languages() {
      <button
        class="small"
        aria-pressed={language == viewing.language}
        on.click={viewing.choose_language(language)}
      >
        {language.title}
      </button>
    }
  </div>
}

view CountPicker() {
  number: Whole = if viewing.count is :whole(whole) { whole } else { 1 }

  <div class="counts">
    <span class="muted wide-only" aria-hidden="true">"Count"</span>
    <div class="segmented" role="group" aria-label="Count on the screens">
      for count in telling_counts key viewing.language.write(count) {
        <button
          class="small"
          aria-pressed={count == viewing.count}
          on.click={viewing.choose_count(count)}
        >
          {viewing.language.write(count)}
        </button>
      }
    </div>
    <input
      type="range"
      aria-label="Any count"
      min="0"
      max={language.max_count}
      value={number}
      on.input={viewing.choose_count(:whole(value))}
    />
    <output class="form-taken">
      <b>{viewing.language.write(viewing.count)}</b>
      " takes “{viewing.language.form_for(viewing.count).name}”"
    </output>
  </div>
}
