// The third step: the client's own wording, with a field for each plural form.
import ../draft
import ../rules/catalog { Feature, Line, Message }
import ../rules/explanations { examples }
import ../rules/intake { max_typed }
import ../rules/language { Language }
import ../rules/places { Field }
import ../rules/problems { widest_text, wording_problem }
import ../rules/standard
import ../rules/unseen { looks_blank, without_direction_controls }
import ../viewing
import ./problem_note { ProblemNote }
import ./room_meter { RoomMeter }
import ./wall { LanguagePicker }

pub view WordingStep() {
  <hgroup>
    <h2>"Wording"</h2>
    <p>
      "Leave a message empty to keep the standard wording. If you write one of its forms, write them all."
    </p>
  </hgroup>
  <LanguagePicker label="Language of the wording"/>
  for feature in Feature.all {
    if not draft.intake.is_enabled(feature) { continue }
    <section>
      <h3>{feature.title}</h3>
      for message in Message.all.filter(message => message.feature == feature) {
        <MessageFields key={viewing.language} message={message} language={viewing.language}/>
      }
    </section>
  }
}

view MessageFields(message: Message, language: Language) {
  live is_custom = draft.intake.is_custom(message, language)

  fn switch_wording() {
    was_custom = @is_custom
    draft.change(intake => {
      if was_custom {
        intake.use_standard(message, language)
      } else {
        intake.copy_standard(message, language)
      }
    })
  }

  <div class="message" id="message-{message.name}">
    <header>
      <h4>{message.title}</h4>
      for placeholder in message.placeholders {
        <code tabindex="0" data-tip="Required. The app puts {placeholder.meaning} here.">
          {placeholder.spelling()}
        </code>
      }
      <button
        class="link"
        aria-label="{if @is_custom { "Reset" } else { "Adapt" }} {message.title}"
        on.click={switch_wording()}
      >
        if @is_custom { "Reset" } else { "Adapt" }
      </button>
    </header>
    for line in message.lines(language) key line.form {
      <LineField line={line} is_custom={@is_custom}/>
    }
  </div>
}

view LineField(line: Line, is_custom: Bool) {
  live wording = draft.intake.wording(line)

  message = line.message

  <div class="line">
    if message.is_counted() {
      <label for={Field.wording(line).id()}>
        <b>{line.form.name}</b><small>{examples(line)}</small>
      </label>
    }
    <input
      id={Field.wording(line).id()}
      lang={line.language.code}
      autocomplete="off"
      maxlength={max_typed}
      on.focus={viewing.enter_field(:wording(line))}
      aria-label={
        if message.is_counted() { "{message.title}, {line.form.name}" } else { message.title }
      }
      aria-invalid={wording_problem(line, @wording) is not none}
      placeholder={if is_custom { "Missing" } else { standard.wording(line) }}
      value={without_direction_controls(draft.intake.typed_in(line))}
      on.input={draft.change(intake => intake.type_in(line, value), field: :wording(line))}
    />
    <div class="note">
      if is_custom and not looks_blank(@wording) {
        <RoomMeter words={:message(message)} text={widest_text(line, @wording)}/>
      }
      <ProblemNote field={:wording(line)}/>
    </div>
  </div>
}
