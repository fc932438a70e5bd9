// The finished branding, to read, print or download.
import browser
import icons { Icon }
import extra/code_view
import ../draft
import ../rules/handoff { Handoff }
import ../rules/handoff_file
import ../rules/language { Language }
import ../rules/preview { Preview }
import ../rules/scheme { Role, Scheme, Solid, hex }
import ../rules/screens { Screen }
import ../viewing
import ./drawing { Drawing, whole_screen }
import ./handoff_tables { ContrastTable, WordingTable }
import ./wall { LanguagePicker }

const file_name = "branding.json"

pub view HandoffSheet(handoff: Handoff) {
  live file_text = handoff_file.write(handoff)

  <main class="sheet">
    <div
      class="cover"
      style.background-color={handoff.scheme.brand}
      style.color={handoff.scheme.on_brand}
      style.border-color={edge_of(handoff.scheme, :brand)}
    >
      <p>"Branding handoff"</p>
      <h2 id="handoff-title" tabindex="-1">{handoff.name}</h2>
      <dl>
        <div>
          <dt>"Features"</dt><dd>{handoff.features.map(feature => feature.title).join(", ")}</dd>
        </div>
        <div>
          <dt>"Languages"</dt>
          <dd>{handoff.languages.map(language => language.title).join(", ")}</dd>
        </div>
        <div>
          <dt>"Checked"</dt>
          <dd>
            "{handoff.wording.size} lines of wording, {handoff.pairs.size} color pairs at {handoff.limit.title}"
          </dd>
        </div>
      </dl>
    </div>
    <div class="row screen-only">
      <button class="primary" on.click={Files.download(File([@file_text], file_name))}>
        <Icon name={icons.download}/>"Download {file_name}"
      </button>
      <button on.click={Window.print()}><Icon name={icons.printer}/>"Print"</button>
      <span class="muted">
        "Send the file to your agency. It has all that they need to build the app."
      </span>
    </div>
    <section>
      <header>
        <h3>"Screens"</h3>
        <div class="screen-only"><LanguagePicker label="Language of the screens"/></div>
      </header>
      for language in handoff.languages { <Gallery handoff={handoff} language={language}/> }
    </section>
    <div class="halves">
      <section><h3>"Colors"</h3><Swatches handoff={handoff}/></section>
      <section class="contrast"><h3>"Contrast"</h3><ContrastTable handoff={handoff}/></section>
    </div>
    <section class="wording">
      <header>
        <h3>"Wording"</h3><span class="muted">"Changes from the standard are highlighted."</span>
      </header>
      <WordingTable handoff={handoff}/>
    </section>
    <section class="screen-only">
      <h3>"The file"</h3>
      <code_view.Code text={@file_text} title={file_name}/>
    </section>
  </main>
}

// The page shows one language at a time, and paper has them all.
view Gallery(handoff: Handoff, language: Language) {
  screens = Screen.all.filter(screen => handoff.features.has(screen.feature))

  <div class="language" class.print-only={language != viewing.language}>
    <h4 class="print-only">{language.title}</h4>
    <div class="gallery" data-screens={screens.size}>
      for screen in screens {
        <Drawing
          screen={screen}
          intake={draft.intake}
          preview={Preview { ..viewing.preview, language }}
          window={whole_screen}
          role="img"
          aria-label="{screen.title} screen"
        />
      }
    </div>
  </div>
}

// The color at the edge of a shape, which is the ink's if the shape is outlined.
fn edge_of(scheme: Scheme, role: Role) -> Solid {
  scheme.color(
    if role.as_fill() is some(fill) and scheme.is_outlined(role) { fill.ink } else { role }
  )
}

view Swatches(handoff: Handoff) {
  <ul class="swatches">
    for role in handoff.roles() {
      <li>
        <i
          class.outlined={handoff.scheme.is_outlined(role)}
          style.background-color={handoff.scheme.color(role)}
          style.border-color={edge_of(handoff.scheme, role)}
        ></i>
        <div>
          <span class="title">
            <b>{role.title}</b>
            if handoff.scheme.is_outlined(role) { <span class="badge">"Outlined"</span> }
            if handoff.locked.has(role) {
              <span class="badge"><Icon name={icons.lock}/>"Locked"</span>
            }
          </span>
          <small>{handoff.scheme.usage(role)}</small>
        </div>
        <code>{hex(handoff.scheme.color(role))}</code>
      </li>
    }
  </ul>
}
