// The form's three steps.
import icons { Icon }
import widgets/tabs
import ../draft
import ../finishing
import ../rules/places { field_of }
import ../viewing { Step }
import ./app_step { AppStep }
import ./color_step { ColorStep }
import ./wording_step { WordingStep }

pub view Form() {
  <section class="form" aria-label="Your branding">
    <tabs.Tabs
      id="steps"
      class="steps"
      aria-label="Steps"
      items={Step.all}
      selected={viewing.step}
      on.select={viewing.open_step(value)}
    >
      view label(step) { <StepLabel step={step}/> }
    </tabs.Tabs>
    <div id="form" class="scroller">
      <tabs.Panel id="steps" class="step">
        match viewing.step {
          :app => <AppStep/>
          :colors => <ColorStep/>
          :wording => <WordingStep/>
        }
        if Step.all.get(Int(viewing.step) + 1) is some(next) {
          <button on.click={viewing.open_step(next)}>
            "Next: {next.title}"<Icon name={icons.arrow_right}/>
          </button>
        } else {
          <button on.click={finishing.try_to_finish()}>
            "Next: Handoff"<Icon name={icons.arrow_right}/>
          </button>
        }
      </tabs.Panel>
    </div>
  </section>
}

view StepLabel(step: Step) {
  {step.title}
  if draft.problems.any(problem => viewing.step_of(field_of(problem)) == step) {
    <span class="dot" aria-hidden="true"></span>
  }
}
