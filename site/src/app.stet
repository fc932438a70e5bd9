import widgets/tabs
import widgets/toasts
import widgets/tooltips
import ./draft
import ./viewing
import ./views/app_step { AppStep }
import ./views/color_step { ColorStep }
import ./views/problem_list { ProblemList }
import ./views/top_bar { TopBar }
import ./views/wall { Wall }
import ./views/wording_step { WordingStep }

view Page() {
  <div class="page" on.focusout={draft.leave_field()}>
    <TopBar/>
    <main>
      <div id="form" class="form">
        <tabs.Panel id="steps" class="step">
          match viewing.step {
            :app => <AppStep/>
            :colors => <ColorStep/>
            :wording => <WordingStep/>
          }
        </tabs.Panel>
      </div>
      <Wall/>
      <ProblemList/>
    </main>
    <toasts.ToastList/>
    <tooltips.Tooltips/>
  </div>
}
