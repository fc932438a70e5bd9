import widgets/toasts
import widgets/tooltips
import ./draft
import ./finishing
import ./views/form { Form }
import ./views/handoff_sheet { HandoffSheet }
import ./views/problem_list { ProblemList }
import ./views/top_bar { TopBar }
import ./views/wall { Wall }

view Page() {
  <div class="page" on.focusout={draft.leave_field()}>
    <TopBar/>
    if finishing.finished is some(handoff) {
      <HandoffSheet handoff={handoff}/>
    } else {
      <Workbench/>
    }
    <toasts.ToastList/>
    <tooltips.Tooltips/>
  </div>
}

view Workbench() {
  <main>
    <Form/>
    <Wall/>
    <ProblemList/>
  </main>
}
