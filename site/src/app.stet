import widgets/toasts
import widgets/tooltips
import ./draft
import ./views/form { Form }
import ./views/problem_list { ProblemList }
import ./views/top_bar { TopBar }
import ./views/wall { Wall }

view Page() {
  <div class="page" on.focusout={draft.leave_field()}>
    <TopBar/>
    <main>
      <Form/>
      <Wall/>
      <ProblemList/>
    </main>
    <toasts.ToastList/>
    <tooltips.Tooltips/>
  </div>
}
