import widgets/tooltips
import ./draft
import ./views/app_step { AppStep }
import ./views/top_bar { TopBar }
import ./views/wall { Wall }

view Page() {
  <div class="page" on.focusout={draft.leave_field()}>
    <TopBar/>
    <main>
      <div class="form"><AppStep/></div>
      <Wall/>
    </main>
    <tooltips.Tooltips/>
  </div>
}
