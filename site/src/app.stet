// Turns a loosely dated work history into months of experience by specialty.
import icons { Icon }
import widgets/toasts
import widgets/tooltips
import ./desk
import ./views/editor { Editor }
import ./views/positions { Positions }
import ./views/posting { Posting }
import ./views/questions { Questions }
import ./views/specialties { Specialties }
import ./views/timeline { Chart }

view Page() {
  <div class="page">
    <header class="masthead">
      <span class="logo"><Icon name={icons.chart_no_axes_gantt}/></span>
      <hgroup>
        <h1>"Work Histories to Experience"</h1>
        <p>"Paste a nurse's history, and see the least and the most that its wording supports."</p>
      </hgroup>
    </header>
    <main>
      <Editor/>
      <div class="results">
        <Posting/>
        if desk.is_empty {
          <p class="empty">"There are no positions yet."</p>
        } else {
          <Chart/>
          <Questions/>
          <Specialties/>
          <Positions/>
        }
      </div>
    </main>
    <toasts.ToastList/>
    <tooltips.Tooltips/>
  </div>
}
