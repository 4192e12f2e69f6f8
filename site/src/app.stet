// Turns a loosely dated work history into months of experience by specialty.
import icons { Icon }
import widgets/toasts
import widgets/tooltips
import ./desk
import ./examples
import ./views/editor { Editor }
import ./views/positions { Positions, SkippedLines }
import ./views/posting { Posting }
import ./views/questions { Questions }
import ./views/specialties { Specialties }
import ./views/timeline { Chart }

view Page() {
  <div class="page">
    <header class="masthead">
      <span class="logo"><Icon name={icons.chart_no_axes_gantt}/></span>
      <hgroup>
        <h1>"Work Histories to Experience"</h1>
        <p>"Paste a nurse's history, and see the least and the most that its wording supports."</p>
      </hgroup>
    </header>
    <main>
      <Editor/>
      <div class="results">
        <Posting/>
        if desk.is_empty {
          <NoPositions/>
        } else {
          <Chart/>
          <Questions/>
          <Specialties/>
          <Positions/>
        }
      </div>
    </main>
    <toasts.ToastList/>
    <tooltips.Tooltips/>
  </div>
}

view NoPositions() {
  <section class="panel">
    <div class="empty">
      <Icon name={icons.clipboard_paste}/>
      <h2>
        if desk.text.is_blank() {
          "Paste a work history to begin"
        } else {
          "No positions were found"
        }
      </h2>
      <p>
        "A résumé or your own notes will do. Give each job its dates, as in “ICU RN, Mercy Hospital, summer 2019 – 2021, part-time”."
      </p>
      <button on.click={editor.replace_history(examples.all[0].text)}>"Show an example"</button>
    </div>
    <SkippedLines/>
  </section>
}
