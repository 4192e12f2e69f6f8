// Turns a loosely dated work history into months of experience by specialty.
import icons { Icon }
import widgets/toasts
import widgets/tooltips
import ./desk
import ./examples
import ./postings
import ./report/summary
import ./views/correction_dialog { CorrectionDialog }
import ./views/correction_list { Corrections }
import ./views/editor { Editor }
import ./views/help { Help }
import ./views/positions { Positions, SkippedLines }
import ./views/posting { Posting }
import ./views/questions { Questions }
import ./views/specialties { Specialties }
import ./views/timeline { Chart }

action copy_summary() {
  skip if running

  text = summary.write(
    desk.conversion, postings.current, desk.judgment, desk.breakdown, desk.questions, desk.answers,
  )
  if await Clipboard.write(text) {
    toasts.show("Copied the verdict, the months and the questions.", kind: :success)
  } else {
    toasts.show("This browser wouldn't copy it.", kind: :error)
  }
}

view Page() {
  var is_helping = false

  <div class="page">
    <header class="masthead">
      <span class="logo"><Icon name={icons.chart_no_axes_gantt}/></span>
      <hgroup>
        <h1>"Work Histories to Experience"</h1>
        <p>"Paste a nurse's history, and see the least and the most that its wording supports."</p>
      </hgroup>
      <div class="tools">
        <button class="ghost" on.click={@is_helping = true}>
          <Icon name={icons.book_open}/>"How it counts"
        </button>
        <button class="primary" disabled={desk.is_empty} on.click={copy_summary()}>
          <Icon name={icons.clipboard_copy}/>"Copy summary"
        </button>
      </div>
    </header>
    <main>
      <Editor/>
      <div class="results" tabindex="-1">
        <Posting/>
        <Corrections/>
        if desk.is_empty {
          <NoPositions/>
        } else {
          <Chart/>
          <Questions/>
          <Specialties/>
          <Positions/>
        }
      </div>
    </main>
    if @is_helping { <Help on.close={@is_helping = false}/> }
    <CorrectionDialog/>
    <toasts.ToastList/>
    <tooltips.Tooltips/>
  </div>
}

view NoPositions() {
  <section class="panel">
    <div class="empty">
      <Icon name={icons.clipboard_paste}/>
      <h2>
        if desk.text.is_blank() {
          "Paste a work history to begin"
        } else if not desk.conversion.left_out.is_empty() {
          "Every position is left out"
        } else {
          "No positions were found"
        }
      </h2>
      <p>
        "A résumé or your own notes will do. Give each job its dates, as in “ICU RN, Mercy Hospital, summer 2019 – 2021, part-time”."
      </p>
      <button on.click={editor.replace_history(examples.all[0].text)}>"Show an example"</button>
    </div>
    <SkippedLines/>
  </section>
}
