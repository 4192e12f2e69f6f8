// The dialog in which a position is corrected, and the buttons that lead to a correction.
import icons { Icon }
import widgets/dialog
import ../desk
import ../report/fixes
import ../report/form { Form, Refusal, Subject }
import ../rules/specialty { Specialty }
import ../stages/corrections { Correction, Fix, Schedule, WeeklyHours }
import ./units { UnitPicker }

// The key of the position that's being corrected.
var chosen: Text? = none

pub view CorrectButton(position: Str, label: Str = "Correct") {
  <button
    class="ghost small"
    aria-label="{label} {fixes.name(position, desk.conversion)}"
    on.click={@chosen = position}
  >
    <Icon name={icons.pencil}/>{label}
  </button>
}

pub view CountButton(position: Str, text: Str) {
  <button
    class="ghost small"
    aria-label="Count it: {text}"
    on.click={desk.set_corrections(form.count(position, desk.conversion, desk.made))}
  >
    <Icon name={icons.plus}/>"Count it"
  </button>
}

pub view CorrectionDialog() {
  live subject = if @chosen is some(key) {
    form.subject(key, desk.conversion, desk.text, desk.made, desk.this_month)
  } else {
    none
  }

  if @subject is some(open) {
    <Correcting key={open.now.position.segment_key} subject={open}/>
  }
}

const schedules: List<Schedule> = [Schedule.full_time, :part_time, :per_diem].list()
  + List.filled_by(40, at => Schedule.weekly(WeeklyHours(at + 1)))

fn capitalized(text: Str) -> Text {
  initial = text.first_chars(1)
  "{initial.upper_ascii()}{text[initial.size..]}"
}

// The rows that a position has in "How it was read", and those that say it needs dates.
fn listings(key: Str) -> List<List<Text>> {
  [desk.conversion.positions, desk.conversion.undated.map(it => copy it.position)].map(
    all => all.filter(it => it.segment_key == key).map(it => copy it.key)
  )
}

view Correcting(subject: Subject) {
  var draft = subject.form()
  var refusal: Refusal? = none
  live key = subject.now.position.segment_key
  live is_left_out = subject.now.position.fixes.has(:leave_out)

  fn save(is_leaving_out: Bool) {
    var all = subject.save(@draft, desk.made, desk.this_month) catch e {
      @refusal = e
      Window.focus(field_of(e))
      return
    }

    if is_leaving_out {
      all = corrections.make(all, Correction { position: @key, fix: :leave_out })
    }

    (position, before) = (copy @key, listings(@key))
    desk.set_corrections(all)
    @chosen = none

    // The focus can't go back to a button that has gone with its row.
    if listings(position) != before { Window.focus("corrections") }
  }

  <dialog.Dialog class="correcting" aria-labelledby="correcting-title" on.close={@chosen = none}>
    <form on.submit={save(false)}>
      <h2 id="correcting-title">"Correct {fixes.name(@key, desk.conversion)}"</h2>
      <DateFields subject={subject} draft={edit @draft} refusal={@refusal}/>
      if not subject.now.is_leave {
        <SpecialtyField subject={subject} draft={edit @draft} refusal={@refusal}/>
        <HoursField subject={subject} draft={edit @draft}/>
      }
      <PlaceField subject={subject} draft={edit @draft}/>
      <footer>
        if not @is_left_out {
          <button type="button" class="leave-out" on.click={save(true)}>"Leave it out"</button>
        }
        <button type="button" class="ghost" on.click={@chosen = none}>"Cancel"</button>
        <button class="primary">"Save"</button>
      </footer>
    </form>
  </dialog.Dialog>
}

table field_of(refusal: Refusal) -> Str {
  :bad_start            => "corrected-start"
  :bad_end or :backward => "corrected-end"
  :no_specialty         => "corrected-units"
}

view Refused(reason: Refusal) {
  <p class="alert danger" role="alert">{form.explain(reason)}</p>
}

view DateFields(subject: Subject, edit draft: Form, refusal: Refusal?) {
  read = desk.conversion.description_as_read(subject.now.position.segment_key) else return

  <div class="dates">
    <label>
      "Start"
      <input
        id="corrected-start"
        autocomplete="off"
        aria-describedby="dates-hint"
        aria-invalid={refusal == some(Refusal.bad_start)}
        value={edit @draft.start}
      />
    </label>
    <label>
      "End"
      <input
        id="corrected-end"
        autocomplete="off"
        aria-describedby="dates-hint"
        aria-invalid={refusal is some(:bad_end | :backward)}
        value={edit @draft.end}
      />
    </label>
    if refusal is some(reason) and reason != :no_specialty { <Refused reason={reason}/> }
    <small id="dates-hint">
      "Give a month or a year, such as Mar 2020 or 2020. The end may be “present”. Read as {fixes.as_read(:dates, read, desk.conversion)}."
    </small>
  </div>
}

view SpecialtyField(subject: Subject, edit draft: Form, refusal: Refusal?) {
  is_usual = form.are_alike(@draft.specialties, subject.usual_specialties())

  <div class="field">
    <label for="corrected-units">"Specialty"</label>
    <UnitPicker
      id="corrected-units"
      chosen={@draft.specialties}
      choices={Specialty.all}
      with_none="Choose…"
      on.change={@draft.specialties = value}
    />
    if refusal is some(:no_specialty) { <Refused reason={:no_specialty}/> }
    <small>
      "Several mean that it was any one of them. Read as {fixes.as_read(:specialty, subject.work, desk.conversion)}."
    </small>
    if is_usual and not @draft.specialties.is_empty() {
      <label>
        <input type="checkbox" checked={edit @draft.is_confirmed}/>"I've confirmed this"
      </label>
    }
  </div>
}

view HoursField(subject: Subject, edit draft: Form) {
  <div class="field">
    <label for="corrected-hours">"Hours"</label>
    <select
      id="corrected-hours"
      value={schedules.find_where(it => it == @draft.hours)}
      on.change={@draft.hours = value.map(at => schedules[at])}
    >
      <option value="">"As read: {fixes.as_read(:hours, subject.work, desk.conversion)}"</option>
      for at, it in schedules key at {
        <option value="{at}">{capitalized(fixes.schedule(it))}</option>
      }
    </select>
  </div>
}

view PlaceField(subject: Subject, edit draft: Form) {
  live is_leave = subject.now.is_leave
  live choices = (if @is_leave { List<Fix>() } else { [Fix.alone].list() })
    + form.places(subject.job.position.segment_key, desk.conversion).map(key => Fix.under(key))

  <div class="field">
    <label for="corrected-place">
      if @is_leave { "Which job it's from" } else { "What it's under" }
    </label>
    <select
      id="corrected-place"
      value={@choices.find_where(it => it == @draft.place)}
      on.change={@draft.place = value.map(at => copy @choices[at])}
    >
      <option value="">"As read: {fixes.as_read(:place, subject.place, desk.conversion)}"</option>
      for at, it in @choices key at {
        <option value="{at}">{capitalized(fixes.describe(it, @is_leave, desk.conversion))}</option>
      }
    </select>
    if not @is_leave {
      <small>
        "It can't go under one of its own placements, or under a leave."
        if subject.now.position.is_a_part() { " This goes for all the parts of the job." }
      </small>
    }
  </div>
}
