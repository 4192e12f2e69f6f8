// How each position was read, beside the words that it was read from.
import fields
import extra/data_table
import ../desk
import ../report/left_out
import ../rules/job { Job }
import ../rules/range { Range }
import ../stages/corrections { Topic }
import ../stages/finding { Reason }
import ../stages/mapping
import ../stages/position { Position }
import ../wording/calendar
import ../wording/hours
import ./correction_dialog { CorrectButton, CountButton }
import ./editor

data Row {
  key: Text,
  segment_key: Text,
  job_key: Text,
  line: Int,
  depth: Int,
  is_rn_assumed: Bool,
  is_a_copy: Bool,
  title: Text,
  dates: Text,
  unit: Text,
  hours: Text,
  date_words: Text,
  unit_words: Text,
  hours_words: Text,
}

Row is fields.Fields

const columns = [
  data_table.column("title", "Position", sortable: false),
  data_table.column("dates", "Dates", sortable: false),
  data_table.column("unit", "Specialty", sortable: false),
  data_table.column("hours", "Hours", sortable: false),
]

const inherited = "follows your correction"

fn row_of(position: Position, job: Job, end: Range) -> Row {
  has_hours = position.kind is not (:agency | :heading)
  Row {
    key: position.key,
    segment_key: position.segment_key,
    job_key: position.job_key,
    line: position.line,
    depth: position.depth,
    is_rn_assumed: position.mapping.is_rn_assumed,
    is_a_copy: position.kind is :spillover | :possible_leave(_),
    title: position.title,
    dates: "{calendar.describe(job.start)} to {calendar.describe(end)}",
    unit: if position.kind == :spillover {
      "Counted in its other spell"
    } else {
      mapping.describe(job.specialties)
    },
    hours: if position.kind == :second_title {
      "{hours.describe(job.load)} on top of the other job in that unit"
    } else if has_hours {
      hours.describe(job.load)
    } else {
      "{hours.describe(job.load)} between placements"
    },
    date_words: quoted(position.date_words, "no dates of its own"),
    unit_words: quoted(
      position.mapping.words,
      if position.mapping.is_corrected { inherited } else { "" },
    ),
    hours_words: quoted(
      position.weight.words,
      if position.weight.is_corrected { inherited } else if has_hours { "assumed" } else { "" },
    ),
  }
}

fn quoted(words: [Text], otherwise: Str) -> Text {
  if words.is_empty() { otherwise } else { words.map(it => "“{it}”").join(", ") }
}

pub view Positions() {
  live rows = desk.history.in_order(desk.history.employers).map(
    at => row_of(
      desk.conversion.positions[at],
      desk.history.jobs[at],
      desk.conversion.end_of(at, desk.history),
    )
  )
  live table = data_table.table(@rows, it => copy it.key, columns, is_paged: false)

  <section class="panel positions" aria-labelledby="positions-title">
    <header><h2 id="positions-title">"How it was read"</h2></header>
    <data_table.Table
      table={@table}
      label="Positions"
      empty="No position has dates yet."
      class="in-pane"
    >
      view cell(row, field) {
        match field {
          "title" => <div class.placed={row.depth > 0} style.--depth={row.depth}>
            <span>{row.title}</span>
            <div class="source">
              <small><LineLink number={row.line}/></small>
              <CorrectButton position={row.segment_key}/>
            </div>
            if row.is_rn_assumed { <small class="warning">"RN assumed"</small> }
            <Marks position={row.job_key} topics={[:place, :count]}/>
          </div>
          "dates" => <Value row={row} topic={:dates} value={row.dates} words={row.date_words}/>
          "unit" => <Value row={row} topic={:specialty} value={row.unit} words={row.unit_words}/>
          else => <Value row={row} topic={:hours} value={row.hours} words={row.hours_words}/>
        }
      }
    </data_table.Table>
    <SkippedLines/>
  </section>
}

pub view LineLink(number: Int) {
  <button class="link" on.click={editor.show_line(number)}>"Line {number}"</button>
}

// Marks each of the position's corrections on these topics, beside what the page had read.
view Marks(position: Str, topics: [Topic]) {
  for topic in topics {
    it = desk.corrected.first_where(one => one.correction.is_about(position, topic)) else continue
    <small class="mine">
      <b>
        if topic is :dates | :specialty | :hours {
          "Your correction."
        } else {
          "Your correction: {it.now}."
        }
      </b>
      " Read as {it.was}."
    </small>
  }
}

view Value(row: Row, topic: Topic, value: Str, words: Str) {
  is_mine = not (row.is_a_copy and topic != :dates)
    and desk.corrected.any(it => it.correction.is_about(row.segment_key, topic))

  <div>
    <span>{value}</span>
    if is_mine {
      <Marks position={row.segment_key} topics={[topic]}/>
    } else {
      <small>{words}</small>
    }
    if row.job_key != row.segment_key and not is_mine {
      <Marks position={row.job_key} topics={[topic]}/>
    }
  </div>
}

// `position` is the key by which it can be counted, and corrected if it was left out.
pub view SkippedLine(number: Int, text: Str, reason: Reason, position: Text?) {
  <li class="aside">
    <div class="said">
      <LineLink number={number}/>
      " “{text}” "
      <span class="muted">"{left_out.explain(reason)}."</span>
    </div>
    if position is some(key) {
      description = desk.conversion.description(key)

      // A leave can't stand by itself, so it comes back only with its job.
      if not (reason == :under_left_out and description?.is_leave == true) {
        <CountButton position={key} text="{text} (line {number})"/>
      }
      if description is not none and reason is :left_out | :under_left_out {
        <CorrectButton position={key}/>
      }
    }
  </li>
}

pub view SkippedLines() {
  (undated, skipped) = (desk.conversion.undated, desk.conversion.skipped)

  if undated.is_empty() and skipped.is_empty() and desk.conversion.left_out.is_empty() { return }
  <div class="skipped">
    <h3>"Not counted"</h3>
    <ul>
      for it in undated key it.position.key {
        <li class="aside">
          <div class="said">
            <LineLink number={it.position.line}/>
            " “{it.position.title}” "
            <span class="warning">
              if it.runs_backward { "has dates that run backward." } else { "needs dates." }
            </span>
            <Marks position={it.position.segment_key} topics={Topic.all}/>
          </div>
          <CorrectButton position={it.position.segment_key}/>
        </li>
      }
      for it in desk.conversion.left_out key it.position.segment_key {
        <SkippedLine
          number={it.position.line}
          text={it.text}
          reason={it.reason}
          position={it.position.segment_key}
        />
      }
      for it in skipped key "{it.line} {it.clause.start}" {
        <SkippedLine number={it.line} text={it.text} reason={it.reason} position={it.key}/>
      }
    </ul>
  </div>
}
