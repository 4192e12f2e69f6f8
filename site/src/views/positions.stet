// How each position was read, beside the words that it was read from.
import fields
import extra/data_table
import ../desk
import ../report/left_out
import ../rules/job { Job }
import ../stages/conversion { Position }
import ../stages/finding { Reason }
import ../stages/mapping
import ../wording/calendar
import ../wording/hours
import ./correcting { CorrectButton }
import ./editor

data Row {
  key: Text,
  source: Text,
  line: Int,
  depth: Int,
  is_rn_assumed: Bool,
  title: Text,
  dates: Text,
  unit: Text,
  hours: Text,
  date_words: Text,
  unit_words: Text,
  hours_words: Text,
}

Row is fields.Fields

const columns = [
  data_table.column("title", "Position", sortable: false),
  data_table.column("dates", "Dates", sortable: false),
  data_table.column("unit", "Specialty", sortable: false),
  data_table.column("hours", "Hours", sortable: false),
  data_table.actions_column("Corrections", width: 104),
]

fn row_of(position: Position, job: Job) -> Row {
  has_hours = position.kind is not (:agency | :heading)
  Row {
    key: position.key,
    source: position.source,
    line: position.line,
    depth: position.depth,
    is_rn_assumed: position.mapping.is_rn_assumed,
    title: position.title,
    dates: "{calendar.describe(job.start)} to {calendar.describe(job.end)}",
    unit: if position.kind == :spillover {
      "Counted in its other spell"
    } else {
      mapping.describe(job.specialties)
    },
    hours: if position.kind == :second_title {
      "{hours.describe(job.load)} on top of the other job in that unit"
    } else if has_hours {
      hours.describe(job.load)
    } else {
      "{hours.describe(job.load)} between placements"
    },
    date_words: quoted(position.date_words, "no dates of its own"),
    unit_words: quoted(position.mapping.words, ""),
    hours_words: quoted(position.weight.words, if has_hours { "assumed" } else { "" }),
  }
}

fn quoted(words: [Text], otherwise: Str) -> Text {
  if words.is_empty() { otherwise } else { words.map(it => "“{it}”").join(", ") }
}

pub view Positions() {
  live rows = desk.history.in_order(desk.history.employers)
    .map(at => row_of(desk.conversion.positions[at], desk.history.jobs[at]))
  live table = data_table.table(@rows, it => copy it.key, columns, is_paged: false)

  <section class="panel positions" aria-labelledby="positions-title">
    <header><h2 id="positions-title">"How it was read"</h2></header>
    <data_table.Table
      table={@table}
      label="Positions"
      empty="No position has dates yet."
      class="in-pane"
    >
      view cell(row, field) {
        match field {
          "title" => <div class.placed={row.depth > 0} style.--depth={row.depth}>
            <span>{row.title}</span><small><LineLink number={row.line}/></small>
            if row.is_rn_assumed { <small class="warning">"RN assumed"</small> }
          </div>
          "dates" => <div><span>{row.dates}</span><small>{row.date_words}</small></div>
          "unit" => <div><span>{row.unit}</span><small>{row.unit_words}</small></div>
          "hours" => <div><span>{row.hours}</span><small>{row.hours_words}</small></div>
          else => <CorrectButton position={row.source}/>
        }
      }
    </data_table.Table>
    <SkippedLines/>
  </section>
}

pub view LineLink(number: Int) {
  <button class="link" on.click={editor.show_line(number)}>"Line {number}"</button>
}

pub view SkippedLine(number: Int, text: Str, reason: Reason) {
  <li>
    <LineLink number={number}/>
    " “{text}” "
    <span class="muted">"{left_out.explain(reason)}."</span>
  </li>
}

pub view SkippedLines() {
  (undated, skipped) = (desk.conversion.undated, desk.conversion.skipped)

  if undated.is_empty() and skipped.is_empty() { return }
  <div class="skipped">
    <h3>"Not counted"</h3>
    <ul>
      for it in undated key it.position.key {
        <li>
          <LineLink number={it.position.line}/>
          " “{it.position.title}” "
          <span class="warning">
            if it.runs_backward { "has dates that run backward." } else { "needs dates." }
          </span>
        </li>
      }
      for index, it in skipped key index {
        <SkippedLine number={it.line} text={it.text} reason={it.reason}/>
      }
    </ul>
  </div>
}
