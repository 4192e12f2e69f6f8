// The least and the most months in each specialty.
import fields
import extra/data_table
import ../desk
import ../report/figures
import ../rules/range { Range }

data Line { label: Text, hue: Int?, least: Text, most: Text, credit: Range }
Line is fields.Fields

const total_label = "All nursing"

const columns = [
  data_table.column("label", "Specialty", sortable: false),
  data_table.column("bar", "Range", sortable: false, has_data: false),
  data_table.column("least", "Least", sortable: false, numeric: true),
  data_table.column("most", "Most", sortable: false, numeric: true),
]

fn line(label: Str, hue: Int?, credit: Range) -> Line {
  Line { label, hue, least: figures.least(credit), most: figures.most(credit), credit }
}

pub view Specialties() {
  live lines = desk.breakdown.map(row => line(row.label, row.specialty?.hue, row.credit))
    + [line(total_label, none, desk.total)]
  live table = data_table.table(@lines, it => copy it.label, columns, is_paged: false)
  live scale = max(1, desk.total.high)

  <section class="panel specialties" aria-labelledby="specialties-title">
    <header><h2 id="specialties-title">"Months by specialty"</h2></header>
    <data_table.Table table={@table} label="Months by specialty" cards={false}>
      view cell(row, field) {
        if field == "bar" {
          <div
            class="meter tinted"
            class.gray={row.hue is none}
            class.total={row.label == total_label}
            style.--hue={row.hue else 0}
            aria-hidden="true"
          >
            <span class="maybe" style.width="{figures.percent(row.credit.high, @scale)}%"></span>
            <span class="sure" style.width="{figures.percent(row.credit.low, @scale)}%"></span>
          </div>
        } else {
          "{@table.cell_text(row, field)}"
        }
      }
    </data_table.Table>
    <p class="footnote">
      "These are full-time months over the whole career. Where jobs overlap, a month goes first to the posting's specialties, and other work gets what's left of it."
    </p>
  </section>
}
