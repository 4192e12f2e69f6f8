// Draws the positions along the years. A bar's height is its share of full time.
import ../desk
import ../postings
import ../report/figures
import ../report/timeline { Lane, Run, Timeline }
import ../report/verdict
import ../rules/job { Job, full_month }
import ../rules/range { Range }
import ../stages/mapping
import ../wording/calendar
import ../wording/hours
import ./editor

const most_labels = 12

fn left(months: Range, axis: Range) -> F64 { figures.percent(months.low - axis.low, axis.count()) }

fn width(months: Range, axis: Range) -> F64 { figures.percent(months.count(), axis.count()) }

pub view Chart() {
  live drawing = timeline.of(desk.history, postings.current, desk.this_month)

  chart = @drawing else return

  <section
    class="panel timeline"
    aria-labelledby="timeline-title"
    style.--years={chart.months.count() / 12}
  >
    <header>
      <h2 id="timeline-title">"Timeline"</h2>
      <ul class="legend tinted gray">
        <li><span class="sure"></span>"On every reading"</li>
        <li><span class="maybe"></span>"On some readings"</li>
        <li><span class="capped"></span>"Overlap, held to one month"</li>
      </ul>
    </header>
    <div class="lane axis" aria-hidden="true">
      <div class="years">
        for year in chart.years(most_labels) {
          <span style.left="{left(Range.exactly(12 * year), chart.months)}%">"{year}"</span>
        }
      </div>
    </div>
    for lane in chart.lanes key lane.job { <PositionLane lane={lane} axis={chart.months}/> }
    <CreditLanes chart={chart}/>
  </section>
}

fn hue_of(job: Job) -> Int? {
  if job.specialties is [only] and only != :not_nursing { only.hue } else { none }
}

view PositionLane(lane: Lane, axis: Range) {
  position = desk.conversion.positions.get(lane.job) else return
  job = desk.history.jobs.get(lane.job) else return
  about = match position.kind {
    :agency => "Agency, between its placements"
    :heading => "Heading, with no dates of its own"
    :possible_leave(_) => "A leave that may have been from this job"
    :second_title => "May be another job's second title"
    :spillover => "Counted in its other spell"
    _ if job.specialties == [:not_nursing] => "Not RN work, so it earns nothing"
    :job => "{mapping.describe(job.specialties)} · {hours.describe(job.load)}"
  }

  <div
    class="lane job tinted"
    class.gray={hue_of(job) is none}
    class.placed={position.depth > 0}
    class.unpaid={job.specialties == [:not_nursing]}
    style.--hue={hue_of(job) else 0}
    style.--depth={position.depth}
  >
    <button class="plain name" data-tip={position.title} on.click={editor.show_line(position.line)}>
      <span>{position.title}</span><small>{about}</small>
    </button>
    <div class="track">
      for run in lane.runs key run.months.low {
        <Bar run={run} axis={axis} label={hours.describe(run.share)}/>
      }
    </div>
  </div>
}

// Only their tooltips say what each month earns, so these stretches take the focus.
view CreditLanes(chart: Timeline) {
  <div class="lane credit earned tinted">
    <div class="name"><span>"All nursing"</span><small>{figures.months(desk.total)}</small></div>
    <div class="track">
      for run in chart.earned key run.months.low { <CreditBar run={run} axis={chart.months}/> }
      for run in chart.overlaps key run.months.low {
        <Stretch
          class="capped"
          tabindex="0"
          months={run.months}
          axis={chart.months}
          label="the jobs add up to more than full time"
        />
      }
    </div>
  </div>
  <div class="lane credit toward is-{desk.judgment.verdict.name}">
    <div class="name">
      <span>"Toward this posting"</span>
      <small>"{figures.months(desk.judgment.credit)} of {verdict.work(postings.current)}"</small>
    </div>
    <div class="track">
      if chart.too_early is some(months) {
        <Stretch
          class="too-early"
          tabindex="0"
          months={months}
          axis={chart.months}
          label="too long ago for this posting"
        />
      }
      for run in chart.toward_posting key run.months.low {
        <CreditBar run={run} axis={chart.months}/>
      }
    </div>
  </div>
}

view CreditBar(run: Run, axis: Range) {
  (least, most) = (run.share.low * 100 / full_month, (run.share.high * 100).ceil_div(full_month))
  share = if run.share.is_exact() { "{least}%" } else { "{least}–{most}%" }

  <Bar run={run} axis={axis} label="{share} of each month" tabindex="0"/>
}

view Bar(run: Run, axis: Range, label: Str, ...div) {
  <Stretch class="bar" months={run.months} axis={axis} label={label} ...>
    <span class="maybe" style.height="{figures.percent(run.share.high, full_month)}%"></span>
    <span class="sure" style.height="{figures.percent(run.share.low, full_month)}%"></span>
  </Stretch>
}

view Stretch(months: Range, axis: Range, label: Str, children: view(), ...div) {
  tip = "{calendar.describe(months)}: {label}"
  <div
    role="img"
    aria-label={tip}
    data-tip={tip}
    style.left="{left(months, axis)}%"
    style.width="{width(months, axis)}%"
    ...
  >
    children()
  </div>
}
