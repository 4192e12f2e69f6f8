// Works out what a job's unit, title and hours may have been, from the changes that it tells of.
import ../rules/range { Range }
import ../rules/specialty { Specialty }
import ../wording/clause { Clause, Place, Quote }
import ../wording/hours { Hours }
import ../wording/transition { Transition, Work, is_a_unit }
import ../wording/vocabulary { Term }
import ./entry { Entry, Version }
import ./mapping
import ./weighting

type Topic = unit | title | hours

// On one topic, the work may have been any that's `said`, or else what the heading gives.
data Choice { said: Work = Work {}, is_as_headed: Bool = false }

// What may have held on one topic.
data Hold { topic: Topic, choice: Choice }

// `job` no longer has the words that gave its changes. It `has_undated_change` if one of them may
// have come at any time.
pub type Course {
  job: Entry,
  holds: List<Hold> = [],
  pub readonly has_undated_change: Bool = false,
}

// What the job says of itself apart from its changes, or takes from what it's under.
data Headed { job: Entry, units: List<Specialty>, load: Range }

data Told { line: Clause, change: Transition }

// `above` has all that the entry is under, the nearest first.
pub fn of(entry: Entry, above: [Entry]) -> Course {
  told = told_in(entry)
  job = Entry {
    ..entry,
    notes: entry.notes.map(it => without_its_change(it, told)),
    possible_notes: entry.possible_notes.map(it => without_its_change(it, told)),
  }

  headed = Headed {
    job,
    units: mapping.own_units(job, above),
    load: weighting.weigh(job, above).given,
  }

  var course = Course { job, has_undated_change: not told.is_empty() }
  for topic in Topic.all {
    course.holds.push(Hold { topic, choice: Choice { is_as_headed: true } })
    for it in told.filter(it => it.speaks_of(topic)) {
      course.holds.push(Hold { topic, choice: it.either_side(topic, headed) })
    }
  }

  course
}

// One that's dated outside the job is just a note.
fn told_in(entry: Entry) -> List<Told> {
  (entry.notes + entry.possible_notes).filter_map(line => {
    change = try line.transition
    if change.when.months() is some(months)
        and entry.period() is some(period)
        and period.months().overlap(months) is none {
      return none
    }

    Told { line, change }
  })
}

fn without_its_change(note: Clause, told: [Told]) -> Clause {
  change = told.first_where(it => it.line.is_at(note))?.change else return note
  used = change.before.plus(change.after)
  Clause {
    ..note,
    terms: note.terms.filter(it => not used.terms.has(it)),
    hours: note.hours.filter(it => not used.hours.any(one => one.place == it.place)),
  }
}

// Several words for the same hours come to one range, as "part-time, 0.5 FTE" does.
fn on(topic: Topic, work: Work) -> Work {
  match topic {
    :unit => Work { terms: work.terms.filter(is_a_unit) }
    :title => Work { terms: work.terms.filter(it => not is_a_unit(it)) }
    :hours => {
      load = hours.combine(work.hours.map(it => it.value)) else return Work {}
      Work { hours: work.hours.map(it => Quote { ..it, value: Hours { load } }) }
    }
  }
}

fn Told.before(self, topic: Topic) -> Work { on(topic, @change.before) }

fn Told.after(self, topic: Topic) -> Work { on(topic, @change.after) }

fn Told.speaks_of(self, topic: Topic) -> Bool {
  not (@before(topic).is_empty() and @after(topic).is_empty())
}

// Then the heading may give only how the job ended, and not how it began.
fn Told.leads_to_the_heading(self, topic: Topic, headed: Headed) -> Bool {
  match topic {
    :unit => @change.is_a_move and headed.gives(topic, @after(topic))
    :title => @change.is_a_new_rn and (headed.job.has(:nurse) or not headed.job.has(:other_role))
    :hours => headed.gives(topic, @after(topic))
  }
}

// Then the heading doesn't say what came next. "Started in the ICU" needn't mean that anything did.
fn Told.leaves_the_heading(self, topic: Topic, headed: Headed) -> Bool {
  (@change.opener == :change or @change.when is :until(_)) and headed.gives(topic, @before(topic))
}

fn Headed.gives(self, topic: Topic, work: Work) -> Bool {
  match topic {
    :unit => work.terms.any(it => it.value is :unit(unit) and @units.has(unit))
    :title => work.terms.any(it => @job.has(it.value))
    // "Part-time" and "0.5 FTE" may well be the same hours.
    :hours => work.hours.any(it => {
      shared = it.value.load.overlap(@load)
      shared == it.value.load or (shared == @load and it.value.load == hours.part_time.load)
    })
  }
}

fn Told.either_side(self, topic: Topic, headed: Headed) -> Choice {
  (before, after) = (@before(topic), @after(topic))
  is_half_told = (before.is_empty() and @leads_to_the_heading(topic, headed))
    or (after.is_empty() and @leaves_the_heading(topic, headed))
  Choice { said: if is_half_told { @unknown(topic) } else { before.plus(after) } }
}

// All that the work could have been, on the side of the change that it says nothing of.
fn Told.unknown(self, topic: Topic) -> Work {
  (text, place) = (@line.text, Place { line: @line.line, start: 0, end: 0 })
  match topic {
    :unit => Work {
      terms: specialty.nursing.map(it => Quote { value: Term.unit(it), text, place }),
    }
    :title => Work { terms: [Term.nurse, :other_role].map(value => Quote { value, text, place }) }
    :hours => Work { hours: [Quote { value: hours.any_hours, text, place }] }
  }
}

// Each way in which the job could be plainly written, under each of these lists of what it's under.
pub fn Course.versions(self, aboves: [List<Entry>]) -> List<Version> {
  var jobs: List<Entry> = [@job]
  for topic in Topic.all {
    choices = @holds.filter(it => it.topic == topic).map(it => copy it.choice)
    var said = Work {}
    for choice in choices { said = said.plus(choice.said) }
    jobs = (if choices.any(it => it.is_as_headed) { copy jobs } else { [] })
      + if said.is_empty() { [] } else { jobs.map(it => retold(it, topic, said)) }
  }

  // Many come to the same, and would multiply with each position that's under this one.
  all = aboves.flat_map(above => jobs.map(entry => Version { entry, above }))
  all.group_by(outcome).values().map(alike => copy alike[0])
}

pub fn outcome(it: Version) -> (List<Specialty>, Range) {
  (mapping.map(it.entry, it.above).possible, weighting.weigh(it.entry, it.above).load)
}

fn retold(job: Entry, topic: Topic, work: Work) -> Entry {
  if topic == :hours { return weighting.with_hours(job, work.hours) }
  var heading = copy job.heading
  for edit line in heading {
    line.terms.retain(it => match it.value {
      :unit(_) | :aside(_) => topic != :unit
      :nurse | :other_role => topic != :title
      else => true
    })
  }

  heading[0].terms.extend(work.terms)
  Entry { ..job, heading }
}
