// Works out what a job's unit, title and hours may have been, from the changes that it tells of.
import ../rules/job { Job }
import ../rules/range { Range }
import ../rules/specialty { Specialty }
import ../wording/clause { Clause }
import ../wording/hours { Hours }
import ../wording/period { Period }
import ../wording/transition { Transition }
import ../wording/vocabulary { Term }
import ../wording/work { Work, is_a_unit }
import ./entry { Entry }
import ./given { Given, Givens, an_rn, not_an_rn }
import ./keys
import ./mapping
import ./ranks
import ./turns { Turn }
import ./version { Chain, Version }
import ./weighting

type Topic = unit | title | hours

// On one topic, the work may have been any that's `said`, or else what the heading gives.
data Choice { said: Givens = Givens {}, is_as_headed: Bool = false }

// What may have held on one topic, from the turn at `start` until the one at `end`. With no start,
// it's how the job began. One that `is_undated` may have held at any time, and one that `adds` to
// what held before doesn't end that.
data Hold {
  topic: Topic,
  choice: Choice,
  start: Int? = none,
  end: Int? = none,
  is_undated: Bool = false,
  adds: Bool = false,
}

// A stretch in which what the job is under didn't change. `aboves` has each list of what that may
// have been, the nearest first. The rest is about the change that begins it.
pub data Over {
  aboves: List<List<Version>>,
  start: Range? = none,
  label: Text = "",
  words: Text = "",
}

// `job` no longer has the words that gave its changes, and `period` is none if it can't be split.
pub type Course {
  job: Version,
  period: Period?,
  over: List<Over>,
  turns: List<Turn> = [],  // The first few are those between the stretches in `over`.
  holds: List<Hold> = [],
  pub readonly dated_changes: List<Clause> = [],
  pub readonly has_undated_change: Bool = false,
}

// A time in which the job's work didn't change. `name` tells it from the job's others, and comes
// from the turn that begins it, or that ends it if it `is_first`.
pub data Phase {
  period: Period?,
  versions: List<Chain>,
  label: Text = "",
  name: Text = "",
  is_first: Bool = true,
  line: Size? = none,
}

// What the job says of itself apart from its changes, or takes from what it's under.
data Headed { job: Version, units: List<Specialty>, load: Range }

// `start` and `end` are the turns that it makes.
data Told { line: Clause, change: Transition, start: Int? = none, end: Int? = none }

pub fn of(entry: Entry, rn_since: Int?, over: [Over]) -> Course {
  told = told_in(entry)
  var job = Version.of(entry, rn_since: rn_since)
  for edit note in job.notes { drop_its_change(edit note, told) }
  for edit note in job.possible_notes { drop_its_change(edit note, told) }

  var course = Course { job, period: period_to_split(entry), over }
  if course.period is not none { course.turns = over[1..].map(it => turn_above(it, entry)) }

  above = over[0].aboves[0]
  var dated = List<Told>(), undated = List<Told>()
  for it in joined(told).map(it => it.read_in(entry).with_titles(job, above)) {
    if course.period is none or it.change.when == :undated {
      undated.push(it)
    } else {
      dated.push(course.add_turns(it))
    }
  }

  headed = Headed {
    job,
    units: mapping.own_units(job, above),
    load: weighting.weigh(job, above).base_load,
  }

  for topic in Topic.all {
    course.follow(topic, dated.filter(it => it.speaks_of(topic)), headed)
    for it in undated.filter(it => it.speaks_of(topic)) {
      course.holds.push(it.doubt(topic, headed))
    }
  }

  course.has_undated_change = not undated.is_empty() or (course.period is none and over.size > 1)
  if course.period is not none {
    course.dated_changes = told.filter(it => it.change.when != :undated).map(it => copy it.line)
  }

  course
}

fn turn_above(over: Over, job: Entry) -> Turn {
  Turn {
    months: over.start else panic("only a part with dates is reached after another"),
    series: -1,
    before: "before “{over.words}”",
    after: over.label,
    words: over.words,
    line: job.line(),
  }
}

// Parts would lose a length that ties the job's end to a vague start, and so add months to it.
fn period_to_split(entry: Entry) -> Period? {
  written = try entry.period()
  job = try Job.of(written.start, written.end, written.length, hours.full_time, [:icu])
  if entry.has(:leave) or (entry.length() is not none and job.slides()) { return none }
  Period { ..written, start: job.start, end: job.end }
}

// They're in the order of their dates. One that's dated outside the job is just a note, unless it's
// between two of the job's spells or in another.
fn told_in(entry: Entry) -> List<Told> {
  spells = entry.spells().filter_map(it => it.period()?.months())
  var months = entry.period()?.months()
  if spells.size > 1 {
    for spell in spells { months = months?.hull(spell) }
  }

  (entry.notes + entry.possible_notes)
    .filter_map(line => Told { line, change: try line.transition })
    .filter(it => {
      not (months is some(job)
        and it.change.when.months() is some(own)
        and job.overlap(own) is none)
    })
    .sorted_by(it => it.change.when.months().map(own => (own.low, own.high)) else (0, 0))
}

// "In med-surg until 2021" and "Moved to the ICU in 2021" tell of one change, and so does a line
// that's written twice.
fn joined(told: [Told]) -> List<Told> {
  var all = List<Told>()
  for it in told.filter(it => it.change.when is not :until(_))
      + told.filter(it => it.change.when is :until(_)) {
    if all.any(other => other.line.text == it.line.text) { continue }
    if all.find_where(other => other.takes_over_from(it)) is some(at) {
      all[at].change.before.add(it.change.before)
    } else {
      all.push(it)
    }
  }

  all.sorted_by(it => told.find_where(one => one.line.is_at(it.line)) else 0)
}

fn Told.takes_over_from(self, earlier: Told) -> Bool {
  earlier.change.when is :until(last)
    and @change.when is :from(first) | :during(first, _)
    and first.overlap(last.plus(Range(0, 1))) is not none
    and Topic.all.all(it => not (earlier.speaks_of(it) and @after(it).is_empty()))
}

// "Started in med-surg in Jan 2020" says how the job began, and not how long that lasted.
fn Told.read_in(self, job: Entry) -> Told {
  is_its_start = @change.opener == :beginning
    and @change.before.is_empty()
    and @change.when is :from(months)
    and months.low <= (job.period()?.start.high else months.low)
  if not is_its_start { return self }
  Told {
    ..self,
    change: Transition { ..@change, before: @change.after, after: Work {}, when: :undated },
  }
}

// "Nurse manager" is read as a unit. It's a title too for an LPN, or where it replaces one.
fn Told.with_titles(self, job: Version, above: [Version]) -> Told {
  if @before(:title).is_empty() and not ranks.is_in_doubt(job, above) { return self }
  (before, after) = (ranks.with_its_title(@change.before), ranks.with_its_title(@change.after))
  Told { ..self, change: Transition { ..@change, before, after } }
}

fn Course.add_turns(edit self, told: Told) -> Told {
  var months = told.change.when.months() else panic("it's dated")

  // A change that's dated within the job shows that the job had begun, and hadn't ended.
  var is_within = false
  if edit @period is some(job) and job.months().overlap(months) is some(within) {
    is_within = told.change.when is :from(_)
    months = within
    job.start = Range(job.start.low, min(job.start.high, within.high))
    job.end = Range(max(job.end.low, within.low), job.end.high)
  }

  (words, start) = (told.line.text.trim_suffix(";").trim_suffix(",").trim_suffix("."), @turns.size)
  (before, after) = ("before “{words}”", "after “{words}”")
  turn = Turn {
    months,
    is_within,
    series: start,
    before,
    after: "“{words}”",
    words,
    line: told.line.line,
  }

  one_later = Range.exactly(1)
  match told.change.when {
    :until(_) =>
      @turns.push(Turn { ..turn, months: months.plus(one_later), before: "“{words}”", after })
    :during(_, end) => {
      last = Range(max(end.low, months.low), max(end.high, months.high))
      @turns.extend([copy turn, Turn { ..turn, months: last.plus(one_later), after }])
    }
    else => @turns.push(turn)
  }

  Told { ..told, start, end: if @turns.size > start + 1 { start + 1 } else { none } }
}

// Says what held on one topic before the first of its changes, and after each.
fn Course.follow(edit self, topic: Topic, changes: [Told], headed: Headed) {
  @holds.push(Hold { topic, choice: @choice_after(none, changes, topic, headed) })
  for it in changes {
    later = changes.filter(other => other.start != it.start and not @precedes(other, it))
    choice = @choice_after(it, later, topic, headed)
    adds = topic == :unit and it.change.is_a_promotion
    @holds.push(Hold { topic, choice, start: it.start, end: it.end, adds })
  }
}

fn Course.precedes(self, one: Told, other: Told) -> Bool {
  one.start is some(first)
    and other.start is some(second)
    and turns.is_before(@turns, first, second)
}

// The `last` change may say what came after it, and so may any of the `later` ones that could be
// the next. Where none does, the heading says, unless it gives the other side of a change.
fn Course.choice_after(
  self,
  last: read Told?,
  later: [Told],
  topic: Topic,
  headed: Headed,
) -> Choice {
  next = later.filter(it => not later.any(other => @precedes(other, it)))
  var choice = Choice { said: last?.after(topic) else Givens {} }
  is_told = not choice.said.is_empty()
    or (not next.is_empty() and next.all(it => not it.before(topic).is_empty()))
  for it in next { choice.said.add(it.before(topic)) }

  unknown = later.first_where(it => it.leads_to_the_heading(topic, headed))?.unknown(topic)
    else if last?.leaves_the_heading(topic, headed) == true { last?.unknown(topic) } else { none }
  if not is_told and unknown is some(work) { choice.said.add(work) }

  // "From med-surg to the ER" leaves an ICU in the heading unaccounted for.
  is_passed_over = topic == :unit
    and last is none
    and not (headed.units.is_empty() or headed.gives(topic, choice.said))
    and next.all(it => not it.after(topic).is_empty())
  choice.is_as_headed = unknown is none and (is_passed_over or not is_told)
  choice
}

fn drop_its_change(edit note: Clause, told: [Told]) {
  change = told.first_where(it => it.line.is_at(note))?.change else return
  used = change.before.plus(change.after)
  note.terms.retain(it => not used.terms.has(it))
  note.hours.retain(it => not used.hours.any(one => one.place == it.place))
}

// Several words for the same hours come to one range, as "part-time, 0.5 FTE" does.
fn on(topic: Topic, work: Work) -> Givens {
  match topic {
    :unit => Givens { terms: given.as_written(work.terms.filter(is_a_unit)) }
    :title => Givens { terms: given.as_written(work.terms.filter(it => not is_a_unit(it))) }
    :hours => {
      load = hours.combine(work.hours.map(it => it.value)) else return Givens {}
      Givens {
        hours: work.hours.map(it => Given { value: Hours { load }, source: :written(it.text) }),
      }
    }
  }
}

fn Told.before(self, topic: Topic) -> Givens { on(topic, @change.before) }

fn Told.after(self, topic: Topic) -> Givens { on(topic, @change.after) }

fn Told.speaks_of(self, topic: Topic) -> Bool {
  not (@before(topic).is_empty() and @after(topic).is_empty())
}

// Then the heading may give only how the job ended, and not how it began.
fn Told.leads_to_the_heading(self, topic: Topic, headed: Headed) -> Bool {
  match topic {
    :unit => @change.is_a_move and headed.gives(topic, @after(topic))
    :title => @change.is_a_new_rn and (headed.job.has(:nurse) or not headed.job.has(:other_role))
    :hours => headed.gives(topic, @after(topic))
  }
}

// Then the heading doesn't say what came next. "Started in the ICU" needn't mean that anything did.
fn Told.leaves_the_heading(self, topic: Topic, headed: Headed) -> Bool {
  (@change.opener == :change or @change.when is :until(_)) and headed.gives(topic, @before(topic))
}

fn Headed.gives(self, topic: Topic, work: Givens) -> Bool {
  match topic {
    :unit => work.terms.any(it => it.value is :unit(unit) and @units.has(unit))
    :title => work.terms.any(it => @job.has(it.value))
    // "Part-time" and "0.5 FTE" may well be the same hours.
    :hours => work.hours.any(it => {
      shared = it.value.load.overlap(@load)
      shared == it.value.load or (shared == @load and it.value.load == hours.part_time.load)
    })
  }
}

// "Started in med-surg" is a doubt only until the unit is known to have changed.
fn Told.doubt(self, topic: Topic, headed: Headed) -> Hold {
  (before, after) = (@before(topic), @after(topic))
  is_half_told = (before.is_empty() and @leads_to_the_heading(topic, headed))
    or (after.is_empty() and @leaves_the_heading(topic, headed))
  if is_half_told {
    return Hold { topic, choice: Choice { said: @unknown(topic) }, is_undated: true }
  }

  var said = before
  said.add(after)
  Hold { topic, choice: Choice { said }, is_undated: not after.is_empty() }
}

// All that the work could have been, on the side of the change that it says nothing of.
fn Told.unknown(self, topic: Topic) -> Givens {
  source = given.Source.left_open(@line.text)
  match topic {
    :unit => Givens { terms: specialty.nursing.map(it => Given { value: Term.unit(it), source }) }
    :title => Givens { terms: [Term.nurse, :other_role].map(value => Given { value, source }) }
    :hours => Givens { hours: [Given { value: hours.any_hours, source }] }
  }
}

pub fn Course.phases(self) -> List<Phase> {
  if @turns.is_empty() { return [Phase { period: @period, versions: @versions(0) }] }

  in_order = @turns.sorted_by(it => (it.months.low, it.months.high))
  names = keys.of(in_order.map(it => copy it.words))
  Range(0, @turns.size).values().filter_map(count => Phase {
    period: try turns.part_of(try @period, @turns, count),
    versions: @versions(count),
    label: turns.label(@turns, count),
    name: names[max(0, count - 1)],
    is_first: count == 0,
    line: in_order.get(count - 1)?.line,
  })
}

// Whether it may still hold once the first `count` turns have come.
fn Course.may_hold(self, hold: Hold, count: Int) -> Bool {
  if hold.is_undated { return true }
  if hold.start is some(start) and not turns.may_have_come(@turns, start, count) { return false }
  if hold.end is some(end) and turns.has_come(@turns, end, count) { return false }
  not @holds.any(other => {
    other.topic == hold.topic
      and not other.adds
      and other.start is some(start)
      and turns.has_come(@turns, start, count)
      and not (other.end is some(end) and turns.may_have_come(@turns, end, count))
      and (hold.start.map(own => turns.is_before(@turns, own, start)) else true)
  })
}

// Each way in which the job could be plainly written, once the first `count` turns have come.
fn Course.versions(self, count: Int) -> List<Chain> {
  var jobs: List<Version> = [@job]
  for topic in Topic.all {
    choices =
      @holds.filter(it => it.topic == topic and @may_hold(it, count)).map(it => copy it.choice)
    var said = Givens {}
    for choice in choices {
      said.add(choice.said)
      if @implied_title(choice.said, count) is some(title) { said.terms.push(title) }
    }

    jobs = (if choices.any(it => it.is_as_headed) { copy jobs } else { [] })
      + if said.is_empty() { [] } else { jobs.map(it => retold(it, topic, said)) }
  }

  // Many come to the same, and would multiply with each position that's under this one.
  all = @aboves(count).flat_map(above => jobs.map(own => Chain { own, above }))
  all.group_by(it => outcome(it.own, it.above)).values().map(alike => copy alike[0])
}

// Just "nurse" is an RN's title once she's an RN. Until then it stands beside the heading's title,
// as it does in "LPN Charge Nurse".
fn Course.implied_title(self, said: Givens, count: Int) -> Given<Term>? {
  if ranks.title_in(said.terms.filter(it => it.value is not :unit(_))) != :nurse { return none }
  if @is_an_rn_after(count) { return an_rn }
  match try ranks.title_of(@job, @over[0].aboves[0]) {
    :rn => an_rn
    :other => not_an_rn
    :nurse => none
  }
}

fn Course.is_an_rn_after(self, count: Int) -> Bool {
  start = @period.map(it => turns.part_of(it, @turns, count)?.start) else none
  @job.was_an_rn_in(start) or @holds.any(it => {
    ranks.is_surely_an_rns(it.choice.said.terms)
      and not it.is_undated
      and (it.start.map(turn => turns.has_come(@turns, turn, count)) else true)
  })
}

fn Course.aboves(self, count: Int) -> List<List<Version>> {
  last = @over.size - 1
  Range(0, last)
    .values()
    .filter(at => {
      @period is none
        or ((at == 0 or turns.may_have_come(@turns, at - 1, count))
          and (at == last or not turns.has_come(@turns, at, count)))
    })
    .flat_map(at => copy @over[at].aboves)
}

pub fn outcome(job: Version, above: [Version]) -> (List<Specialty>, Range) {
  (mapping.map(job, above).possible, weighting.weigh(job, above).load)
}

fn retold(job: Version, topic: Topic, said: Givens) -> Version {
  if topic == :hours { return weighting.with_hours(job, said.hours) }
  var version = copy job
  for edit line in version.heading {
    line.terms.retain(it => match it.value {
      :unit(_) | :aside(_) => topic != :unit
      :nurse | :other_role => topic != :title
      else => true
    })
  }

  version.given.add(said)
  version
}
