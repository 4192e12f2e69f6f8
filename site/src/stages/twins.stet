// Finds the part-time jobs that may only be another job under a second title.
import ../rules/tree { Tree }
import ../wording/clause { Clause, is_in }
import ../wording/hours
import ../wording/names
import ../wording/terms
import ../wording/title_words
import ../wording/tokens { is_among }
import ./entry { Entry }
import ./nesting
import ./position { Position }
import ./segment { Segment }

data PartTimeJob { at: Int, segment: Segment, position: Position, employer: Employer }

// Gives, for each segment, the job that it may be a part of. `positions` has one for each segment.
pub fn find(segments: [Segment], positions: [Position], tree: Tree) -> List<Int?> {
  claim result.size == segments.size

  part_time = List.filled_by(segments.size, at => at).filter_map(at => {
    position = positions[at]
    if not is_work(position) or position.weight.load == hours.full_time { return none }
    chain = ([at] + tree.above[at]).map(it => copy segments[it].entry)
    PartTimeJob { at, segment: segments[at], position, employer: try employer_of(chain) }
  })

  var originals = List<Int?>.filled(segments.size, none), kept = List<PartTimeJob>()
  for job in part_time.sorted_by(it => turn(it, tree)) {
    if originals[job.at] is not none { continue }
    original = kept.first_where(it => may_include(it, job, tree))?.at else {
      kept.push(job)
      continue
    }

    for part in [job.at] + tree.descendants(job.at) {
      if is_work(positions[part]) { originals[part] = original }
    }
  }

  originals
}

fn is_work(position: Position) -> Bool {
  position.kind == :job and position.mapping.possible != [:not_nursing]
}

// The longest comes first. Of two with the same dates, it's the one that tells more against the
// least. The words settle a tie, so that the order of the list doesn't.
fn turn(job: PartTimeJob, tree: Tree) -> (List<Int>, Text) {
  period = job.segment.whole_period()
  (
    [
      -(period?.months().count() else 0),
      -(period?.possible_lengths()?.low else 0),
      tree.depth(job.at),
      job.position.weight.load.low,
      -tree.descendants(job.at).size,
    ],
    job.segment.entry.text(),
  )
}

// A spell already takes its months from the job that it's under.
fn may_include(outer: PartTimeJob, inner: PartTimeJob, tree: Tree) -> Bool {
  (one, other) = (outer.position, inner.position)
  has_its_hours = one.weight.load == other.weight.load
    or (one.weight.base_load == other.weight.base_load and one.weight.base_load != hours.full_time)
  has_its_unit = one.mapping.possible.size == other.mapping.possible.size
    and one.mapping.possible.all(it => other.mapping.possible.has(it))

  has_its_hours
    and has_its_unit
    and outer.employer.is_same_as(inner.employer)
    and not (tree.is_under(inner.at, outer.at) or tree.is_under(outer.at, inner.at))
    and outer.segment.entry.key != inner.segment.entry.key
    and inner.segment.period() is some(dates)
    and nesting.holds(outer.segment.whole_period() else return false, dates)
    and nesting.shared_months(outer.segment.period() else return false, dates) > 0
}

// "Mercy Medical Center" has the name "mercy", and the kind "med".
data Employer { name: Text = "", kind: Text = "" }

// "Mercy" is short for "Mercy Hospital".
fn Employer.is_same_as(self, other: Employer) -> Bool {
  @name == other.name and (@kind == other.kind or @kind.is_empty() or other.kind.is_empty())
}

// The nearest hospital that a job or those that it's under name, or else the nearest name.
fn employer_of(chain: [Entry]) -> Employer? {
  all = chain.flat_map(it => it.heading.flat_map(employers_in))
  all.first_where(it => not it.kind.is_empty()) else all.first()
}

fn employers_in(line: Clause) -> List<Employer> {
  all = tokens.of(line.title)
  known = tokens.find_all(all, at => terms.read(all, at))
  agencies = names.of_agencies(line.title, all, [])
    + known.filter(it => it.value is :named_agency(_)).map(it => it.span())

  names.runs(line.title, all).filter_map(run => {
    if run.values().any(at => is_in(agencies, at)) { return none }
    var employer = Employer {}
    for at in run.values() {
      (word, term) = (all[at].text, known.first_where(it => it.span().has(at)))
      if term?.value is some(:facility | :childrens) {
        if term?.first == at { employer.kind.add(word.first_chars(3)) }
      } else if term?.value is none | some(:letters) and all[at].kind == :word {
        if not is_among(word, title_words.not_in_a_name) { employer.name.add(word) }
      }
    }

    if employer == Employer {} { none } else { employer }
  })
}
