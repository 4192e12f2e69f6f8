// Runs the stages, and turns what they find into a history that the rules can count.
import ../rules/history { History }
import ../rules/job { Job }
import ../rules/range { Range }
import ../wording/clause { Clause }
import ../wording/lines
import ./corrections { Correction, Dates, Fix }
import ./describing {
  Description, LeftOut, as_counted, description_of, descriptions_of, left_out_of, new_parts,
  whole_descriptions,
}
import ./drafting { Draft, begin_with, drafts_of }
import ./entry { Entry }
import ./finding { Findings, Reason, Skipped }
import ./job_ends
import ./keys
import ./naming
import ./nesting { Arranged, Nesting }
import ./overruling { Corrected }
import ./parts { Cut }
import ./passages { Passage }
import ./position { Position, Undated }
import ./reinstating { Aside }

// `positions` has one item for each of the history's jobs, in the same order. `descriptions` has
// one for each entry, even if it's left out, and one for the whole of each job that's split.
// `as_read` has the same with no corrections.
pub type Conversion {
  pub readonly history: History,
  pub readonly positions: List<Position>,
  pub readonly undated: List<Undated>,
  pub readonly skipped: List<Skipped>,
  pub readonly entries: List<Entry>,
  pub readonly left_out: List<LeftOut> = [],
  pub readonly descriptions: List<Description> = [],
  pub readonly as_read: List<Description> = [],
}
  claim @positions.size == @history.jobs.size
  claim every later in 0..@positions.size {
    every earlier in 0..later { @positions[earlier].key != @positions[later].key }
  }

// A history as it's found, before any job is split or corrected. `findings` has the entries as they
// were written, and `jobs` has them as they nest.
data Found { findings: Findings, asides: List<Aside>, jobs: Arranged }

// A history as it's counted with no corrections. The drafts have their final keys.
data Written { entries: List<Entry>, drafts: List<Draft>, descriptions: List<Description> }

pub fn convert(text: Str, this_month: Int, corrections: [Correction] = []) -> Conversion {
  // No position is lost in being split. Whole or in parts, each that was read or counted is among
  // the entries, unless it's listed as left out.
  spec said = lines.clauses(text, this_month)
  claim if corrections.is_empty() {
    every job in as_found(said).jobs.entries { has_part_of(result.entries, job) }
  } else {
    result.accounts_for(corrected(as_found(said), said, corrections, this_month).1)
  }

  // Every position that was found or counted, and not left out, is in the figures or is listed as
  // needing dates.
  claim every entry in result.entries { result.lists(entry.line()) }
  claim every entry in result.entries { result.has_position(entry.key, entry.job_key()) }
  claim result.positions.size + result.undated.size >= result.entries.size

  clauses = lines.clauses(text, this_month)
  found = as_found(clauses)
  written = as_written(found, this_month)
  if not corrections.is_empty() {
    return as_corrected(found, written, clauses, corrections, this_month)
  }

  Written { entries, drafts, descriptions } = take written
  Conversion {
    ..assemble(drafts, Findings {
      skipped: still_skipped(found.findings.skipped, entries),
      entries,
    }),
    descriptions: copy descriptions,
    as_read: descriptions,
  }
}

spec fn has_part_of(entries: [Entry], job: Entry) -> Bool {
  any it in entries { it.is_of(job) }
}

spec fn Conversion.accounts_for(self, jobs: Corrected) -> Bool {
  every job in jobs.kept.entries {
    has_part_of(@entries, job) or any it in @left_out { it.position.job_key == job.job_key() }
  }
}

fn as_found(clauses: [Clause]) -> Found {
  var findings = finding.find(clauses)
  var asides = reinstating.asides(findings.skipped)
  var jobs = Arranged(job_ends.apply(findings.entries))
  naming.name(edit findings, edit jobs, edit asides)
  Found { findings, asides, jobs }
}

fn as_written(found: Found, this_month: Int) -> Written {
  claim every job in found.jobs.entries { has_part_of(result.entries, job) }
  claim begin_with(result.drafts, result.entries)

  cut = parts.cut(found.jobs, [], this_month)
  Arranged { entries, nested } = cut.arranged([])
  named = drafts_of(entries, nested)
  unique = keys.of(named.map(it => copy it.position.key))
  drafts = List.filled_by(named.size, at => named[at].with_key(unique[at]))
  descriptions = descriptions_of(drafts, entries, nested) + whole_descriptions(cut)
  Written { descriptions, entries, drafts }
}

// Gives the findings with what's been counted since, and the whole jobs as they're corrected.
fn corrected(
  found: Found,
  clauses: [Clause],
  all: [Correction],
  this_month: Int,
) -> (Findings, Corrected) {
  counted = reinstating.apply(found.findings, found.asides, all, clauses)
  (copy counted, overruling.apply(counted.entries, found.findings.entries, all, this_month))
}

fn as_corrected(
  found: Found,
  written: Written,
  clauses: [Clause],
  all: [Correction],
  this_month: Int,
) -> Conversion {
  claim result.accounts_for(corrected(found, clauses, all, this_month).1)
  claim every entry in result.entries { result.lists(entry.line()) }
  claim every entry in result.entries { result.has_position(entry.key, entry.job_key()) }
  claim result.positions.size + result.undated.size >= result.entries.size

  (counted, Corrected { kept: jobs, whole, left_out }) = corrected(found, clauses, all, this_month)
  cut = parts.cut(jobs, all, this_month)
  (kept, every_part) = (cut.arranged(cut.left_out), cut.arranged([]))
  parts_left_out = nesting.places(every_part.entries, it => cut.left_out.has(it.key))
  gone = parts_left_out.map(at => left_out_of(at, every_part))

  // Each job's first part is either kept or gone.
  prove every at, job in cut.jobs.entries {
    has_part_of(kept.entries, job) or any it in gone { it.position.job_key == job.job_key() }
  } by {
    first = cut.parts[at][0]
    prove every_part.entries.has(first)
    if cut.left_out.has(first.key) and every_part.entries.find(first) is some(index) {
      prove parts_left_out.has(index)
      if parts_left_out.find(index) is some(place) { prove gone[place].position.is_for(first) }
    } else {
      prove kept.entries.has(first)
    }
  }

  drafts = drafts_of(kept.entries, kept.nested).map(it => it.with_key(it.key_in(written.drafts)))
  Conversion {
    ..assemble(drafts, Findings {
      entries: kept.entries,
      skipped: still_skipped(counted.skipped, cut.jobs.entries),
    }),
    left_out: left_out.map(at => left_out_of(at, whole)) + gone,
    descriptions: descriptions_of(drafts, kept.entries, kept.nested)
      + whole_descriptions(cut)
      + left_out.map(at => description_of(at, whole))
      + parts_left_out.map(at => description_of(at, every_part)),
    as_read: written.descriptions
      + as_counted(counted.entries, found.asides, this_month)
      + new_parts(every_part, written.entries),
  }
}

// A change that dates a part of a job has been counted after all.
fn still_skipped(skipped: [Skipped], entries: [Entry]) -> List<Skipped> {
  used = entries.flat_map(it => copy it.dated_changes)
  skipped.filter(it => not used.any(line => line.is_at(it.clause)))
}

pub fn Conversion.description(self, key: Str) -> read Description? {
  @descriptions.first_where(it => it.position.entry_key == key)
}

pub fn Conversion.description_as_read(self, key: Str) -> read Description? {
  @as_read.first_where(it => it.position.entry_key == key)
}

// The months in which the job at `at` may have ended. A part is counted as lasting until the next
// takes over, and so ends just before that starts. `history` may have had some answers since.
pub fn Conversion.end_of(self, at: Int, history: History) -> Range {
  end = history.jobs[at].end
  next = history.placements[at].first_where(it => @positions[it].job_key == @positions[at].job_key)
    else return end
  start = history.jobs[next].start
  Range(min(end.low, start.low - 1), min(end.high, start.high - 1))
}

// All that was set aside or left out and has dates, in the order of its lines.
pub fn Conversion.passages(self) -> List<Passage> {
  (passages.of(@skipped) + @left_out.filter_map(it => copy it.passage)).sorted_by(it => it.line)
}

spec fn Conversion.lists(self, line: Size) -> Bool {
  (any it in @positions { it.line == line }) or (any it in @undated { it.position.line == line })
}

spec fn Conversion.has_position(self, source: Text, job: Text) -> Bool {
  (any it in @positions { it.entry_key == source and it.job_key == job })
    or (any it in @undated {
      it.position.entry_key == source and it.position.job_key == job
    })
}

fn assemble(drafts: [Draft], take findings: Findings) -> Conversion {
  // Each position is either counted, beside its own job, or listed as needing dates.
  spec dated = range_list(0, drafts.size).filter(at => drafts[at].job is not none)
  spec others = range_list(0, drafts.size).filter(at => drafts[at].job is none)
  claim result.positions.size == dated.size and result.undated.size == others.size
  claim every index, at in dated {
    drafts[at].job == result.history.jobs[index] and drafts[at].became(result.positions[index])
  }

  claim every index, at in others { drafts[at].became(result.undated[index].position) }

  claim result.positions.size + result.undated.size == drafts.size
  claim every draft in drafts { result.lists(draft.position.line) }
  claim every draft in drafts {
    result.has_position(draft.position.entry_key, draft.position.job_key)
  }

  claim result.entries == old findings.entries

  // Leaving out the undated doesn't part a placement from its agency.
  claim every index, at in dated {
    result.history.tree.follows(
      index,
      if drafts[at].parent is some(agency) { dated.find(agency) } else { none },
    )
  }

  unique = keys.settled(drafts.map(it => copy it.position.key))
  var jobs = List<Job>()
  var positions = List<Position>()
  var undated = List<Undated>()
  var sources = List<Int>()
  for at, draft in drafts {
    invariant sources == range_list(0, at).filter(it => drafts[it].job is not none)
    invariant jobs.size == sources.size and positions.size == sources.size
    invariant every index, source in sources {
      0 <= source < at
        and drafts[source].job == jobs[index]
        and drafts[source].became(positions[index])
        and positions[index].key == unique[source]
    }

    invariant undated.size == range_list(0, at).filter(it => drafts[it].job is none).size
    invariant every index, source in range_list(0, at).filter(it => drafts[it].job is none) {
      drafts[source].became(undated[index].position)
    }

    invariant every later in 0..positions.size {
      every earlier in 0..later { positions[earlier].key != positions[later].key }
    }

    position = Position { ..draft.position, key: unique[at] }
    if draft.job is some(job) {
      jobs.push(job)
      positions.push(position)
      sources.push(at)
    } else {
      undated.push(Undated { position, runs_backward: draft.has_dates })
    }
  }

  agencies = sources.map(at => sources.find(try drafts[at].parent))
  Findings { entries, skipped } = take findings
  Conversion { history: History(jobs, agencies), positions, undated, skipped, entries }
}
