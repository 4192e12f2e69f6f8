// Runs the stages, in this order:
//
// 1. wording/lines.stet cuts the text into clauses, and reads each by itself.
// 2. finding.stet gathers them into entries, and sets the rest aside.
// 3. nesting.stet puts each placement, spell and leave under its job.
// 4. reinstating.stet and overruling.stet lay any corrections over the entries, which nest again.
// 5. parts.stet splits each job at its changes, and corrects the parts.
// 6. drafting.stet gives each position its dates, its specialties from mapping.stet and its hours
//    from weighting.stet.
// 7. conversion.stet assembles the history that the rules count.
import ../wording/clause { Clause }
import ../wording/lines
import ./conversion { Conversion, Drafted }
import ./corrections { Correction }
import ./describing { Selection }
import ./drafting { Draft, begin_with }
import ./entry { Entry }
import ./finding { Findings, Skipped }
import ./job_ends
import ./naming
import ./nesting { Arranged }
import ./overruling { Corrected }
import ./parts { Cut }
import ./reinstating { Aside }
import ./segment { Segment }

// A history as it's found, before any job is split or corrected. `findings` has the entries as they
// were written, and `jobs` has them as they nest.
data Found { findings: Findings, asides: List<Aside>, jobs: Arranged }

// A history with corrections is drafted twice, since the page shows each beside what was read.
pub fn convert(text: Str, this_month: Int, made: [Correction] = []) -> Conversion {
  // No job is lost in being split. Each that was read or counted is there, whole or in parts,
  // unless it's listed as left out. `Conversion` says that what's there is listed.
  spec said = lines.clauses(text, this_month)
  claim if made.is_empty() {
    every job in find_and_nest(said).jobs.entries { has_part_of(result.segments, job) }
  } else {
    every job in correct(find_and_nest(said), said, made, this_month).1.kept.entries {
      has_part_of(result.segments, job) or lists(result.left_out, job)
    }
  }

  clauses = lines.clauses(text, this_month)
  found = find_and_nest(clauses)
  as_read = draft(parts.cut(found.jobs, [], this_month), found.findings.skipped)
  if made.is_empty() {
    descriptions = copy as_read.descriptions
    return Conversion(as_read, descriptions)
  }

  (counted, Corrected { kept, left_out }) = correct(found, clauses, made, this_month)
  cut = parts.cut(kept, made, this_month)
  now = draft(cut, counted.skipped, left_out, keys_from: as_read.drafts)
  Conversion(
    now,
    as_read.descriptions
      + describing.as_counted(counted.entries, found.asides, this_month)
      + describing.new_parts(cut, as_read.segments),
  )
}

spec fn has_part_of(segments: [Segment], job: Entry) -> Bool {
  any it in segments { it.entry == job }
}

spec fn lists(left_out: [describing.LeftOut], job: Entry) -> Bool {
  any it in left_out { it.position.job_key == job.key }
}

fn find_and_nest(clauses: [Clause]) -> Found {
  var findings = finding.find(clauses)
  var asides = reinstating.asides(findings.skipped)
  var jobs = Arranged(job_ends.apply(findings.entries))
  naming.name(edit findings, edit jobs, edit asides)
  Found { findings, asides, jobs }
}

// Gives the findings with what's been counted since, and the whole jobs as they're corrected.
fn correct(
  found: Found,
  clauses: [Clause],
  made: [Correction],
  this_month: Int,
) -> (Findings, Corrected) {
  counted = reinstating.apply(found.findings, found.asides, made, clauses)
  jobs = overruling.apply(counted.entries, found.findings.entries, made, this_month)
  (counted, jobs)
}

fn draft(
  cut: Cut,
  skipped: [Skipped],
  jobs_left_out: Selection? = none,
  keys_from: [Draft]? = none,
) -> Drafted {
  claim begin_with(result.drafts, result.segments)
  claim every job in cut.jobs.segments {
    if cut.is_of(cut.jobs.segments.map(it => it.entry)) {
      has_part_of(result.segments, job.entry)
        or (not cut.left_out.is_empty() and lists(result.left_out, job.entry))
    }
  }

  kept = cut.arranged(cut.left_out)
  parts_left_out = describing.parts_left_out(cut)
  drafts = drafting.of(kept, keys_from)
  Drafted {
    descriptions: describing.of(drafts, kept)
      + describing.split_jobs(cut)
      + describing.of_each(jobs_left_out)
      + describing.of_each(parts_left_out),
    left_out: describing.left_out(jobs_left_out) + describing.left_out(parts_left_out),
    skipped: still_skipped(skipped, cut.jobs.segments),
    drafts,
    segments: kept.segments,
  }
}

// A change that dates a part of a job has been counted after all.
fn still_skipped(skipped: [Skipped], segments: [Segment]) -> List<Skipped> {
  used = segments.flat_map(it => copy it.dated_changes)
  skipped.filter(it => not used.any(line => line.is_at(it.clause)))
}
