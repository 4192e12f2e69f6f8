// Lays the recruiter's corrections over the entries, so that the later stages read them as if the
// history had plainly said so.
import ./corrections { Correction, Topic }
import ./entry { Entry }
import ./finding { Findings }
import ./nesting { Nesting }

// Each entry has the corrections that were used on it.
pub data Corrected { findings: Findings, nested: Nesting }

// `nested` is how the entries nest as they were read.
pub fn apply(take findings: Findings, nested: Nesting, all: [Correction]) -> Corrected {
  // These come after the nesting, so that they never change what's under what.
  for edit entry in findings.entries {
    if entry.is_only_a_leave() { continue }
    correct(edit entry, :specialty, all)
    correct(edit entry, :hours, all)
  }

  Corrected { findings, nested }
}

fn correct(edit entry: Entry, topic: Topic, all: [Correction]) {
  if corrections.find(all, entry.key, topic) is some(change) { entry.changes.push(change) }
}
