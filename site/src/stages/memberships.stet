// Tells a membership, or a seat on a committee, from a job.
import ../wording/clause { Clause, is_lowercase }
import ../wording/tokens { Token, is_among, is_at }

// These are never part of an employer's name, as "association" may be.
pub const seat_words = "member membership committee committees"

const words = "{seat_words} association associations society societies council councils"

// Whether a heading has one of the words and no RN's title. A duty that has lost its bullet may be
// the first of its lines, if it `is_after_a_job`, or the last. One that `is_redated` has its
// dates from a correction.
pub fn is_membership(
  heading: [Clause],
  is_after_a_job: Bool = false,
  is_redated: Bool = false,
) -> Bool {
  if not heading.any(it => it.says(words)) or heading.any(has_rn_title) { return false }
  dated_at = heading.find_where(it => it.is_dated()) else 0
  job = heading.filter(it => not it.says(words))
  for at, line in heading {
    if not line.says(words) { continue }
    is_duty = if at == dated_at {
      ends_in_a_duty(line, is_redated)
    } else if at > dated_at {
      job.any(it => it.has_unit() or it.has(:facility) or it.has_agency())
        or (is_worded_as_a_duty(line) and job.any(it => not it.title.is_empty()))
    } else {
      at == 0
        and is_after_a_job
        and job.any(it => it.has_unit() or (is_worded_as_a_duty(line) and not it.title.is_empty()))
    }

    if not is_duty { return true }
  }

  false
}

fn has_rn_title(line: Clause) -> Bool {
  if not line.has_rn_title() { return false }
  all = tokens.of(line.title)
  for at in 0..all.size {
    if is_at(all, at, "rn") or (is_at(all, at, "nurse") and not is_in_a_name(all, at)) {
      return true
    }
  }

  not line.says("nurse")  // It's written as "R.N."
}

// As "Nurse" is in "Nurse Practice Council" or "Association of Nurse Practitioners".
fn is_in_a_name(line: [Token], at: Int) -> Bool {
  if is_at(line, at - 2, "association society") and is_at(line, at - 1, "of") { return true }
  if is_at(line, at - 1, "registered") { return false }
  rest = line[at + 1..]
  name = rest[..rest.find_where(it => it.kind != :word) else rest.size]

  // With no word for a member, "Visiting Nurse Association" may be an employer.
  is_a_member = line.any(it => is_among(it.text, seat_words))
  is_at(
    name,
    name.size - 1,
    if is_a_member { words } else { "committee committees council councils" },
  ) and not name.any(it => is_among(it.text, "and at for on with"))
}

// As "Member" or "Emergency Nurses Association" is, on a line of its own.
pub fn is_title(line: Clause) -> Bool {
  line.says(words) and not (has_rn_title(line) or is_worded_as_a_duty(line))
}

fn is_worded_as_a_duty(line: Clause) -> Bool {
  line.unknown_words()
    .any(word => is_lowercase(word) and not is_among(word, "{words} of the and for on"))
}

// As in "She worked in the ICU in 2020, and was a member of the sepsis committee", or "Went
// part-time in 2020 to chair a council". Dates that were corrected are taken for the job's.
fn ends_in_a_duty(line: Clause, is_redated: Bool) -> Bool {
  word = tokens.of(line.text).first_where(it => is_among(it.text, words))?.start else return false
  before = line.text[..word]
  is_after_a_job = line.terms.any(term => {
    between = before.cut_text(term.text).1 else ""
    is_told = line.says("worked") or line.periods.any(it => before.contains(it.text))
    term.value is :unit(_) | :facility
      and (is_redated
        or line.periods.any(it => between.contains(it.text))
        or (is_told and ["; ", ". ", " and "].any(stop => between.contains(stop))))
  })

  is_worded_as_a_duty(line) and (is_after_a_job or line.hours.any(it => before.contains(it.text)))
}

// As "Professional Organizations" does. It isn't part of the first one's heading.
pub fn heads_a_list(line: Clause) -> Bool {
  topics = "organizations associations societies committees leadership involvement activities"
  line.says(topics)
    and not line.is_dated()
    and line.words.all(word => is_among(word, "{topics} professional nursing community and"))
}
