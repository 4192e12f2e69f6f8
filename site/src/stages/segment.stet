// A job once the changes within it have been followed: all of it, or one of its parts.
import ../wording/clause { Clause }
import ../wording/period { Period }
import ./corrections { Fix, Topic }
import ./entry { Entry }
import ./nesting { Arranged, Nesting }
import ./version { Chain, Version }

pub data Segment {
  entry: Entry,  // This is the whole job, even in a part.
  part: Part? = none,
  rn_since: Int? = none,       // The month by which its job says that she was an RN.
  versions: List<Chain> = [],  // There are none with no change in it or in what it's under.
  dated_changes: List<Clause> = [],
  has_undated_change: Bool = false,
}

// `words` and `line` are those of the change that begins it.
pub data Part {
  key: Text,
  label: Text,
  words: Text,
  line: Size?,
  dates: Period,
  dates_as_read: Period,
  job_date_words: Text?,  // There are none once its own dates or its job's are corrected.
  whole: Period,          // From its job's first part through the last.
  fixes: List<Fix> = [],
}

// Some segments, and how they nest.
pub data Segmented { segments: List<Segment>, nested: Nesting }

// For jobs whose changes are of no account, since they're left out.
pub fn Segmented.unsplit(take jobs: Arranged) -> Segmented {
  Arranged { entries, nested } = take jobs
  Segmented { segments: entries.map(entry => Segment { entry }), nested }
}

// There's none if a correction has left it no months.
pub fn Part.period(self) -> Period? {
  if @dates.possible_lengths() is none { none } else { @dates }
}

pub fn Segment.key(self) -> Str {
  if @part is some(part) { part.key } else { @entry.key }
}

pub fn Segment.line(self) -> Size { @part?.line else @entry.line() }

pub fn Segment.period(self) -> Period? {
  if @part is some(part) { part.period() } else { @entry.period() }
}

pub fn Segment.whole_period(self) -> Period? { @part?.whole else @entry.period() }

// A part's are only those that were made to it.
pub fn Segment.fixes(self) -> [Fix] {
  if @part is some(part) { part.fixes } else { @entry.fixes }
}

pub fn Segment.is_corrected_in(self, topic: Topic) -> Bool { corrections.has(@fixes(), topic) }

pub fn Segment.title(self) -> Text { @labeled(@entry.title()) }

pub fn Segment.text(self) -> Text { @labeled(@entry.text()) }

fn Segment.labeled(self, name: Str) -> Text {
  if @part is some(part) { "{name}, {part.label}" } else { name }
}

// The version that takes no notice of any change.
pub fn Segment.plain_version(self) -> Version {
  var plain = Version.of(@entry, rn_since: @rn_since)
  if @part is some(part) {
    plain.fixes = part.fixes
    plain.start = part.period()?.start
  }

  plain
}

// Each way in which it could be plainly written. A part's own corrections come before any that were
// made to the whole job.
pub fn Segment.versions_under(self, above: [Segment]) -> List<Chain> {
  if @versions.is_empty() {
    return [Chain { own: @plain_version(), above: above.map(it => it.plain_version()) }]
  }

  part = @part else return @versions
  @versions.map(it => Chain { ..it, own: Version { ..it.own, fixes: part.fixes + it.own.fixes } })
}
