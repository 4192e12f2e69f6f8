// A whole position as it's written: the lines that head it, and the notes under them. It becomes a
// `Segment`, or several, once its changes have been followed.
import ../rules/range { Range }
import ../wording/clause { Clause, Quote }
import ../wording/period { Period }
import ../wording/terms
import ../wording/tokens { Token }
import ../wording/vocabulary { Term }
import ./corrections { Fix, Topic }

// A heading with two periods gives two entries, which differ in their `dates`.
pub data Entry {
  heading: List<Clause>,
  notes: List<Clause> = [],
  possible_notes: List<Clause> = [],  // These follow a leave or a spell, and may be the job's.
  dates: Dating? = none,
  lists_hospitals: Bool = false,     // That makes it an agency, whatever its name.
  is_placed_by_dates: Bool = false,  // Nothing else says that it's its agency's.
  skipped_to: Size = 0,              // Lines that were set aside right below it leave no gap.
  key: Text = "",                    // A correction finds it by this.
  fixes: List<Fix> = [],             // The corrections that are in use on it.
} where heading.size > 0

pub type Dating = written(Quote<Period>) | corrected(Period)

pub fn Dating.period(self) -> Period {
  match self {
    :written(quote) => quote.value
    :corrected(period) => period
  }
}

// There's none for dates that were corrected.
pub fn Dating.quote(self) -> read Quote<Period>? {
  if self is :written(quote) { quote } else { none }
}

// The entry for a heading's first period.
pub fn Entry.new(heading: [Clause]) -> Entry {
  Entry {
    heading,
    dates: heading.flat_map(it => copy it.periods).first().map(it => Dating.written(it)),
  }
}

// An entry for each of the heading's periods, or just this one if it has none.
pub fn Entry.spells(self) -> List<Entry> {
  periods = @heading.flat_map(it => copy it.periods)
  if periods.is_empty() {
    [copy self]
  } else {
    periods.map(it => Entry { ..self, dates: :written(it) })
  }
}

pub fn Entry.line(self) -> Size { @heading[0].line }

pub fn Entry.has_a_transition(self) -> Bool {
  [@notes[..], @possible_notes].any(lines => lines.any(it => it.transition is not none))
}

pub fn Entry.last_line(self) -> Size {
  max(max(@skipped_to, @notes.last()?.last_line else 0), @heading[@heading.size - 1].last_line)
}

pub fn Entry.depth(self) -> Size { @heading[0].depth }

pub fn Entry.text(self) -> Text { @heading.map(it => copy it.text).join(" ") }

pub fn Entry.title(self) -> Text {
  titles = @heading.map(it => copy it.title).filter(title => not title.is_empty())
  if titles.is_empty() { return "The job on line {@heading[0].line}" }
  title = titles.join(", ")
  initial = title.first_chars(1)
  "{initial.upper_ascii()}{title[initial.size..]}"
}

// Whether the headings say the same, whatever their order, their marks and their way with dates.
pub fn Entry.is_same_as(self, other: Entry) -> Bool {
  @periods() == other.periods()
    and @loads() == other.loads()
    and (@dates is not none or @length()?.value == other.length()?.value)
    and @sorted_words() == other.sorted_words()
}

fn Entry.periods(self) -> List<Period> {
  @heading.flat_map(it => it.periods.map(dates => dates.value))
}

fn Entry.loads(self) -> List<Range> {
  @heading.flat_map(it => it.hours.map(hours => hours.value.load))
}

fn Entry.sorted_words(self) -> List<Text> {
  @heading
    .flat_map(it => tokens.of(it.title))
    .filter(it => it.kind != :mark)
    .map(it => copy it.text)
    .sorted()
}

pub fn Entry.has(self, term: Term) -> Bool { @heading.any(it => it.has(term)) }

pub fn Entry.has_unit(self) -> Bool { @heading.any(it => it.has_unit()) }

pub fn Entry.has_role(self) -> Bool { @heading.any(it => it.has_role()) }

pub fn Entry.has_rn_title(self) -> Bool { @heading.any(it => it.has_rn_title()) }

pub fn Entry.has_title(self) -> Bool { @has_role() or @has_rn_title() }

pub fn Entry.has_only_its_sections_title(self) -> Bool {
  not (@heading[0].section_titles.is_empty() or @has_title())
}

pub fn Entry.has_agency(self) -> Bool { @lists_hospitals or @heading.any(it => it.has_agency()) }

pub fn Entry.has_hospital(self) -> Bool { @has(:facility) or @has(:childrens) }

// A staffing firm may have a hospital's word in its name, as "Regional Staffing Partners" has.
pub fn Entry.is_at_a_facility(self) -> Bool {
  facilities = @heading.flat_map(it => it.terms.filter(term => term.value == :facility))
  not (facilities.is_empty()
    or (@says("staffing") and facilities.all(it => it.text.lower_ascii() == "regional")))
}

// With an RN's title too, it may be a job that had a leave in it.
pub fn Entry.is_only_a_leave(self) -> Bool { @has(:leave) and not @has(:nurse) }

pub fn Entry.has_hours(self) -> Bool { @heading.any(it => not it.hours.is_empty()) }

pub fn Entry.says(self, choices: Str) -> Bool { @heading.any(it => it.says(choices)) }

pub fn Entry.length(self) -> Quote<Range>? {
  if @is_corrected_in(:dates) { return none }
  @heading.filter_map(it => copy it.length).first()
}

// Whether its title is no more than "ICU" or "then ICU RN", and so names no employer of its own.
pub fn Entry.names_only_a_unit(self) -> Bool {
  title = tokens.of(@title())
  named =
    tokens.find_all(title, at => terms.read(title, at)).filter(it => it.value is :unit(_) | :nurse)
  @has_unit() and named.sum(it => word_count(title[it.first..it.next])) == word_count(title)
}

fn word_count(part: [Token]) -> Int { part.count(it => it.kind == :word) }

pub fn Entry.agency_names(self) -> List<Text> {
  @heading.flat_map(it => it.terms.filter_map(term => if term.value is :named_agency(name) {
    some(copy name)
  } else {
    none
  }))
}

// Days with no year say no more of when it was than no dates do.
pub fn Entry.is_undated(self) -> Bool { @dates?.period().shape is none | some(:yearless) }

// What the dates and the length say together, or none if there are no dates that can be counted.
pub fn Entry.period(self) -> Period? {
  written = try @dates?.period()
  if written.possible_lengths() is none { return none }
  if @length() is some(length) { written.lasting(length.value) } else { written }
}

pub fn Entry.is_corrected_in(self, topic: Topic) -> Bool { corrections.has(@fixes, topic) }

// The key of what it was put under.
pub fn Entry.picked_parent(self) -> Text? {
  for fix in @fixes {
    if fix is :under(key) { return key }
  }

  none
}

// With an RN's title too, it's a job once its place has been corrected.
pub fn Entry.nests_as_a_leave(self) -> Bool {
  @has(:leave) and (@is_only_a_leave() or not @is_corrected_in(:place))
}
