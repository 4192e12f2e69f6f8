// The form in which a position is corrected. It starts from what the page shows, and only what's
// changed in it becomes a correction.
import ../rules/range { Range }
import ../rules/specialty { Specialty }
import ../stages/conversion { Conversion }
import ../stages/corrections { Correction, Dates, Fix, Schedule, Specialties, Topic }
import ../stages/describing { Description, LeftOut }
import ../stages/mapping
import ../stages/pipeline
import ../wording/date
import ../wording/period
import ../wording/tokens
import ./fixes

// `hours` and `place` are none while they're as read. `is_confirmed` makes a correction of the very
// specialties that were read.
pub data Form {
  start: Text,
  end: Text,
  specialties: List<Specialty>,
  is_confirmed: Bool,
  hours: Schedule?,
  place: Fix?,
}

pub type Refusal = bad_start | bad_end | backward | no_specialty

pub table explain(refusal: Refusal) -> Str {
  :bad_start    => "Give the start as a month or a year, such as Mar 2020 or 2020."
  :bad_end      => "Give the end as a month or a year, such as Mar 2020 or 2020, or as “present”."
  :backward     => "The end is before the start."
  :no_specialty => "Choose at least one specialty, or “Not RN work”."
}

// A position as it is `now`, and as it would be without its own corrections of its `dates`, of its
// `work`, which is its specialty and hours, or of its `place`. A job's parts stay together, so the
// place is that of the whole `job`.
pub data Subject {
  now: Description,
  job: Description,
  dates: Dates?,
  work: Description,
  place: Description,
}

// `conversion` is what `text` gives with the corrections that were `made`.
pub fn subject(
  key: Str,
  conversion: Conversion,
  text: Str,
  made: [Correction],
  this_month: Int,
) -> Subject? {
  now = try conversion.description(key)
  job = try conversion.description(now.position.job_key)
  Subject {
    now,
    job,
    dates: (try conversion.description_as_read(key)).dates,
    work: try without([:specialty, :hours], now, text, made, this_month),
    place: try without([:place], job, text, made, this_month),
  }
}

fn without(
  topics: [Topic],
  now: Description,
  text: Str,
  made: [Correction],
  this_month: Int,
) -> Description? {
  key = now.position.segment_key
  rest = made.filter(it => not topics.any(topic => it.is_about(key, topic)))
  if rest.size == made.size { return now }
  copy pipeline.convert(text, this_month, rest).description(key)
}

// With no unit stated, the form starts with none.
fn stated(description: Description) -> List<Specialty> {
  mapped = description.position.mapping
  if mapped.is_corrected or mapping.is_stated(mapped.possible) { mapped.possible } else { [] }
}

pub fn Subject.usual_specialties(self) -> List<Specialty> { stated(@work) }

pub fn Subject.form(self) -> Form {
  var form = Form {
    start: @now.dates.map(it => fixes.date(it.start)) else "",
    end: @now.dates.map(it => fixes.end(it)) else "",
    specialties: stated(@now),
    is_confirmed: false,
    hours: none,
    place: @job.position.fixes.first_where(it => it.topic() == :place),
  }

  for fix in @now.position.fixes {
    match fix {
      :specialty(given) => form.is_confirmed = are_alike(given, @usual_specialties())
      :hours(given) => form.hours = given
      else => {}
    }
  }

  form
}

pub fn are_alike(some_of: [Specialty], others: [Specialty]) -> Bool {
  some_of.all(it => others.has(it)) and others.all(it => some_of.has(it))
}

// The corrections once the form is saved. Whatever is put back as it was read is taken back.
pub fn Subject.save(self, form: Form, made: [Correction], this_month: Int) -> List<Correction> {
  (key, before) = (@now.position.segment_key, @form())
  var all = made.list()
  if (form.start, form.end) != (before.start, before.end) {
    dates = @typed_dates(form, this_month)
    set(edit all, key, :dates, if dates == @dates { none } else { dates.map(it => Fix.dates(it)) })
  }

  if not are_alike(form.specialties, before.specialties)
      or form.is_confirmed != before.is_confirmed {
    set(edit all, key, :specialty, @chosen_specialties(form))
  }

  if form.hours != before.hours {
    set(edit all, key, :hours, form.hours.map(it => Fix.hours(it)))
  }

  if form.place != before.place { set(edit all, @job.position.segment_key, :place, form.place) }
  all
}

fn set(edit all: List<Correction>, position: Str, topic: Topic, fix: Fix?) {
  all = match fix {
    some(given) => corrections.make(all, Correction { position, fix: given })
    none => corrections.take_back(all, position, topic)
  }
}

fn Subject.chosen_specialties(self, form: Form) -> Fix? {
  is_usual = are_alike(form.specialties, @usual_specialties())

  // If it's moved as well, it may no longer have the usual ones unless it's given them.
  is_meant = form.is_confirmed or form.place != @form().place
  if is_usual and (form.specialties.is_empty() or not is_meant) { return none }
  chosen = Specialty.all.filter(it => form.specialties.has(it))
  :specialty(Specialties.of(chosen) else fail Refusal.no_specialty)
}

// A date that's left as the form gave it keeps its months, even if those are a season's.
fn Subject.typed_dates(self, form: Form, this_month: Int) -> Dates? {
  // No dates are saved that end before they start.
  claim if succeeds and result is some(dates) {
    dates.start.low <= (dates.end?.high else this_month)
  }

  if @dates is none and form.start.is_blank() and form.end.is_blank() { return none }

  given = [@now.dates, @dates].filter_map(it => it)
  start = months_in(form.start, given.map(it => it.start), this_month) else fail Refusal.bad_start
  end: Range? = if tokens.is_among(form.end.trim().lower_ascii(), period.present_words) {
    none
  } else {
    months_in(form.end, given.filter_map(it => it.end), this_month) else fail Refusal.bad_end
  }

  if (end?.high else this_month) < start.low { fail Refusal.backward }
  Dates { start, end }
}

fn months_in(typed: Str, given: [Range], this_month: Int) -> Range? {
  given.first_where(it => fixes.date(it) == typed.trim())
    else date.month_or_year(typed, this_month / 12)
}

// What a position may be put under. That's a whole job, and not itself, anything that's under it,
// or a leave.
pub fn places(key: Str, conversion: Conversion) -> List<Text> {
  var within: List<Text> = [key]
  loop {
    next = conversion.descriptions.filter(it => {
      parents = it.parents + if it.dates is none { it.possible_parents } else { [] }
      not within.has(it.position.segment_key) and parents.any(parent => within.has(parent))
    })

    if next.is_empty() { break }
    within.extend(next.map(it => copy it.position.segment_key))
  }

  conversion.descriptions
    .filter(it => it.position.segment_key == it.position.job_key)
    .filter(it => not (it.is_leave or within.has(it.position.segment_key)))
    .sorted_by(it => it.position.line)
    .map(it => copy it.position.segment_key)
}

// The corrections once something under "Not counted" is counted. What went with a position that was
// left out comes back by standing by itself.
pub fn count(key: Str, conversion: Conversion, made: [Correction]) -> List<Correction> {
  rest = corrections.take_back(made, key, :leave_out)
  gone: read LeftOut? = conversion.left_out.first_where(it => it.position.segment_key == key)
  match gone?.reason {
    none => corrections.make(rest, Correction { position: key, fix: :count })
    some(:left_out) => rest
    else =>
      corrections.make(rest, Correction { position: gone?.position.job_key else key, fix: :alone })
  }
}
