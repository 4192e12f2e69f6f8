// Puts the recruiter's corrections in words, each beside what the page had read.
import ../rules/range { Range }
import ../stages/conversion { Conversion }
import ../stages/corrections { Correction, Dates, Fix, Schedule, Topic }
import ../stages/describing { Description }
import ../stages/keys
import ../stages/mapping
import ../wording/calendar
import ../wording/hours
import ./left_out

// `line` and `name` are its position's.
pub data InUse { correction: Correction, line: Size, name: Text, was: Text, now: Text }

// These are read off the positions themselves, so they're just those that the figures follow.
pub fn in_use(conversion: Conversion) -> List<InUse> {
  claim every it in result {
    any description in conversion.descriptions { carries(description, it.correction) }
  }

  claim every description in conversion.descriptions { are_listed(description, result) }

  var all = List<InUse>()
  for at, description in conversion.descriptions {
    invariant every it in all {
      any one in conversion.descriptions { carries(one, it.correction) }
    }

    invariant every one in conversion.descriptions[..at] { are_listed(one, all) }

    all.append(description.position.fixes.map(fix => in_words(fix, description, conversion)))
  }

  all.sorted_by(it => (it.line, it.correction.position[..], Int(it.correction.fix.topic())))
}

spec fn carries(description: Description, correction: Correction) -> Bool {
  description.position.segment_key == correction.position
    and description.position.fixes.has(correction.fix)
}

spec fn are_listed(description: Description, all: [InUse]) -> Bool {
  every fix in description.position.fixes {
    any it in all {
      it.correction == Correction { position: description.position.segment_key, fix }
    }
  }
}

fn in_words(fix: Fix, description: Description, conversion: Conversion) -> InUse {
  claim result.correction == Correction { position: description.position.segment_key, fix }

  key = description.position.segment_key
  read = conversion.description_as_read(key) else panic("every entry was read")
  InUse {
    correction: Correction { position: key, fix },
    line: description.position.line,
    name: name(key, conversion),
    was: as_read(fix.topic(), read, conversion),
    now: describe(fix, description.is_leave, conversion),
  }
}

pub fn InUse.text(self) -> Text {
  "{title(@correction.fix.topic())}: read as {@was}; now {@now}"
}

pub fn count(all: [InUse]) -> Text {
  "{all.size.with_noun("correction is", "corrections are")} in use."
}

pub table title(topic: Topic) -> Str {
  :dates               => "dates"
  :specialty           => "specialty"
  :hours               => "hours"
  :place               => "what it's under"
  :count or :leave_out => "whether it counts"
}

// Gives "ICU RN, Mercy (line 3)". Two that share a line are told apart by their written dates.
pub fn name(key: Str, conversion: Conversion) -> Text {
  position = conversion.description_as_read(key)?.position else return "“{keys.heading(key)}”"
  is_shared = not position.is_a_part()
    and conversion.as_read.count(
      it => it.position.line == position.line and not it.position.is_a_part()
    ) > 1
  dates = if is_shared { position.date_words.first_items(1) } else { [] }
  "{position.title} (line {position.line}{dates.map(it => ", {it}").join("")})"
}

pub fn as_read(topic: Topic, description: Description, conversion: Conversion) -> Text {
  position = description.position
  match topic {
    :dates => {
      words = position.date_words.map(it => "“{it}”").join(", ")
      read = description.dates.map(it => from_to(it)) else "having no usable dates"
      if words.is_empty() { read } else { "{read} ({words})" }
    }
    :specialty => {
      units = mapping.describe(position.mapping.possible)
      if position.mapping.is_rn_assumed { "{units}, RN assumed" } else { units }
    }
    :hours => {
      load = hours.describe(position.weight.load)
      if position.weight.is_assumed() { "{load}, assumed" } else { load }
    }
    :place => place(description, conversion)
    :count => {
      reason = description.set_aside_as else panic("only what was set aside can be counted")
      "set aside, since it {left_out.explain(reason)}"
    }
    :leave_out => if description.is_leave { "a leave" } else { "a position" }
  }
}

fn place(description: Description, conversion: Conversion) -> Text {
  link = if description.is_leave { "from" } else { "under" }
  (sure, possible) = (
    description.parents.map(it => name(it, conversion)).join(" and "),
    description.possible_parents.map(it => name(it, conversion)).join(" or "),
  )
  if not sure.is_empty() { return "{link} {sure}" }
  if not possible.is_empty() { return "possibly {link} {possible}" }
  if description.is_leave { "from no job" } else { "standing by itself" }
}

pub fn describe(fix: Fix, is_leave: Bool, conversion: Conversion) -> Text {
  match fix {
    :dates(dates) => from_to(dates)
    :specialty(all) => all.map(it => "{it.label}").join(" or ")
    :hours(given) => schedule(given)
    :alone => "standing by itself"
    :under(key) => "{if is_leave { "from" } else { "under" }} {name(key, conversion)}"
    :count => "counted"
    :leave_out => "left out"
  }
}

pub fn schedule(given: Schedule) -> Text {
  match given {
    :full_time => "full time"
    :part_time => "part-time"
    :per_diem => "per diem"
    :weekly(count) => "{count} h a week"
  }
}

fn from_to(dates: Dates) -> Text { "{date(dates.start)} to {end(dates)}" }

pub fn end(dates: Dates) -> Text { dates.end.map(it => date(it)) else "present" }

// Gives "Jun 2019", "2019" or "Jun–Aug 2019".
pub fn date(months: Range) -> Text {
  is_a_year = months.low % 12 == 0 and months.count() == 12
  if is_a_year { "{months.low / 12}" } else { calendar.describe(months) }
}
