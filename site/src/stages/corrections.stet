// What the recruiter has said in place of what the page read.
import json { Json }
import ../rules/range { Range }
import ../rules/specialty { Specialty }
import ../wording/hours
import ../wording/period { Period }
import ./keys

// The months in which it may have begun and ended. With no end, it runs to the present.
pub data Dates { start: Range, end: Range? }
pub Dates is Json

pub fn Dates.of(period: Period) -> Dates {
  is_ongoing = period.shape == :ongoing and period.end.is_exact()
  Dates { start: period.start, end: if is_ongoing { none } else { period.end } }
}

pub fn Dates.period(self, this_month: Int) -> Period {
  match @end {
    some(end) => Period { shape: :from_to, start: @start, end }
    none => Period { shape: :ongoing, start: @start, end: Range.exactly(this_month) }
  }
}

pub type Specialties = List<Specialty> where it.size > 0
pub type WeeklyHours = Int where 1 <= it <= 40

pub type Schedule = full_time | part_time | per_diem | weekly(WeeklyHours)
pub Schedule is Json

pub fn Schedule.load(self) -> Range {
  match self {
    :full_time => hours.full_time
    :part_time => hours.part_time.load
    :per_diem => hours.per_diem.load
    :weekly(count) => Range.exactly(hours.load_of(count))
  }
}

// What a correction says. `under` has the key of a placement's agency, or of the job that a leave
// is from.
pub type Fix =
  | dates(Dates)
  | specialty(Specialties)
  | hours(Schedule)
  | alone
  | under(Text)
  | count
  | leave_out

pub Fix is Json

// A position has at most one correction on each of these.
pub type Topic = dates | specialty | hours | place | count | leave_out

pub table Fix.topic(self) -> Topic {
  :dates(_)           => :dates
  :specialty(_)       => :specialty
  :hours(_)           => :hours
  :alone or :under(_) => :place
  :count              => :count
  :leave_out          => :leave_out
}

pub fn has(fixes: [Fix], topic: Topic) -> Bool { fixes.any(it => it.topic() == topic) }

// `position` is an entry's or a part's key, so a correction is no longer used once its heading is
// edited.
pub data Correction { position: Text, fix: Fix }
pub Correction is Json { fix as "change" }

pub fn Correction.is_about(self, position: Str, topic: Topic) -> Bool {
  @position == position and @fix.topic() == topic
}

// Whether the words of each heading that it names are still somewhere in the text.
pub fn Correction.is_written_in(self, text: Str) -> Bool {
  keys.is_written_in(@position, text)
    and if @fix is :under(other) { keys.is_written_in(other, text) } else { true }
}

pub fn find(all: [Correction], position: Str, topic: Topic) -> Fix? {
  all.first_where(it => it.is_about(position, topic))?.fix
}

// The new one takes the place of any that the position had on the same topic.
pub fn make(all: [Correction], new: Correction) -> List<Correction> {
  claim every it: Correction {
    result.has(it)
      == (it == new or (all.has(it) and not it.is_about(new.position, new.fix.topic())))
  }

  take_back(all, new.position, new.fix.topic()) + [new]
}

pub fn take_back(all: [Correction], position: Str, topic: Topic) -> List<Correction> {
  claim every it: Correction {
    result.has(it) == (all.has(it) and not it.is_about(position, topic))
  }

  all.filter(it => not it.is_about(position, topic))
}

// Taking a correction back leaves the others just as they'd be if it had never been made.
pub proof fn leaves_no_trace(all: [Correction], new: Correction) {
  spec topic = new.fix.topic()
  claim every it: Correction {
    take_back(make(all, new), new.position, topic).has(it)
      == take_back(all, new.position, topic).has(it)
  }
}
