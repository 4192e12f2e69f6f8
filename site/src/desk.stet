// What the recruiter is working on, and all that follows from it.
import json { Json }
import locale
import storage
import ./examples
import ./postings
import ./report/answers { Answer }
import ./report/breakdown
import ./report/fixes
import ./report/left_out
import ./report/questions
import ./report/verdict
import ./rules/job { Fact }
import ./rules/requirement { Month, Requirement }
import ./stages/corrections { Correction }
import ./stages/keys
import ./stages/pipeline
import ./wording/calendar

pub data Candidate { text: Text, answers: List<Answer> = [], corrections: List<Correction> = [] }
pub Candidate is Json

// A history is someone's personal data, so it's kept only as long as this tab is. That also lets
// each tab hold a different candidate.
live store = storage.slot("candidate", Candidate { text: examples.all[0].text }, area: :session)

pub var this_month = current_month()
pub live candidate = @store.value
pub live text = @candidate.text
pub live made = @candidate.corrections

pub live conversion = pipeline.convert(@text, @this_month, @made)
pub live corrected = fixes.in_use(@conversion)
live answered = answers.apply(@conversion, @candidate.answers)
pub live history = @answered.history
pub live answers = @answered.used
pub live is_empty = @conversion.positions.is_empty() and @conversion.undated.is_empty()

pub live total = Requirement { months: 1 }.judge(@history, @this_month, false).credit
pub live breakdown = breakdown.rows(@history, postings.current.specialties, @this_month)

pub live judgments = postings.all.map(
  requirement => verdict.judge(requirement, @history, @conversion.undated, @this_month)
)

pub live judgment = @judgments[postings.selected]
pub live uncounted = verdict.uncounted(postings.current, @conversion.undated)

pub live set_aside = left_out.to_quote(@conversion.passages(), postings.current, @judgment.verdict)

pub live questions =
  questions.find(@history, postings.current, @this_month, not @uncounted.is_empty())

pub fn open(new_candidate: Candidate) { @store.set(new_candidate) }

// An answer or a correction goes when its position's words do. It's kept while they're only read
// differently, as when a half-typed line below is taken for part of the heading.
pub fn set_text(new_text: Str) {
  @store.change(it => {
    it.text = new_text
    it.answers.retain(answer => keys.is_written_in(answer.position, new_text))
    it.corrections.retain(correction => correction.is_written_in(new_text))
  })
}

pub fn answer(position: Str, fact: Fact) {
  @store.change(it => it.answers.push(Answer { position, fact }))
}

pub fn take_back(answer: Answer) {
  @store.change(it => it.answers.retain(other => other != answer))
}

pub fn set_corrections(all: List<Correction>) { @store.change(it => it.corrections = copy all) }

fn current_month() -> Month {
  today = locale.local_date(Clock.now()) else panic("the clock is out of range")
  calendar.month_of(today.year, today.month)
}

// A tab may be left open past the end of a month.
task follow_the_calendar {
  loop {
    await sleep(1h)
    @this_month = current_month()
  }
}
