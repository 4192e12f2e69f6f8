// What the recruiter is working on, and all that follows from it.
import locale
import ./examples
import ./postings
import ./report/answers { Answer }
import ./report/breakdown
import ./report/questions
import ./report/verdict
import ./rules/job { Fact }
import ./rules/requirement { Month, Requirement }
import ./stages/conversion
import ./wording/calendar

pub var this_month = current_month()
pub var text: Text = examples.traveler
var given = List<Answer>()

pub live conversion = conversion.convert(@text, @this_month)
live answered = answers.apply(@conversion, @given)
pub live history = @answered.history
pub live answers = @answered.used
pub live is_empty = @conversion.positions.is_empty() and @conversion.undated.is_empty()

pub live total = Requirement { months: 1 }.judge(@history, @this_month, false).credit
pub live breakdown = breakdown.rows(@history, postings.current.specialties, @this_month)

pub live judgments = postings.all.map(
  requirement => verdict.judge(requirement, @history, @conversion.undated, @this_month)
)

pub live judgment = @judgments[postings.selected]
pub live uncounted = verdict.uncounted(postings.current, @conversion.undated)

pub live questions =
  questions.find(@history, postings.current, @this_month, not @uncounted.is_empty())

// Answers about positions that are no longer in the text go with them.
pub fn set_text(new_text: Str) {
  @text = new_text
  @given = @answers.map(it => copy it.answer)
}

pub fn answer(position: Str, fact: Fact) { @given.push(Answer { position, fact }) }

pub fn take_back(answer: Answer) { @given.retain(it => it != answer) }

fn current_month() -> Month {
  today = locale.local_date(Clock.now()) else panic("the clock is out of range")
  calendar.month_of(today.year, today.month)
}

// A tab may be left open past the end of a month.
task follow_the_calendar {
  loop {
    await sleep(1h)
    @this_month = current_month()
  }
}
