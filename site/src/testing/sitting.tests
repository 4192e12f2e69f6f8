// Helpers that answer questions about a history, correct it and look at its verdict.
import ../report/answers { Answer }
import ../report/figures
import ../report/left_out
import ../report/summary
import ../report/verdict
import ../rules/job { Fact }
import ../rules/range { Range }
import ../rules/requirement { Judgment, Months, Requirement }
import ../rules/specialty { Specialty }
import ../stages/conversion { Conversion }
import ../stages/corrections { Correction, Dates, Fix, Topic }
import ../stages/pipeline
import ./today { this_month }

// A history that's being corrected. Its positions are named by the lines that they begin on.
pub data Sitting { text: Text, made: List<Correction> = [], answers: List<Answer> = [] }

pub fn Sitting.new(text: Str) -> Sitting { Sitting { text } }

pub fn Sitting.converted(self) -> Conversion { pipeline.convert(@text, this_month, @made) }

// `spell` picks among the positions on one line.
pub fn Sitting.key(self, line: Int, spell: Int = 0) -> Text {
  found = @converted()
  all = (
    found.segments.map(it => (it.line(), "{it.key()}"))
      + found.left_out.map(it => (it.position.line, copy it.position.segment_key))
      + found.skipped.filter_map(it => some((it.line, try copy it.key)))
  )
  all.filter(it => it.0 == line).sorted()[spell].1
}

pub fn Sitting.correct(edit self, line: Int, fix: Fix, spell: Int = 0) {
  @made = corrections.make(@made, Correction { position: @key(line, spell), fix })
}

pub fn Sitting.put(edit self, line: Int, under: Int) { @correct(line, :under(@key(under))) }

// The line of what each position is under, or 0 if it stands by itself.
pub fn Sitting.parents(self) -> List<Int> {
  found = @converted()
  found.history.tree.above.map(it => it.first().map(at => Int(found.positions[at].line)) else 0)
}

pub fn Sitting.take_back(edit self, line: Int, topic: Topic) {
  @made = corrections.take_back(@made, @key(line), topic)
}

// `at` is the position's place among those that are counted now.
pub fn Sitting.answer(edit self, at: Int, fact: Fact) {
  @answers.push(Answer { position: @converted().positions[at].key, fact })
}

// The posting takes work at any time.
pub fn Sitting.judged(self, specialties: [Specialty] = [:icu], months: Months = 24) -> Judgment {
  found = @converted()
  history = answers.apply(found, @answers).history
  verdict.judge(Requirement { months, specialties }, history, found.undated, this_month)
}

// Gives "Not settled, 6–24 months".
pub fn Sitting.outcome(self, specialties: [Specialty] = [:icu], months: Months = 24) -> Text {
  judgment = @judged(specialties, months)
  "{verdict.title(judgment.verdict)}, {figures.months(judgment.credit)}"
}

// For 24 months of ICU, and without the table and the questions.
pub fn Sitting.summary(self) -> Text {
  (found, posting) = (@converted(), Requirement { months: 24, specialties: [:icu] })
  judgment = verdict.judge(posting, found.history, found.undated, this_month)
  summary.write(found, posting, judgment, [], [], [])
}

// The lines that a Not met would quote.
pub fn Sitting.quoted(self, specialties: [Specialty] = [:icu]) -> List<Int> {
  posting = Requirement { months: 24, specialties }
  left_out.to_quote(@converted().passages(), posting, :not_met).map(it => Int(it.line))
}

pub fn month(year: Int, number: Int) -> Range { Range.exactly(12 * year + number - 1) }

pub fn year(number: Int) -> Range { Range(12 * number, 12 * number + 11) }

pub fn dates(start: Range, end: Range?) -> Fix { :dates(Dates { start, end }) }

pub const dietitian = """
  Dietitian, ICU, Mercy Hospital, Jan 2020 - Dec 2021
  ICU RN, County Hospital, weekends, Jan 2022 - Dec 2023
  """

pub const traveler = """
  Travel RN, Aya Healthcare, Jan 2020 - Dec 2021
    - Mercy Hospital, Jan 2020 - Dec 2020
    - County Hospital, ER, Jan 2021 - Dec 2021
  """

pub const skills = """
  EXPERIENCE
  ICU RN, Mercy Hospital, Jan 2020 - Dec 2020

  SKILLS
  ICU RN, Jan 2021 - Dec 2021

  EDUCATION
  BSN, State University, 2015 - 2019
  """
