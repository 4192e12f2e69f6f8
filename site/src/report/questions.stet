// Finds the questions that would settle a requirement, by trying every answer to each.
import ../rules/history { History }
import ../rules/job { Fact, Job }
import ../rules/range { Range }
import ../rules/requirement { Judgment, Month, Requirement, Verdict }
import ../wording/hours

pub type Topic = start | end | hours | unit

// An answer, and the judgment that it would lead to.
pub data Choice { fact: Fact, judgment: Judgment }

// `gain` is the most that an answer adds to the least, and `loss` the most that one takes from the
// most.
pub data Question { job: Size, topic: Topic, choices: List<Choice>, gain: Int, loss: Int }

// The most telling come first. There are none if the requirement is already settled.
pub fn find(
  history: History,
  requirement: Requirement,
  this_month: Month,
  has_undated_work: Bool,
) -> List<Question> {
  now = requirement.judge(history, this_month, has_undated_work)
  if now.verdict != :open { return [] }

  var all = List<Question>()
  for job in jobs_that_matter(history, requirement, this_month) {
    for topic in Topic.all {
      choices = possible_answers(history.jobs[job], topic).filter_map(fact => some(Choice {
        fact,
        judgment: requirement.judge(try history.given(job, fact), this_month, has_undated_work),
      }))

      if choices.size > 1 { all.push(question(job, topic, choices, now.credit)) }
    }
  }

  // Two vague jobs can hide each other, so that no one answer moves the figures. Then any may help.
  telling = all.filter(it => it.gain > 0 or it.loss > 0)
  is_hidden = telling.is_empty() and not now.credit.is_exact()
  (if is_hidden { all } else { telling }).sorted_by(
    it => (it.can_give(:open), not it.can_give(:met), not it.can_give(:not_met), -it.gain, -it.loss)
  )
}

fn question(job: Size, topic: Topic, take choices: List<Choice>, now: Range) -> Question {
  gain = choices.map(it => it.judgment.credit.low - now.low).max() else 0
  loss = choices.map(it => now.high - it.judgment.credit.high).max() else 0
  Question { job, topic, choices, gain, loss }
}

pub fn Question.can_give(self, verdict: Verdict) -> Bool {
  @choices.any(it => it.judgment.verdict == verdict)
}

// A placement in another unit matters too, since it takes months from its agency.
fn jobs_that_matter(history: History, requirement: Requirement, this_month: Month) -> List<Size> {
  months = Range(requirement.first_month(this_month), this_month - 1)
  counted = requirement.counted()
  may_count = history.jobs.map(job => job.may_be_in(counted) and job.load.high > 0)
  history.in_order(history.employers).filter(job => {
    history.jobs[job].may_cover(months)
      and (may_count[job] or history.tree.above[job].any(agency => may_count[agency]))
  })
}

fn possible_answers(job: Job, topic: Topic) -> List<Fact> {
  match topic {
    :start => job.start.values().map(month => Fact.start(month))
    // With a known length, the start settles the end.
    :end => if job.length.is_exact() { [] } else { job.end.values().map(month => Fact.end(month)) }
    :hours => loads(job.load).map(load => Fact.load(load))
    :unit => job.specialties.map(specialty => Fact.specialty(specialty))
  }
}

// Each whole number of hours a week, and the two ends of the range.
fn loads(range: Range) -> List<Int> {
  whole = Range(0, hours.full_time_hours).values().map(hours.load_of)
  var found = whole.filter(load => range.has(load)) + [range.low, range.high]
  found.sort()
  found.dedup()
  found
}
