// What each posting needs, and whether the history meets it.
import icons { Icon }
import widgets/tabs
import widgets/toasts
import ../desk
import ../postings
import ../report/figures
import ../report/fixes
import ../report/left_out
import ../report/verdict
import ../rules/job { full_month }
import ../rules/range { Range }
import ../rules/requirement { Requirement, Verdict }
import ../rules/specialty
import ./positions { SkippedLine }
import ./units { UnitPicker }

action remove_posting() {
  overlap if running

  removed = copy postings.current
  postings.remove_current()
  if await toasts.show_with_button("Removed {verdict.describe(removed)}.", "Undo") {
    postings.add(removed)
  }
}

pub view Posting() {
  <section class="panel posting" aria-label="Postings">
    <header>
      <tabs.Tabs
        id="postings"
        aria-label="Postings"
        items={List.filled_by(postings.all.size, index => index)}
        selected={postings.selected}
        on.select={postings.select(value)}
      >
        view label(index) {
          requirement = postings.all.get(index) else return
          if not desk.is_empty and desk.judgments.get(index) is some(judgment) {
            <VerdictIcon of={judgment.verdict}/>
          }
          "{requirement.months} mo {verdict.work(requirement)}"
        }
      </tabs.Tabs>
      <button class="ghost small" on.click={postings.add(Requirement { months: 12 })}>
        <Icon name={icons.plus}/>"Add posting"
      </button>
    </header>
    <tabs.Panel id="postings">
      <Needs key={postings.selected} requirement={postings.current}/>
      if not desk.is_empty { <Outcome/> }
    </tabs.Panel>
  </section>
}

pub view VerdictIcon(of: Verdict) {
  icon = match of {
    :met => icons.circle_check
    :open => icons.circle_question_mark
    :not_met => icons.circle_x
  }

  <span class="verdict-icon is-{of.name}" role="img" aria-label={verdict.title(of)}>
    <Icon name={icon}/>
  </span>
}

view Needs(requirement: Requirement) {
  <div class="needs">
    <label class="months">
      "Months needed"
      <input
        type="number"
        min="1"
        max="600"
        value={requirement.months}
        on.change={postings.replace_current(Requirement { ..requirement, months: value })}
      />
    </label>
    <div class="units">
      <label for="units">"In any of these specialties"</label>
      <UnitPicker
        id="units"
        chosen={requirement.specialties}
        choices={specialty.nursing}
        with_none="Any nursing"
        on.change={postings.replace_current(requirement.wanting(value))}
      />
    </div>
    if not requirement.specialties.is_empty() {
      <div class="units">
        <label for="at-half">"Counts at half"</label>
        <UnitPicker
          id="at-half"
          chosen={requirement.at_half}
          choices={specialty.nursing.filter(it => requirement.may_halve(it))}
          with_none="None"
          no_match="No other specialty has that name."
          on.change={postings.replace_current(requirement.halving(value))}
        />
      </div>
    }
    <label>
      "Worked"
      <select
        value={requirement.within_years}
        on.change={postings.replace_current(Requirement { ..requirement, within_years: value })}
      >
        <option value="">"At any time"</option>
        <option value="1">"In the last year"</option>
        for years in [2, 3, 4, 5, 7, 10] {
          <option value="{years}">"In the last {years} years"</option>
        }
      </select>
    </label>
    <button
      class="ghost icon"
      aria-label="Remove this posting"
      data-tip="Remove this posting"
      disabled={postings.all.size == 1}
      on.click={remove_posting()}
    >
      <Icon name={icons.trash_2}/>
    </button>
  </div>
}

fn show_questions() {
  Window.focus("questions")
  Window.scroll_to("questions")
}

view Outcome() {
  judgment = desk.judgment

  <div class="outcome is-{judgment.verdict.name}">
    <div role="status">
      <h2>
        <strong>{verdict.title(judgment.verdict)}</strong>" "
        <span>{figures.months(judgment.credit)}</span>
      </h2>
      <p>
        "{verdict.explain(judgment, postings.current, desk.uncounted.size)} "
        if judgment.verdict == :open {
          count = desk.uncounted.size + desk.questions.size
          <button class="link" on.click={show_questions()}>
            "See {count.with_noun("question", "questions")}"
          </button>
        }
      </p>
      if not desk.corrected.is_empty() { <p class="in-use">{fixes.count(desk.corrected)}</p> }
    </div>
    <Gauge credit={judgment.credit} months={postings.current.months}/>
    if not desk.set_aside.is_empty() { <SetAside/> }
  </div>
}

view SetAside() {
  <div class="set-aside">
    <h3>{left_out.title}</h3>
    <ul>
      for index, it in desk.set_aside key index {
        <SkippedLine number={it.line} text={it.text} reason={it.reason} position={it.key}/>
      }
    </ul>
  </div>
}

view Gauge(credit: Range, months: Int) {
  scale = max(credit.high, months * full_month * 5 / 4)

  <div class="gauge" aria-hidden="true">
    <span class="maybe" style.width="{figures.percent(credit.high, scale)}%"></span>
    <span class="sure" style.width="{figures.percent(credit.low, scale)}%"></span>
    <span class="needle" style.left="{figures.percent(months * full_month, scale)}%">
      <b>"Needs {months}"</b>
    </span>
  </div>
}
