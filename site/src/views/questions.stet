// The questions to ask the candidate, and the answers so far.
import icons { Icon }
import widgets/menus
import ../desk
import ../postings
import ../report/answers
import ../report/asking
import ../report/figures
import ../report/questions { Choice, Question }
import ../report/verdict
import ../stages/position { Position }
import ./correction_dialog { CorrectButton }
import ./editor
import ./posting { VerdictIcon }

pub view Questions() {
  <section id="questions" class="panel questions" aria-labelledby="questions-title" tabindex="-1">
    <header>
      <h2 id="questions-title">"Questions to ask"</h2>
      <p class="standing">
        <VerdictIcon of={desk.judgment.verdict}/>
        "{figures.span(desk.judgment.credit)} of the {postings.current.months} needed"
      </p>
    </header>
    match desk.judgment.verdict {
      :met => <p class="settled">
        "There's nothing to ask. The requirement is met on every reading."
      </p>
      :not_met => <p class="settled">
        "There's nothing to ask. No reading of this history reaches the requirement."
      </p>
      :open => <ol class="open">
        for undated in desk.uncounted key undated.position.key {
          <li>
            <div>
              <h3>{asking.about_dates(undated)}</h3>
              <p class="about">{undated.position.title}</p>
              <p class="stakes">"It isn't counted until it has dates."</p>
            </div>
            <div class="choices">
              <button class="small" on.click={editor.show_line(undated.position.line)}>
                "Edit line {undated.position.line}"
              </button>
              <CorrectButton position={undated.position.segment_key} label="Give dates"/>
            </div>
          </li>
        }
        for question in desk.questions key "{question.job} {question.topic.name}" {
          <Ask question={question}/>
        }
      </ol>
    }
    <Answers/>
  </section>
}

view Ask(question: Question) {
  position = desk.conversion.positions.get(question.job) else return
  named = postings.current.specialties + postings.current.halved()
  (likely, others) = asking.split(question, position, named)

  <li>
    <div>
      <h3>{asking.wording(question, position)}</h3>
      <p class="about">{position.title}</p>
      <p class="stakes">{asking.stakes(question, position)}</p>
    </div>
    <div
      class="choices"
      role="group"
      aria-label="{position.title}: {asking.wording(question, position)}"
    >
      for index, choice in likely key index {
        <button
          class="small is-{choice.judgment.verdict.name}"
          data-tip="{verdict.title(choice.judgment.verdict)}, with {figures.months(choice.judgment.credit)}"
          on.click={desk.answer(position.key, choice.fact)}
        >
          <ChoiceLabel choice={choice} position={position}/>
        </button>
      }
      if not others.is_empty() {
        <menus.Menu class="small" popup_class="long-menu">
          view label() {
            if likely.is_empty() { "Choose" } else { "Other" }
            <Icon name={icons.chevron_down}/>
          }
          for index, choice in others key index {
            <menus.MenuItem on.click={desk.answer(position.key, choice.fact)}>
              <ChoiceLabel choice={choice} position={position}/>
            </menus.MenuItem>
          }
        </menus.Menu>
      }
    </div>
  </li>
}

view ChoiceLabel(choice: Choice, position: Position) {
  "{answers.label(choice.fact, position)}"
  if choice.judgment.verdict != :open { <VerdictIcon of={choice.judgment.verdict}/> }
}

view Answers() {
  if not desk.answers.is_empty() {
    <div class="answers">
      <h3>"Answers so far"</h3>
      <ul>
        for index, used in desk.answers key index {
          position = desk.conversion.positions.get(used.job) else continue
          said = answers.describe(used.answer.fact, position)
          <li>
            <span>"{position.title}: "<b>{said}</b></span>
            <button
              class="ghost small"
              aria-label="Take back {position.title}: {said}"
              on.click={desk.take_back(used.answer)}
            >
              <Icon name={icons.undo_2}/>"Take back"
            </button>
          </li>
        }
      </ul>
    </div>
  }
}
