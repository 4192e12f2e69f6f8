// Where the history is pasted. The field is see-through, and a copy of its text behind it carries
// the line numbers and the highlights.
import icons { Icon }
import widgets/menus
import widgets/toasts
import ../desk { Candidate }
import ../examples
import ../report/highlights
import ../stages/mapping
import ../wording/hours

// Puts the caret at the end of a line, which counts from 1.
pub fn show_line(number: Size) {
  Window.focus("history")
  Window.place_caret("history", desk.text.lines().first_items(number).join("\n"))
  Window.scroll_into_view("line-{number}")
}

// Replaces the history, and offers the old one back if it had any of the recruiter's own work in
// it. An undo does the same, since something may have been pasted in the meantime.
pub action replace_history(text: Text) {
  overlap if running

  if text.is_empty() { Window.focus("history") }
  var next = Candidate { text }
  loop {
    before = copy desk.candidate
    notice = if next.text.is_empty() { "Cleared the history." } else { "Replaced the history." }
    desk.open(next)
    is_example = examples.all.any(it => before == Candidate { text: it.text })
    if is_example or before.text.is_blank() { return }
    if not await toasts.show_with_button(notice, "Undo") { return }
    next = before
  }
}

pub view Editor() {
  live lines = highlights.of(desk.text, desk.conversion.segments)

  <section class="panel editor" aria-labelledby="editor-title">
    <header>
      <h2 id="editor-title">"Work history"</h2>
      <div class="tools">
        <menus.Menu class="ghost small">
          view label() { "Examples" <Icon name={icons.chevron_down}/> }
          for example in examples.all key example.title {
            <menus.MenuItem on.click={replace_history(example.text)}>
              {example.title}
            </menus.MenuItem>
          }
        </menus.Menu>
        <button class="small" disabled={desk.text.is_empty()} on.click={replace_history("")}>
          <Icon name={icons.eraser}/>"Clear"
        </button>
      </div>
    </header>
    <div class="sheet">
      <div class="layers">
        <ol aria-hidden="true">
          for index, line in @lines key index {
            <li id="line-{index + 1}">
              for at, piece in line key at {
                if piece.ink == :plain {
                  "{piece.text}"
                } else {
                  <mark class="ink-{piece.ink.name}">{piece.text}</mark>
                }
              }
            </li>
          }
        </ol>
        <textarea
          id="history"
          aria-label="Paste a work history"
          spellcheck="false"
          placeholder="Paste a work history here."
          value={desk.text}
          on.input={desk.set_text(value)}
        ></textarea>
      </div>
    </div>
    <Stages/>
  </section>
}

// What each stage did. Its color is the one that its words have in the text.
view Stages() {
  live all = desk.conversion.positions.filter(
    it => it.kind is :job | :agency | :heading | :second_title
  ) + desk.conversion.undated.map(it => copy it.position)
  live nested = @all.count(it => it.depth > 0)
  live mapped = @all.count(
    it => it.mapping.is_corrected
      or (not it.mapping.words.is_empty() and mapping.is_stated(it.mapping.possible))
  )
  live weighted = @all.count(it => it.weight.load != hours.full_time)

  <ol class="stages" aria-label="Stages">
    <li><mark class="ink-dates">"Found"</mark>" {@all.size.with_noun("position", "positions")}"</li>
    <li>
      <mark class="ink-agency">"Nested"</mark>" {@nested.with_noun("placement", "placements")}"
    </li>
    <li><mark class="ink-unit">"Mapped"</mark>" {@mapped} of {@all.size} units"</li>
    <li><mark class="ink-hours">"Weighted"</mark>" {@weighted} part-time"</li>
  </ol>
}
