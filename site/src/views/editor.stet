// Where the history is pasted.
import ../desk

pub view Editor() {
  <section class="panel editor" aria-labelledby="editor-title">
    <header><h2 id="editor-title">"Work history"</h2></header>
    <div class="sheet">
      <textarea
        id="history"
        aria-label="Paste a work history"
        spellcheck="false"
        placeholder="Paste a work history here."
        value={desk.text}
        on.input={desk.set_text(value)}
      ></textarea>
    </div>
  </section>
}
