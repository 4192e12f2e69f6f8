// The recruiter's corrections, each of which can be taken back.
import icons { Icon }
import ../desk
import ../report/fixes
import ../stages/corrections { Correction }

fn take_back(correction: Correction) {
  desk.set_corrections(
    corrections.take_back(desk.made, correction.position, correction.fix.topic())
  )
}

pub view Corrections() {
  live unused = desk.made.filter(it => not desk.corrected.any(used => used.correction == it))

  if desk.made.is_empty() { return }
  <section
    id="corrections"
    class="panel corrections"
    aria-labelledby="corrections-title"
    tabindex="-1"
  >
    <header><h2 id="corrections-title">"Your corrections"</h2></header>
    <ul class="used">
      for it in desk.corrected key "{it.correction.fix.topic().name} {it.correction.position}" {
        <Item correction={it.correction} now={it.now}>"Read as {it.was}."</Item>
      }
    </ul>
    if not @unused.is_empty() {
      <h3>"Not in use"</h3>
      <ul class="unused">
        for it in @unused key "{it.fix.topic().name} {it.position}" {
          is_leave = desk.conversion.description(it.position)?.is_leave == true
          <Item correction={it} now={fixes.describe(it.fix, is_leave, desk.conversion)}>
            "It doesn't fit the history as that's read now."
          </Item>
        }
      </ul>
    }
  </section>
}

view Item(correction: Correction, now: Str, children: view()) {
  name = fixes.name(correction.position, desk.conversion)

  <li>
    <div><span>"{name}: "<b>{now}</b></span>" "<small>children()</small></div>
    <button
      class="ghost small"
      aria-label="Take back {name}: {now}"
      on.click={take_back(correction)}
    >
      <Icon name={icons.undo_2}/>"Take back"
    </button>
  </li>
}
