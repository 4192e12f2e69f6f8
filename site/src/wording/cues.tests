// The ways of asking differ on purpose, and each line here is one that they differ on.
import ../testing/today { this_month }
import ./lines

fn read(text: Str) -> Clause { lines.clauses(text, this_month)[0] }

test "a change may need its bullet, or its job's employer, to be told from a heading" {
  for (text, is_plain, is_no_heading) in [
    ("ER since 2021", false, false),
    ("Transferred to the ER at County Hospital in 2021", true, false),
    ("Transferred to the ER in 2021", true, true),
  ] {
    line = read(text)
    expect line.transition is not none
    expect (text, is_plainly_a_change(line), is_plainly_no_heading(line))
      == (text, is_plain, is_no_heading)
  }
}

test "a line that has no transition may still hint at a move, unless it's a duty" {
  for (text, is_a_move, is_the_start) in [
    ("Switched to PACU during the surge", true, false),
    ("Started in med-surg as a float nurse during the surge", true, true),
    ("Reassigned beds in the ER", false, false),
    ("Started IVs for the ER", false, false),
  ] {
    line = read(text)
    expect (text, line.transition) == (text, none)
    expect (text, hints_at_a_move(line), hints_at_the_start(line))
      == (text, is_a_move, is_the_start)
  }
}

test "the words of a date, and after hours, are no clear hint at other hours" {
  for (text, is_a_hint, is_clear, is_clear_in_a_note) in [
    ("0.8 FTE, then on call", true, true, true),
    ("Part-time, 0.5 FTE, 2020 - now", true, false, false),
    ("On call after hours", true, false, false),
    ("On call since 2021", false, false, true),
    ("Advanced Care Unit, part-time, first shift", false, false, false),
  ] {
    line = read(text)
    expect (text, hints_at_other_hours(line)) == (text, is_a_hint)
    expect (text, hints_clearly_at_other_hours(line)) == (text, is_clear)
    expect (text, note_hints_clearly_at_other_hours(line)) == (text, is_clear_in_a_note)
  }
}
