// Tells a figure for being on call, as in "on call 2 nights per week", from the job's own hours.
import ./hours { Hours }
import ./tokens { Found, Token, is_among }

// Marks each of the line's `mentions` of hours that goes with one of its `calls`.
pub fn mark(line: [Token], mentions: [Found<Hours>], calls: [Found<Hours>]) -> List<Found<Hours>> {
  mentions.map(it => if it.value.topic == :job and calls.any(call => is_for(call, it, line)) {
    Found { ..it, value: Hours { ..it.value, topic: :call } }
  } else {
    copy it
  })
}

// Where it could be either's, it's the call's, since that can't turn a nurse down.
fn is_for(call: Found<Hours>, mention: Found<Hours>, line: [Token]) -> Bool {
  words = line[mention.first..mention.next]
  is_a_count = words.any(it => is_among(it.text, "{hours.counted} x hpw needed"))
  is_apart = line[min(call.next, mention.next)..max(call.first, mention.first)].any(
    it => is_among(it.text, ", ; . | / - + & and or but plus with then")
  )

  if mention.value.load == hours.full_time { return is_a_count and not is_apart }
  if mention.first > call.first { return is_a_count or not is_apart }
  is_a_count and (not is_apart or words.any(it => it.text is "night" | "nights"))
}
