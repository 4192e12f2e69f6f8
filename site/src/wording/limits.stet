// Tells a figure that's only a limit, as in "up to 36 hours" or "2+ years", from one that's exact.
import ../rules/range { Range }
import ./tokens { Token, is_at, text_at }

type Limit = at_most | at_least

// The figure is at `first`, and what it counts ends before `next`. A limit leaves it open as far as
// `widest` goes.
pub fn widen(amount: Range, widest: Range, tokens: [Token], first: Int, next: Int) -> Range {
  match before(tokens, first) else after(tokens, first + 1) else after(tokens, next) {
    some(:at_most) => amount.hull(Range.exactly(widest.low))
    some(:at_least) => amount.hull(Range.exactly(widest.high))
    none => amount
  }
}

// Steps over what may come between a figure and its unit, as in "20+ hours" or "20 or more hours".
pub fn skip(tokens: [Token], at: Int) -> Int {
  if after(tokens, at) is none { at } else if text_at(tokens, at) == "+" { at + 1 } else { at + 2 }
}

fn before(tokens: [Token], at: Int) -> Limit? {
  is_denied = is_at(tokens, at - 3, "no not never")
  match "{text_at(tokens, at - 2)} {text_at(tokens, at - 1)}" {
    "less than" | "fewer than" => if is_denied { :at_least } else { :at_most }
    "more than" => if is_denied { :at_most } else { :at_least }
    "up to" | "at most" => :at_most
    "at least" => :at_least
    _ if is_at(tokens, at - 1, "under max maximum < ≤") => :at_most
    _ if is_at(tokens, at - 1, "over min minimum > ≥") => :at_least
    else => none
  }
}

fn after(tokens: [Token], at: Int) -> Limit? {
  if text_at(tokens, at) == "+" { return :at_least }
  if text_at(tokens, at) != "or" { return none }
  if is_at(tokens, at + 1, "less fewer") { return :at_most }
  if text_at(tokens, at + 1) == "more" { :at_least } else { none }
}
