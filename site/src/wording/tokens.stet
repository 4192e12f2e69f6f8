// Cuts a line into words, numbers and marks.
import unicode
import ../rules/range { Range }

// A `gap` stands for some tokens that were taken out of a line, and has no text.
pub type Kind = word | number | mark | gap

// `text` is in lowercase, with every kind of dash and apostrophe made plain. `start` and `end` are
// offsets in the line's bytes.
pub data Token { kind: Kind, text: Text, is_capitals: Bool, start: Size, end: Size }

// Something that was read from the tokens from `first` up to, but not including, `next`.
pub data Found<T> { value: T, first: Int, next: Int }

pub fn Found.span(self) -> Range { Range(@first, @next - 1) }

pub fn of(line: Str) -> List<Token> {
  var tokens = List<Token>(), start = 0
  while start < line.size {
    rest = line[start..]
    (kind, piece) = first_piece(rest, is_glued: tokens.last()?.end == start)
    if not is_invisible(piece) {
      is_capitals = piece.upper_ascii() == piece
      tokens.push(Token { kind, text: plain(piece), is_capitals, start, end: start + piece.size })
    }

    start += piece.size
  }

  tokens
}

pub fn is_invisible(text: Str) -> Bool {
  unicode.trim(text).is_empty() or text == "\u{200b}" or text == "\u{feff}"
}

// A point that's glued to the token before it, as in "Jan.19", doesn't begin a decimal.
fn first_piece(text: Str, is_glued: Bool) -> (Kind, Str) {
  word = unicode.split_prefix_where(text, unicode.is_letter).0
  if not word.is_empty() { return (:word, word) }

  whole = digits(text)
  if text[whole.size..].strip_prefix(".") is some(after)
      and (not whole.is_empty() or not is_glued) {
    fraction = digits(after)
    is_date =
      after[fraction.size..].strip_prefix(".").map(more => not digits(more).is_empty()) else false
    if whole.size <= 2 and 1 <= fraction.size <= 3 and not is_date {
      return (:number, text[..whole.size + 1 + fraction.size])
    }
  }

  if whole.is_empty() { (:mark, text.first_chars(1)) } else { (:number, whole) }
}

fn digits(text: Str) -> Str {
  unicode.split_prefix_where(text, char => char is '0'..='9').0
}

fn plain(piece: Str) -> Text {
  match piece {
    "–" | "—" | "‐" | "‑" | "‒" | "―" | "−" | "→" => "-"
    "’" | "‘" => "'"
    "×" => "x"
    else => unicode.lower(piece)
  }
}

// Past either end there's nothing, which lets a pattern look ahead without checking first.
pub fn text_at(tokens: [Token], at: Int) -> Str {
  if tokens.get(at) is some(token) { token.text } else { "" }
}

// Whether the token is one of `choices`, which has spaces between them.
pub fn is_at(tokens: [Token], at: Int, choices: Str) -> Bool {
  is_among(text_at(tokens, at), choices)
}

pub fn is_among(text: Str, choices: Str) -> Bool {
  for choice in choices.words() {
    if choice == text { return true }
  }

  false
}

// Steps over any tokens that are among `choices`.
pub fn skip(tokens: [Token], from: Int, choices: Str) -> Int {
  var at = from
  while is_at(tokens, at, choices) { at += 1 }
  at
}

const spelled_out = [
  "one", "two", "three", "four", "five", "six", "seven", "eight", "nine", "ten", "eleven", "twelve",
]

// Reads a number below 1,000, such as "24", ".6" or "two", in thousandths.
pub fn thousandths_at(tokens: [Token], at: Int) -> Int? {
  text = text_at(tokens, at)
  if spelled_out.find(text) is some(index) { return (index + 1) * 1000 }
  (whole, fraction) = text.cut('.')
  if tokens.get(at)?.kind != :number or whole.size > 3 { return none }
  "{whole}{(fraction else "").pad_end(3, '0')}".to_int()
}

// Tries `read` at each token from left to right, and goes on after whatever it finds.
pub fn find_all<T: Owned>(tokens: [Token], read: fn(Int) -> Found<T>?) -> List<Found<T>> {
  var all = List<Found<T>>(), at = 0
  while at < tokens.size {
    if read(at) is some(found) {
      at = found.next
      all.push(found)
    } else {
      at += 1
    }
  }

  all
}

test "a line is cut into words, numbers and marks" {
  expect of("Café RN—0.6 FTE").map(it => copy it.text) == ["café", "rn", "-", "0.6", "fte"]
  expect of("03.2019\u{a0}Jan.’19").map(it => copy it.text)
    == ["03", ".", "2019", "jan", ".", "'", "19"]
  expect of("Jan.19").size == 3
}

test "a number is read in thousandths" {
  tokens = of("24 .6 0.75 two 2019 x")
  expect [0, 1, 2, 3, 4, 5].map(at => thousandths_at(tokens, at))
    == [24_000, 600, 750, 2000, none, none]
}

test "every token can be found again in its line" (line: Text) {
  expect of(line).all(token => plain(line[token.start..token.end]) == token.text)
}
