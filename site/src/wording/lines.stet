// Cuts a history into clauses, so that each is about one job at most.
import ./brackets
import ./clause { Clause }
import ./period
import ./terms
import ./tokens { Found, Token, is_among, is_at, text_at }
import ./vocabulary { Term }

const tab_width = 4

// A line, or two that a period is broken over. Its `tokens` leave out any bullet.
pub data Row { text: Text, number: Size, tokens: List<Token>, depth: Size, is_bullet: Bool }

// Blank lines give no clauses.
pub fn clauses(text: Str, this_month: Int) -> List<Clause> {
  rows = rows_of(text, this_month)
  plain = rows.map(it => it.clauses(it.tokens, this_month))
  List.filled_by(rows.size, at => at).flat_map(at => brackets.apart(rows, plain, at, this_month))
}

// Reads the row as if it had only these of its tokens.
pub fn Row.clauses(self, kept: [Token], this_month: Int) -> List<Clause> {
  parts(kept, this_month).map(it => clause.read(@text, @number, it, @depth, @is_bullet, this_month))
}

fn rows_of(text: Str, this_month: Int) -> List<Row> {
  rows = text.split('\n').list()
  var all = List<Row>(), next = 0
  while next < rows.size {
    index = next
    is_broken = index + 1 < rows.size and splits_a_period(rows[index], rows[index + 1], this_month)
    next += if is_broken { 2 } else { 1 }

    line = rows[index..next].join("\n")
    whole = tokens.of(line)
    from = after_bullet(whole)
    if from == whole.size { continue }

    margin = line[..whole[from].start]
    depth = margin.char_count() + (tab_width - 1) * margin.count("\t")
    all.push(Row {
      text: line,
      number: index + 1,
      tokens: whole[from..],
      depth,
      is_bullet: from > 0,
    })
  }

  all
}

// Whether a period begins on one line and ends on the next, so that the two are read as one.
fn splits_a_period(above: Str, below: Str, this_month: Int) -> Bool {
  rest = tokens.of(below)
  is_labeled = is_at(rest, after_bullet(rest), "start end from to")
  is_alone = period.after_end(rest, 0, this_month) is some(next)
    and tokens.skip(rest, next, ". , )") == rest.size
  if not is_labeled and not is_alone { return false }

  both = tokens.of("{above}\n{below}")
  seam = both.size - rest.size
  (is_labeled or is_at(both, seam - 1, "-"))
    and tokens
      .find_all(both, at => period.read(both, at, this_month))
      .any(it => it.first < seam < it.next)
}

// A bullet is any mark that can't begin a date, a figure or a name, or a number such as "1.".
fn after_bullet(line: [Token]) -> Int {
  is_numbered = line.size > 2
    and line[0].kind == :number
    and line[0].text.size <= 2
    and is_at(line, 1, ". )")
    and line[1].end < line[2].start
  if is_numbered { return 2 }
  if line.size > 1 and line[0].text == "o" and not line[0].is_capitals { return 1 }
  line.find_where(token => token.kind != :mark or "('~<≤\"".contains(token.text)) else line.size
}

// A line with several periods is cut between each two, unless they're both one job's, as in
// "2015–2017 and 2019–2020".
pub fn parts(line: [Token], this_month: Int) -> List<[Token]> {
  periods = tokens.find_all(line, at => period.read(line, at, this_month))
  leads_with_dates = periods.first()?.first == 0
  var found = List<[Token]>(), from = 0
  for index in 1..periods.size {
    (after, before) = (periods[index - 1].next, periods[index].first)
    if tokens.skip(line, after, ", ; & / and again in from") >= before { continue }
    cut = cut_between(line, after, before, leads_with_dates)
    found.push(line[from..cut])
    from = cut
  }

  if periods.last() is some(last) and included_leave(line, last.next) is some(at) {
    return found + [line[from..at], line[at + 1..]]
  }

  found.push(line[from..])
  found
}

// Where a job's line goes on to a leave, as in "2019–2021, including 3 months of leave".
fn included_leave(line: [Token], after: Int) -> Int? {
  at = after
    + try line[after..].find_where(it => is_among(it.text, "including includes incl minus"))
  rest = line[at + 1..]
  found = tokens.find_all(rest, from => terms.read(rest, from))
  if found is [only] and only.value == :leave { at } else { none }
}

// Words stay with the dates before them on a line that leads with its dates, and otherwise go with
// the dates after them.
fn cut_between(line: [Token], after: Int, before: Int, leads_with_dates: Bool) -> Int {
  var stop: Int? = none, turn: Int? = none, pause: Int? = none
  known = tokens.find_all(line, at => terms.read(line, at))
  for at in after..before {
    if known.any(it => is_in_a_units_name(line, at, it)) { continue }
    if ends_sentence(line, at) { stop = at + 1 }
    if text_at(line, at) == "then" and turn is none { turn = at }
    is_pause = is_at(line, at, ", : | and") and not is_in_parentheses(line[..at])
    if is_pause and (leads_with_dates or pause is none) { pause = at + 1 }
  }

  stop else turn else pause else (if leads_with_dates { before } else { after })
}

// As the "and" of "Labor and Delivery" is, and each point of "Med. Surg."
fn is_in_a_units_name(line: [Token], at: Int, term: Found<Term>) -> Bool {
  is_its_last_point = at == term.next and is_at(line, at, ".") and is_at(line, at - 2, ".")
  term.value is :unit(_) and (term.span().has(at) or (is_its_last_point and term.first < at - 2))
}

fn ends_sentence(line: [Token], at: Int) -> Bool {
  is_abbreviation =
    is_at(line, at - 1, "st mt ft dr med ctr hosp univ approx") or text_at(line, at - 1).size == 1
  text_at(line, at) == ";"
    or (text_at(line, at) == "." and (line[at - 1].kind != :word or not is_abbreviation))
}

fn is_in_parentheses(before: [Token]) -> Bool {
  before.count(token => token.text == "(") > before.count(token => token.text == ")")
}
