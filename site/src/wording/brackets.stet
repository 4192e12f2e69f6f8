// Takes what a heading's brackets say of a change, or of a role since some date, out of the
// heading. It's then read as if it were indented below.
import ../rules/range { Range }
import ./clause { Clause, is_in }
import ./departure
import ./lines { Row }
import ./tokens { Token, is_at }

// Some of a row's tokens, and what they say by themselves.
data Piece { span: Range, said: Clause }

// The clauses of the row at `at`. `plain` has each row's as they are with their brackets left in.
pub fn apart(rows: [Row], plain: [List<Clause>], at: Int, this_month: Int) -> List<Clause> {
  row = rows[at]
  found = pieces(row, this_month)
    .filter(it => may_be_a_change(it.said) and not dates_a_list_item(it.said, plain[at]))
  if found.is_empty() { return plain[at] }

  rest = row.clauses(without(row.tokens, found), this_month)
  if rest.any(it => it.describes_a_duty() or it.has(:leave)) { return plain[at] }

  heading = if rest.any(it => it.is_dated()) { copy rest } else { with_its_dates(rest, plain, at) }
  taken = found.filter(it => is_within(it.said, heading))
  if taken.is_empty() { return plain[at] }
  (row.clauses(without(row.tokens, taken), this_month) + taken.map(it => copy it.said)).sorted_by(
    it => it.start
  )
}

// What's in each pair of brackets, cut at its semicolons and between its dates. They're deeper than
// any line below, so that none of those is taken to be under them.
fn pieces(row: Row, this_month: Int) -> List<Piece> {
  var found = List<Piece>(), open = 0, from = 0
  for at, token in row.tokens {
    if token.text is "(" | "[" {
      open += 1
      if open == 1 { from = at + 1 }
    } else if open == 1 and token.text is ")" | "]" | ";" and from > 1 {
      for part in lines.parts(row.tokens[from..at], this_month).filter(it => not it.is_empty()) {
        said = clause.read(row.text, row.number, part, row.depth + row.text.size, false, this_month)
        found.push(Piece {
          span: Range(from, from + part.size - 1),
          said: Clause { ..said, is_in_brackets: true },
        })

        from += part.size
      }

      from = at + 1
    }

    if open > 0 and token.text is ")" | "]" { open -= 1 }
  }

  found
}

fn may_be_a_change(said: Clause) -> Bool {
  (said.transition is some(change) and (change.opener != :bare or change.when != :undated))
    or said.departure is not none
    or said.is_plainly_about_studies()
    or (said.is_about_studies and said.is_dated())
    or (said.periods is [only] and only.is_since() and said.title != "")
}

// As in "Aya, 2020–2022: Mercy (2020, part-time), Banner (ICU since 2021)". `row` has the line's
// clauses with their brackets left in.
fn dates_a_list_item(said: Clause, row: [Clause]) -> Bool {
  at = row.find_last_where(it => it.start <= said.start) else return false
  is_a_span =
    said.transition is some(change) and change.opener == :bare and change.when is :during(_, _)
  if is_a_span and not said.has(:other_role) { return row[at].words.first() != said.words.first() }
  at > 0 and row[0].has_agency() and row[at].names_another_employer(row[..at])
}

fn is_within(said: Clause, heading: [Clause]) -> Bool {
  if said.is_about_studies and heading.any(it => it.is_dated()) { return true }
  if departure.ends(said, heading) { return true }
  if said.departure is not none and said.transition is none { return false }
  is_the_same_employer = if said.transition is some(change) {
    change.is_at_the_employer_of(heading)
  } else {
    not said.names_another_employer(heading)
  }

  if not is_the_same_employer { return false }
  months = said.transition?.when.months()
    else said.periods.first()?.value.start
    else return heading.any(it => it.is_dated() or it.has_role() or it.has_unit())
  heading.any(line => line.periods.any(it => it.value.months().overlap(months) is not none))
}

// A gap stands in for each piece, with any brackets that it leaves empty.
fn without(line: [Token], taken: [Piece]) -> List<Token> {
  spans = taken.map(it => it.span)
  var kept = List<Token>()
  for at, token in line {
    last: read Token? = kept.last()
    is_gone = is_in(spans, at) or (last?.kind == :gap and token.text == ";")
    if last?.kind == :gap and token.text is ")" | "]" and is_at(kept, kept.size - 2, "( [") {
      _ = kept.remove(kept.size - 2)
    } else if not is_gone {
      kept.push(token)
    } else if last?.kind != :gap {
      kept.push(Token { ..token, kind: :gap, text: "" })
    }
  }

  while kept.last()?.kind == :gap { _ = kept.pop() }
  kept
}

// A heading may have its dates on a line below or above. The lines between have to make one
// heading, with one title, one unit and one hospital, or else the brackets date a job of their own.
fn with_its_dates(rest: [Clause], plain: [List<Clause>], at: Int) -> List<Clause> {
  for step in [1, -1] {
    var heading = rest.list(), next = at + step
    while plain.get(next) is some([line]) and is_beside(line, heading) {
      is_second_date = line.is_dated() and heading.any(it => it.is_dated())
      if is_second_date { break }
      heading.push(line)
      if line.is_dated() and step > 0 { break }
      next += step
    }

    is_one_job = heading.count(it => it.has_role()) <= 1
      and heading.count(it => it.has_unit()) <= 1
      and heading.count(it => it.has(:facility)) <= 1
    if is_one_job and heading.any(it => it.is_dated()) { return heading }
  }

  rest.list()
}

fn is_beside(line: Clause, heading: [Clause]) -> Bool {
  not (line.is_bullet or line.is_prose())
    and heading.any(
      it => it.depth == line.depth
        and (it.last_line + 1 == line.line or line.last_line + 1 == it.line)
    )
}
