// The findings as plain text, to paste into an email or a candidate's file.
import ../rules/requirement { Judgment, Requirement }
import ../stages/conversion { Conversion }
import ./answers { Used }
import ./asking
import ./breakdown { Row }
import ./figures
import ./fixes
import ./left_out
import ./questions { Question }
import ./verdict

pub fn write(
  conversion: Conversion,
  requirement: Requirement,
  judgment: Judgment,
  rows: [Row],
  open: [Question],
  used: [Used],
) -> Text {
  uncounted = verdict.uncounted(requirement, conversion.undated)
  corrected = fixes.in_use(conversion)
  var outcome: List<Text> = [
    "{verdict.title(judgment.verdict)}: {figures.months(judgment.credit)}. {verdict.explain(judgment, requirement, uncounted.size)}",
  ]
  if not corrected.is_empty() { outcome.push(fixes.count(corrected)) }

  about_dates = if judgment.verdict == :open { uncounted } else { [] }
  to_ask = about_dates.map(it => "- {it.position.title}: {asking.about_dates(it)}")
    + open.map(question => {
      position = conversion.positions[question.job]
      "- {position.title}: {asking.wording(question, position)}"
    })

  answered = used.map(it => {
    position = conversion.positions[it.job]
    "- {position.title}: {answers.describe(it.answer.fact, position)}"
  })

  set_aside = left_out.to_quote(conversion.passages(), requirement, judgment.verdict)

  [
    section("Needs {verdict.describe(requirement)}", outcome),
    section("My corrections", corrected.map(it => "- {it.name}, {it.text()}")),
    section(
      left_out.title,
      set_aside.map(it => "- “{it.text}” {left_out.explain(it.reason, recruiter: "me")}."),
    ),
    section(
      "By specialty, over the whole career",
      rows.map(row => "- {row.label}: {figures.months(row.credit)}"),
    ),
    section(
      "Not counted, for want of dates",
      conversion.undated.map(it => "- {it.position.title}"),
    ),
    section("Answers so far", answered),
    section("Questions to ask", to_ask),
  ]
    .filter_map(it => copy it)
    .join("\n\n")
}

fn section(title: Str, lines: [Text]) -> Text? {
  if lines.is_empty() { none } else { "{title}\n{lines.join("\n")}" }
}
