// How a unit is spelled, in a change or after "since".
import ../rules/history { History }
import ../rules/specialty { Specialty }
import ../testing/judging { converted, expect_outcome, outcome }
import ../wording/vocabulary

const job = "ICU RN, Mercy Hospital, Jan 2020 - Dec 2022"

test "a move is read when its unit is spelled the usual way" {
  margin = each("\n", "\n• ")
  for unit in ["Med/Surg", "Labor and Delivery", "Mother/Baby", "Heme/Onc"] {
    expect_outcome("{job}{margin}Transferred to {unit} in Jan 2021", "Not met, 12 months")
  }

  expect outcome("{job}{margin}Transferred to Med/Surg in Jan 2021", [:med_surg])
    == "Met, 24 months"
  expect_outcome("{job}{margin}Transferred from Med/Surg to ICU in Jan 2022", "Not met, 12 months")
}

test "a unit that's spelled the usual way doesn't run a finished job on to today" {
  expect_outcome(
    "ER RN, Mercy Hospital, Jan 2020 - Dec 2021\n• Med/Surg ICU since Jan 2021",
    "Not met, 12 months",
  )
}

test "another employer's name beside the unit is still another employer's" {
  expect_outcome("{job}\nTransferred to County Hospital Med/Surg in Jan 2021", "Met, 36 months")
}

fn capitalized(word: Str) -> Text { "{word[..1].upper_ascii()}{word[1..]}" }

// Each way of writing one of the vocabulary's phrases.
fn spellings(phrase: Str) -> List<Text> {
  words = phrase.words().list().map(capitalized)
  joints = if words.size == 1 { [""].list() } else { [" ", "-", "/", " / ", " & ", " and "].list() }
  joints.map(it => words.join(it)) + [phrase.upper_ascii(), phrase.replace(" ", "/")]
}

// These have more words or marks than any one phrase.
const longer_names: List<Text> = [
  "Cardiac Cath Lab",
  "Cardiac Catheterization Lab",
  "Hematology/Oncology",
  "Palliative Care",
  "Post Anesthesia Care Unit",
  "Med/Surg ICU",
  "Labor and Delivery Unit",
  "Med. Surg.",
  "Inpatient Rehab",
  "Skilled Nursing Facility",
]

// The unit that a heading is surely in, if it has this name.
fn in_a_heading(name: Str) -> Specialty? {
  [only] =
    converted("RN, {name}, Mercy Hospital, 2020").positions[0].mapping.possible else return none
  only
}

const lines: [Str] = [
  "JOB\nTransferred to UNIT in Jan 2021",
  "JOB\n• Moved from UNIT to the PACU in Jan 2021",
  "JOB\n• In Jan 2021 moved to UNIT, in Jan 2022 moved to the PACU",
  "JOB (UNIT since Jan 2021)",
  "JOB\n• UNIT RN, per diem, since Jan 2021",
  "JOB\n• Kaiser UNIT RN since Jan 2021",
]

test "a change gives the same figures with any spelling of its unit that a heading may have" {
  set_time_limit(120s)
  line = lines[each(0..lines.size)].replace("JOB", job)
  phrases = vocabulary.terms.filter((_, term) => term is :unit(_)).keys()

  // Other nursing is many kinds of work, and each is one of its phrases.
  var first = Map<Text, History>()
  for names in phrases.map(it => spellings(it)) + [longer_names] {
    for name in names {
      unit = in_a_heading(name) else continue
      text = line.replace("UNIT", name)
      history = converted(text).history
      kind = if unit == :other_nursing { copy names[0] } else { "{unit.name}" }
      expect (text, history) == (text, first.get_or_insert(kind, history))
    }
  }
}
