// The rows of the table of experience by specialty.
import ../rules/history { History }
import ../rules/ledger
import ../rules/range { Range }
import ../rules/specialty { Specialty }
import ../stages/mapping

// The row with no specialty is for all the nursing that has no row of its own.
pub data Row { label: Text, specialty: Specialty?, credit: Range }

// Where jobs overlap, the specialties that are `served_first` take their share of the month, and
// then the others do, from the one with the most work down.
pub fn rows(history: History, served_first: [Specialty], this_month: Int) -> List<Row> {
  others = specialty.nursing.filter(
    it => it != :other_nursing and not served_first.has(it) and is_named(history, it)
  )
  order = served_first + others.sorted_by(it => -size_of(history, it))
  groups = order.map(it => List.filled(1, it)) + [specialty.nursing]

  var found = List<Row>()
  for index, line in ledger.lines(history, Range(0, this_month - 1), groups) {
    if order.get(index) is some(specialty) {
      found.push(Row { label: specialty.label, specialty, credit: line.credit })
    } else if line.credit.high > 0 {
      found.push(Row { label: "Other units", specialty: none, credit: line.credit })
    }
  }

  found
}

fn is_named(history: History, specialty: Specialty) -> Bool {
  history.jobs.any(job => job.specialties.has(specialty) and mapping.is_stated(job.specialties))
}

// The work that's surely in a specialty, before any overlap is taken off.
fn size_of(history: History, specialty: Specialty) -> Int {
  history.jobs
    .filter(job => job.is_surely_in([specialty]))
    .sum(job => job.length.low * job.load.low)
}
