// The second stage puts each placement under its agency. A spell in another unit, or a leave, goes
// under its job in the same way.
import ../wording/hours
import ../wording/period { Period }
import ../wording/tokens
import ./entry { Entry }

// Gives, for each entry, the entry that it's under.
pub fn nest(entries: [Entry]) -> List<Int?> {
  claim result.size == entries.size

  // Nothing is under a placement, so every entry is counted in one place.
  claim is_one_level(result)

  var parents = List<Int?>.filled(entries.size, none)
  for index in 0..entries.size {
    if parent_of(index, entries, parents) is some(parent) {
      top = parents[parent] else parent
      attach(edit parents, index, top)
    }
  }

  parents
}

pub spec fn is_one_level(parents: [Int?]) -> Bool {
  every parent in parents {
    if parent is some(at) { 0 <= at < parents.size and parents[at] is none }
  }
}

// Whatever was under the child moves with it.
fn attach(edit parents: List<Int?>, child: Int, parent: Int) {
  if child == parent { return }
  parents = parents.map(it => if it == some(child) { some(parent) } else { it })
  parents[child] = parent
}

// The plainest sign is tried first.
fn parent_of(index: Int, entries: [Entry], parents: [Int?]) -> Int? {
  child = entries[index]
  indented_under(index, entries)
    else entries.find_where(it => is_named_by(it, child))
    else listed_after(index, entries, parents)
    else entries.find_where(it => surrounds(it, child))
}

// A heading with several periods is several entries, and any of them may be the parent.
pub fn indented_under(index: Int, entries: [Entry]) -> Int? {
  child = entries[index]
  above = try entries[..index].last_where(it => it.depth() < child.depth())
  entries.find_where(it => it.heading == above.heading and adopts(it, child))
}

// An agency takes whatever is indented under it. A hospital takes only what's part of that job, and
// a line with hours of its own is a second job.
fn adopts(parent: Entry, child: Entry) -> Bool {
  outer = parent.period() else return parent.dates is none
  inner = child.period() else return true
  shared_months(outer, inner) > 0
    and (parent.has_agency() or not parent.has_unit() or not child.has_hours())
}

// The child says "via Aya", or repeats the agency's name, and the two share some time.
fn is_named_by(parent: Entry, child: Entry) -> Bool {
  has_its_name = child.agency_names().any(name => parent.agency_names().has(name))
    or agents(child).any(word => parent.says(word))
  if not has_its_name or parent.has(:facility) or not agents(parent).is_empty() { return false }
  outer = parent.period() else return parent.dates is none and child.dates is not none
  inner = child.period() else return true

  // One placement often ends in the month that the next begins.
  rank(outer, parent) > rank(inner, child)
    and (shared_months(outer, inner) > 1 or holds(outer, inner))
}

// The words that follow "via" or "through" in its title.
fn agents(entry: Entry) -> List<Text> {
  title = tokens.of(entry.title())
  var found = List<Text>()
  for at in 1..title.size {
    if tokens.is_at(title, at - 1, "via through") and not tokens.is_at(title, at, "a an the") {
      found.push(title[at].text)
    }
  }

  found
}

// Where there's no indent and no name, the sign is that it's next in the list.
fn listed_after(index: Int, entries: [Entry], parents: [Int?]) -> Int? {
  if index == 0 or entries[index].line() > entries[index - 1].last_line() + 1 { return none }
  at = parents[index - 1] else (index - 1)
  (parent, child) = (entries[at], entries[index])
  is_placed = parent.has_agency()
    and not parent.has(:facility)
    and could_be_placed(parent, child)
    and (parent.dates is none or child.dates is none)
  is_undated_leave = child.has(:leave) and child.dates is none
  if is_placed or is_undated_leave or is_move_within(parent, child) { at } else { none }
}

// As in "Mercy Hospital, 2015–2020: med-surg, then ICU from 2018".
fn is_move_within(parent: Entry, child: Entry) -> Bool {
  outer = parent.period() else return false
  inner = child.period() else return false
  parent.has(:facility)
    and child.names_only_a_unit()
    and not child.has_hours()
    and holds(outer, inner)
}

// A job that's mostly inside an agency's dates is taken for a placement, and a leave for part of
// the job around it.
fn surrounds(parent: Entry, child: Entry) -> Bool {
  outer = parent.period() else return false
  inner = child.period() else return false
  is_mostly_inside = holds(outer, inner) or 2 * shared_months(outer, inner) > inner.months().count()
  if not is_mostly_inside or rank(outer, parent) <= rank(inner, child) { return false }
  if child.has(:leave) { return true }
  parent.has_agency()
    and not parent.has(:facility)
    and parent.length() is none
    and could_be_placed(parent, child)
}

fn could_be_placed(agency: Entry, child: Entry) -> Bool {
  is_side_job = is_part_time(child) and not is_part_time(agency) and not child.has(:placement)
  is_another_agency = child.agency_names().any(name => not agency.agency_names().has(name))
    or (child.lists_hospitals and agency.lists_hospitals)
  not (is_side_job or is_another_agency or child.says("staff permanent") or child.has(:other_role))
}

fn is_part_time(entry: Entry) -> Bool {
  entry.heading.any(clause => clause.hours.any(it => it.value.load != hours.full_time))
}

fn shared_months(outer: Period, inner: Period) -> Int {
  outer.months().overlap(inner.months())?.count() else 0
}

pub fn holds(outer: Period, inner: Period) -> Bool {
  inner.start.high >= outer.start.low
    and inner.end.low <= outer.end.high
    and shared_months(outer, inner) > 0
}

// A parent outranks its child by being longer. Of two with the same dates, the placement is the one
// that says so or names a hospital.
fn rank(period: Period, entry: Entry) -> (Int, Bool, Bool) {
  (
    period.months().count(),
    not entry.has(:facility) and not entry.has(:placement),
    entry.has_agency(),
  )
}
