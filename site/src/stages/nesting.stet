// Puts each placement under its agency. A spell in another unit, or a leave, goes under its job in
// the same way.
import ../rules/range { Range }
import ../rules/tree { Tree }
import ../wording/clause { Clause }
import ../wording/hours
import ../wording/names
import ../wording/period { Period }
import ../wording/tokens
import ./entry { Entry }
import ./extras
import ./leaves
import ./placing
import ./ranks
import ./sections
import ./version { Version }
import ./weighting

// What shows that an entry is under another, from the plainest sign to the weakest.
pub type Sign = indent | name | order | dates

// All the entries that a sign points to, the closest fit first.
data Link { sign: Sign, candidates: List<Int> }

// The entries that one is directly under, and those that it only may be. A leave's `named` has the
// jobs that it's written under or was put under, whether or not it takes anything from them.
pub data Parents {
  sure: List<Int> = [],
  possible: List<Int> = [],
  named: List<Int> = [],
  is_by_dates: Bool = false,
}

pub fn Parents.all(self) -> List<Int> { @sure + @possible }

// In the `tree`, each entry is under the first of its sure parents.
pub data Nesting { tree: Tree, parents: List<Parents> }

pub fn Nesting.possible_children(self, parent: Int) -> List<Int> {
  List
    .filled_by(@parents.size, at => at)
    .filter(at => @parents[at].sure.has(parent) or @parents[at].possible.has(parent))
}

// An entry's parents, without any that the tree has put under it to break a circle.
pub fn Nesting.parents_above(self, child: Int) -> Parents {
  all = @parents[child]
  Parents {
    sure: all.sure.filter(it => not @tree.is_within(it, child)),
    possible: all.possible.filter(it => not @tree.is_within(it, child)),
    named: all.named.filter(it => not @tree.is_within(it, child)),
  }
}

// Some entries, and how they nest.
pub data Arranged { entries: List<Entry>, nested: Nesting }

pub fn Arranged.new(take entries: List<Entry>) -> Arranged {
  nested = nest(entries)
  for at in 0..entries.size {
    says_so =
      calls_itself_travel(entries[at]) or entries[at].has_agency() or entries[at].has(:placement)
    entries[at].is_placed_by_dates = nested.parents[at].is_by_dates and not says_so
  }

  Arranged { entries, nested }
}

pub fn nest(entries: [Entry]) -> Nesting {
  claim result.tree.above.size == entries.size and result.parents.size == entries.size

  // When a job is moved, the next one in its list stays where it was, but a leave goes by where
  // that job is now.
  var links = List<Link>(), closest = List<Int?>.filled(entries.size, none), moved = copy closest
  for index, entry in entries {
    links.push(link_of(index, entries, if entry.has(:leave) { moved } else { closest }))
    closest[index] = links[index].candidates.first()
    moved[index] = if entry.is_corrected_in(:place) {
      placing.picked(entry, entries)
    } else {
      closest[index]
    }
  }

  // What a line points to may itself be a placement, even of an agency that's listed later.
  rough = Tree(closest)
  var parents = List.filled_by(entries.size, index => {
    (entry, link) = (entries[index], links[index])
    holders = holders_of(entry, link, entries, if entry.has(:leave) { moved } else { closest })
    choose(innermost(holders, rough), link.sign, index, entries, rough)
  })

  placing.overrule(edit parents, entries)

  // The leaves are placed once the jobs have been.
  jobs = tree_of(parents)
  for index in places(entries, it => it.nests_as_a_leave()) {
    named = parents[index].all()
    parents[index] = Parents { ..leaves.parents_of(index, named, entries, jobs), named }
  }

  placing.untangle(edit parents, entries)

  Nesting { tree: tree_of(parents), parents }
}

pub fn tree_of(parents: [Parents]) -> Tree { Tree(parents.map(it => it.sure.first())) }

fn link_of(index: Int, entries: [Entry], parents: [Int?]) -> Link {
  child = entries[index]
  for sign in Sign.all {
    found: List<Int> = match sign {
      :indent => indented_under(index, entries)
      // With no indent, a leave that has dates is matched with every job that they reach.
      _ if child.has(:leave) and child.dates is not none => []
      :name => places(entries, it => is_named_by(it, child))
      :order => if listed_after(index, entries, parents) is some(at) { [at] } else { [] }
      :dates => places(entries, it => surrounds(it, child))
    }

    if found.is_empty() { continue }
    if sign == :dates {
      return Link { sign, candidates: found.sorted_by(at => distance(at, index)) }
    }

    return Link { sign, candidates: found.sorted_by(at => fit(entries[at])) }
  }

  Link { sign: :dates, candidates: [] }
}

pub fn places<T>(all: [T], is_wanted: fn(T) -> Bool) -> List<Int> {
  List.filled_by(all.size, at => at).filter(at => is_wanted(all[at]))
}

// All that's above an entry in the list is nearer than anything below it.
fn distance(at: Int, from: Int) -> (Bool, Int) { (at > from, (at - from).abs()) }

// The shortest fits best. A tie is settled by the words, so that their order doesn't matter.
fn fit(entry: Entry) -> (Bool, Rank, Text) {
  period = entry.period() else return (true, (0, false, false, false), entry.text())
  (false, rank(period, entry), entry.text())
}

fn holders_of(child: Entry, link: Link, entries: [Entry], closest: [Int?]) -> List<Int> {
  if link.sign != :indent {
    return link.candidates.map(at => holder(at, child, entries, closest))
  }

  // In one list, "Mercy via Aya" is under the "Aya" beside it.
  if agents(child).is_empty() { return link.candidates }
  link.candidates + places(entries, it => is_named_by(it, child)).filter(at => {
    closest[at] is some(outer)
      and link.candidates.has(outer)
      and is_inner_agency(entries[at], entries[outer], child)
  })
}

pub fn choose(holders: [Int], sign: Sign, child: Int, entries: [Entry], tree: Tree) -> Parents {
  // A job within the dates of two agencies is the nearer one's, in each of its spells there.
  if sign == :dates and holders.min_by(at => distance(at, child)) is some(nearest) {
    spells = [nearest]
      + holders.filter(at => at != nearest and is_same_agency(entries[at], entries[nearest]))
    is_in_doubt = may_be_a_side_job(entries[child], entries[nearest])
    return if is_in_doubt {
      Parents { possible: spells }
    } else {
      Parents { sure: spells, is_by_dates: true }
    }
  }

  // Otherwise they're spells with one agency, and only dates can say which it was in.
  if holders.size <= 1 or entries[child].dates is not none { return Parents { sure: holders } }
  if tree.descendants(child).all(at => entries[at].dates is none) {
    return Parents { possible: holders }
  }

  // It only gathers placements that have dates of their own, and has no sure months itself.
  spells = holders.sorted_by(at => entries[at].period()?.start.low else 0)
  Parents { sure: spells[..1], possible: spells[1..] }
}

// Beside a full-time agency, adding the two together can't earn more than the agency alone.
fn may_be_a_side_job(child: Entry, agency: Entry) -> Bool {
  extras.may_be_on_the_side(child, agency)
    and not child.has(:placement)
    and usual_load(agency).has(hours.full_time.low)
}

// Whether `other` is one more spell with the same agency, and not a placement that names it.
pub fn is_another_spell(agency: Entry, other: Entry) -> Bool {
  agency.heading == other.heading
    or (is_same_agency(agency, other)
      and [copy agency, copy other].all(it => not it.is_at_a_facility() and agents(it).is_empty()))
}

fn is_same_agency(one: Entry, other: Entry) -> Bool {
  one.heading == other.heading or one.agency_names().any(name => other.agency_names().has(name))
}

// Leaves out each that has another of them under it.
pub fn innermost(candidates: [Int], tree: Tree) -> List<Int> {
  var found = List<Int>()
  for at in candidates {
    if not candidates.any(other => tree.is_under(other, at)) { found.push_unique(at) }
  }

  found
}

// Goes up from an entry to the first that can hold the child. Only an indent puts one placement
// under another, unless that's an agency in its own right.
fn holder(from: Int, child: Entry, entries: [Entry], parents: [Int?]) -> Int {
  var at = from

  // The limit is for entries that point to each other.
  for _ in entries {
    parent = parents[at] else break
    if is_inner_agency(entries[at], entries[parent], child) { break }
    at = parent
  }

  at
}

// "Travel RN, Banner" under Aya has a word for an agency, but is only a placement.
fn is_inner_agency(inner: Entry, outer: Entry, child: Entry) -> Bool {
  words = agents(child) + ["agency staffing"]
  not inner.has_hospital()
    and (inner.lists_hospitals
      or inner.agency_names().any(name => not outer.agency_names().has(name))
      or words.any(word => inner.says(word) and not outer.says(word)))
}

// A heading with several periods is several entries, and any of them may be the parent.
fn indented_under(index: Int, entries: [Entry]) -> List<Int> {
  above = outdented_from(index, entries) else return []
  is_a_hospital = is_a_hospitals(above, entries)
  places(
    entries,
    it => it.heading == entries[above].heading and adopts(it, entries[index], is_a_hospital),
  )
}

pub fn outdented_from(index: Int, entries: [Entry]) -> Int? {
  entries[..index].find_last_where(it => it.depth() < entries[index].depth())
}

// A job's heading, with those of all that it's indented under.
pub fn lines_over(index: Int, entries: [Entry]) -> List<Clause> {
  above = outdented_from(index, entries) else return entries[index].heading
  lines_over(above, entries) + entries[index].heading
}

// Whether a job is a hospital's own. One that names no employer has the one that it's indented
// under.
fn is_a_hospitals(index: Int, entries: [Entry]) -> Bool {
  job = entries[index]
  if sections.names_an_employer(job) or job.has_hospital() {
    return job.has_hospital() and not job.has_agency()
  }

  is_a_hospitals(outdented_from(index, entries) else return false, entries)
}

// A hospital takes only what's part of that job. Any other takes whatever is indented under it.
fn adopts(parent: Entry, child: Entry, is_a_hospital: Bool) -> Bool {
  outer = parent.period() else return parent.is_undated()
  inner = child.period() else return true
  shared_months(outer, inner) > 0
    and not (is_a_hospital and parent.has_unit() and is_second_job(child, parent))
}

// It has part-time hours of its own. The job's own hours, or full time, leave no room for a second.
fn is_second_job(child: Entry, job: Entry) -> Bool {
  has_own_hours = is_part_time(child) and usual_load(child) != usual_load(job)
  (has_own_hours or extras.may_be_on_the_side(child, job))
    and not (child.has(:placement) or is_an_lpns_rank(child, job))
}

// As a job of its own, it would surely be an RN's.
fn is_an_lpns_rank(child: Entry, job: Entry) -> Bool {
  ranks.title_of(Version.of(child), []) == :nurse
    and ranks.title_of(Version.of(job), []) == :other
    and not child.heading.any(it => it.names_another_employer(job.heading))
}

fn usual_load(entry: Entry) -> Range { weighting.weigh(extras.without(Version.of(entry)), []).load }

// The child says "via Aya", or repeats the agency's name, and the two share some time.
fn is_named_by(parent: Entry, child: Entry) -> Bool {
  is_via = agents(child).any(word => parent.says(word))
  has_its_name = is_via or child.agency_names().any(name => parent.agency_names().has(name))
  if not has_its_name or parent.is_at_a_facility() or not agents(parent).is_empty() { return false }
  outer = parent.period() else return parent.is_undated() and not child.is_undated()
  inner = child.period() else return true

  // One placement often ends in the month that the next begins, and the parent may be one.
  shared = shared_months(outer, inner)
  if is_via and shared > (if names_only_a_company(parent) { 0 } else { 1 }) { return true }
  rank(outer, parent) > rank(inner, child) and (shared > 1 or holds(outer, inner))
}

// "Travel RN, Aya Healthcare" does, and "Aya, Banner ICU" names a place as well.
fn names_only_a_company(entry: Entry) -> Bool {
  words = entry.heading
    .flat_map(it => it.unknown_words())
    .filter(
      word => not tokens.is_among(word.lower_ascii(), "healthcare health nurses nursing inc llc")
    )

  if not entry.agency_names().is_empty() { return words.is_empty() }

  title = entry.title()
  line = tokens.of(title)
  if names.of_agencies(title, line, []).first() is some(name) {
    return words.all(word => title[line[name.low].start..line[name.high].end].contains(word))
  }

  // Any other firm has one word for its name, as "Staffing Solutions" has.
  entry.says("staffing") and words.size <= if entry.has(:facility) { 0 } else { 1 }
}

// The words that follow "via" or "through" in its title.
fn agents(entry: Entry) -> List<Text> {
  title = tokens.of(entry.title())
  var found = List<Text>()
  for at in 1..title.size {
    if tokens.is_at(title, at - 1, "via through") and not tokens.is_at(title, at, "a an the") {
      found.push(title[at].text)
    }
  }

  found
}

// Where there's no indent and no name, the sign is that it's next in the list.
fn listed_after(index: Int, entries: [Entry], parents: [Int?]) -> Int? {
  if not follows_closely(index, entries) { return none }
  at = holder(index - 1, entries[index], entries, parents)
  (parent, child) = (entries[at], entries[index])
  is_placed = parent.has_agency()
    and not parent.is_at_a_facility()
    and could_be_placed(parent, child)
    and (parent.dates is none or child.is_undated())
  is_undated_leave = child.has(:leave) and child.dates is none
  if is_placed or is_undated_leave or is_move_within(parent, child) { at } else { none }
}

pub fn follows_closely(index: Int, entries: [Entry]) -> Bool {
  index > 0 and entries[index].line() <= entries[index - 1].last_line() + 1
}

// As in "Mercy Hospital, 2015–2020: med-surg, then ICU from 2018".
fn is_move_within(parent: Entry, child: Entry) -> Bool {
  outer = parent.period() else return false
  inner = child.period() else return false
  parent.has(:facility)
    and child.names_only_a_unit()
    and not child.has_hours()
    and holds(outer, inner)
}

// A job that's mostly inside an agency's dates is taken for a placement, and a leave for part of
// the job around it.
pub fn surrounds(parent: Entry, child: Entry) -> Bool {
  outer = parent.period() else return false
  inner = child.period() else return false
  is_mostly_inside = holds(outer, inner) or 2 * shared_months(outer, inner) > inner.months().count()
  if not is_mostly_inside or rank(outer, parent) <= rank(inner, child) { return false }
  if child.has(:leave) { return true }

  // "Aya, 2021 (13 weeks)" is a placement itself, and so is "Banner via Aya".
  parent.has_agency()
    and not parent.is_at_a_facility()
    and (parent.length() is none or outer.shape != :within)
    and agents(parent).is_empty()
    and could_be_placed(parent, child)
}

fn could_be_placed(agency: Entry, child: Entry) -> Bool {
  is_travel = calls_itself_travel(child)
  is_side_job =
    is_part_time(child) and not is_part_time(agency) and not (is_travel or child.has(:placement))
  is_another_agency = child.agency_names().any(name => not agency.agency_names().has(name))
    or (child.lists_hospitals and agency.lists_hospitals)
  has_other_role = (child.has(:other_role) and not (is_travel and child.has_rn_title()))
    or (child.has_only_its_sections_title()
      and child.heading[0].section_titles != agency.heading[0].section_titles)

  // "Staff Nurse" and "Permanent Charge Nurse" are also titles that a traveler may have.
  is_staff = if is_travel {
    child.says("permanent") and not child.says("charge")
  } else {
    child.says("staff permanent")
  }

  not (is_side_job or is_another_agency or is_staff or has_other_role)
}

const travel_words = "travel traveler traveling travelling assignment contract"

// It may say so in a note of its own, but "Oriented travel nurses" is a duty.
fn calls_itself_travel(job: Entry) -> Bool {
  job.says(travel_words) or job.notes.any(note => {
    note.says(travel_words)
      and note.words.all(word => tokens.is_among(word, "{travel_words} a an week weeks rn nurse"))
  })
}

fn is_part_time(entry: Entry) -> Bool {
  entry.heading.any(
    clause => clause.hours.any(
      it => it.value.topic is :job | :status and it.value.load != hours.full_time
    )
  )
}

pub fn shared_months(outer: Period, inner: Period) -> Int {
  outer.months().overlap(inner.months())?.count() else 0
}

pub fn holds(outer: Period, inner: Period) -> Bool {
  inner.start.high >= outer.start.low
    and inner.end.low <= outer.end.high
    and shared_months(outer, inner) > 0
}

type Rank = (Int, Bool, Bool, Bool)

// A parent outranks its child by being longer. Of two with the same dates, the placement is the one
// that says so or names a hospital, or failing that, some other place.
fn rank(period: Period, entry: Entry) -> Rank {
  (
    period.months().count(),
    not entry.is_at_a_facility() and not entry.has(:placement),
    entry.has_agency(),
    names_only_a_company(entry),
  )
}
