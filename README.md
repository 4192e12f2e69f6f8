# Work Histories to Experience

A web page that turns a nurse's loosely dated work history into months of experience by specialty.

Paste a résumé or your own notes. The page finds the positions, nests placements under their agency, maps unit names to specialties and weights part-time work. It draws the timeline, and gives the least and the most that the wording supports. Set what a posting needs, and it says Met, Not met or Not settled. If it isn't settled, it lists the questions to ask, and each answer that you pick narrows the figures. Where it has misread something, you can correct that without touching the text. There's no server, and nothing is sent anywhere.

    stet run --watch    # serves it at http://127.0.0.1:8080
    stet prove          # proves the rules
    stet test           # runs the tests, some of them in Chromium
    stet release        # writes the site to site/dist

It's written in Stet, whose pages are experimental. It has been tried only in Chromium.

## Limits

Where the wording can't settle a reading, the page keeps to a simple rule. These are the ones most likely to mislead, and "How it reads, and where that stops" has the rest. Most can be put right with a correction. A number in brackets is that of a bug in REVIEWS.md, which has examples. Of its other bugs, 1, 2, 3 and 15 are mended, and so are the four bullets of 18.

**These can give a false Met.**

| Wording | What the page does |
|-|-|
| No hours, or only a word that it doesn't know, such as "weekends", or "part-" and "time" on two lines | Full time, marked "assumed" |
| A unit with no title that it knows: "Dietitian, ICU" | RN work, marked "RN assumed" |
| "Charge nurse, 2021 - 2022" below an LPN's job, with no bullet or indent | A job of its own, as an RN |
| A unit in an employer's name or a remark: "Critical Care Staffing", "wants ICU" | The job's unit |
| "Transferred to another unit", with none named | No move |
| "Left for the ER", with no date, where that was within the job's dates | The next job, so no move |
| A leave in a summary or under Education, or on a line with the word "coverage" | Not a leave, and listed under "Not counted" if it has dates |
| A charity's name that's laid out like a heading, or a license or a degree that names a unit or a hospital | What follows is paid work |
| An agency that it doesn't know, with a placement that has no indent and no "via", or one named like a hospital, as "Memorial Nurse Partners" is | An ordinary job, so part-time hours can be added to its placement's |
| A job within two agencies' dates that's listed nearer to the wrong one | The nearer one's placement, with that one's unit |
| One part-time job under two titles, with its hospital, unit or hours given differently | Two jobs, added together |
| "1/15 - 3/20" or "Jan 15 - present", where days were meant, and "01/12/2020", where the day was first | January 2015 to March 2020, since January 2015, and January 12 |
| Short placements such as "Jan - Apr 2020" | Four months for 13 weeks, since a named month counts in full |
| A change with no date, answered for most of the job | The answer goes for all of it. This can give a false Not met too |
| A move in the sentence that gives the job: "has been at Mercy since 2015 and moved to the ICU last year" (18) | ICU from the job's start |
| Placements with a length and no bullet or indent (4) | Lost, so the agency's whole span is sure |
| "ICU" on the line below a children's hospital (5), "Intensive Care Nursery" or "Infant ICU" (24) | The adults' ICU |
| "ICU/Neuro" (12), or "Portland OR" with no comma (13) | Just ICU, and the operating room |
| "Leaves of absence", "Two maternity leaves", or a leave "covered by FMLA" (8) | Takes nothing off, or earns credit |
| A hospital's hours above several titles (10) | Only the first title has them |
| "4 hrs/day, 5 days/week" or "48 hours (biweekly)" (11) | Full time, with no "assumed" |
| A unit or hours on a line of its own, where jobs take several lines (16) | Can go to the job beside it. This can give a false Not met too |
| A heading of five lines or more (17) | Can lose its hours or its title |
| Marks around a heading or a title, as in `**CNA**` or "2. Volunteering", or a PDF's "ﬁ" (19) | Not seen, so what follows is RN work |
| "Three 13-week assignments", "every summer" or "except Mar - Aug" (22) | All of the job's dates count |
| A dated line that isn't the nurse's job: a reference, "Away from the ICU since 2021", or a certificate above the first heading | A job |

**These can give a false Not met.**

| Wording | What the page does |
|-|-|
| A job that's set aside: under Skills, Education or Volunteering, in a sentence above the first heading, or with no title in Council Bluffs | Still says Not met, and quotes the job beside that if it has dates and a unit that's wanted or at half |
| A side role with dates under an ICU job: "ER code team, 2021", "ACLS Instructor, 2021" or "Nurse educator, 2021 - 2022" | A spell in that work, which takes the job's months |
| A second job that's indented under an employer with no hospital's word, such as "Kaiser" | Part of that job, so it takes that job's months |
| "On call" in a job's heading | A per diem job |
| A start and an end in two columns, or "Jan 2020 - still employed" (6) | Single months |
| A loose word in a period: "2018 - sometime in 2022" or "Jan 2020 up to Dec 2022" (23) | Just its first date |
| Two jobs that follow one another by exact days (14) | Can lose a month between them |
| "Peds CVICU" or "Pediatric Cardiac Intensive Care Unit" (7) | Never the PICU |
| "Assistant Director of Nursing", or a placement at "Texas Tech" (24) | Not RN work |
| "Hours per week: 24-36", "Hours: 19:00 - 07:00", "MICU (50%), SICU (50%)" or "2 days and 1 night a week" (25) | Surely fewer hours than they were |
| A job with no dates just below an agency | Held to the agency's dates, with no question about its own |
| A job on the side that's within an agency's dates | Its placement, which takes the agency's months |

**These are safe, but ask more than they need to.**

- "AACN, 2018 - present" counts toward the most.
- A health system that lists its hospitals has no sure months between them.
- A leave with no dates can take a long career's least to 0, until it's given dates.
- A leave that may be from either of two jobs lowers the least of both, until the questions are answered.
- Two leaves that give only their lengths, or one in a long résumé, can take the least to 0.
- Two placements with no dates can make the most far too high.

**Answers and corrections can go astray.**

- Where two positions with no dates are worded alike, editing the first can move its correction to the second (9). A correction can pass in the same way to another nurse's history that's pasted over this one.
- Editing a heading drops its corrections with no notice, and Ctrl+Z doesn't bring them back.
- Two jobs whose headings read alike get questions that read alike (20).
- Correcting a leave's dates after answering "No leave" can turn that answer into a leave (21).
- Leaving out an agency's only placement makes its whole span sure, and drops the answer about the months between placements.
- The copied summary doesn't say where an RN's title or full time was assumed.

## How it counts

- **A named month counts in full,** so Jan–Dec 2020 is 12 months on every reading.
- **A job that gives no hours is full time,** and the page marks it "assumed". An agency that lists no placements counts as one such job. "Agencies" and "A change within a job", below, say where the hours are asked about instead.
- **A month that two jobs share goes first to the selected posting's specialty.** The others get what's left, the largest first, so the table can change with the posting. Each posting is judged by itself.
- **Part-time is 12 to 32 hours, and per diem 2 to 24,** of a 40-hour week. 36 or more is full time.

## Counting a related unit at half

Each posting has a second list, "Counts at half", which starts empty and is kept with it. Work in one of those specialties earns half of what it would if the posting wanted it, and that's added to the months in the wanted ones. So a full-time month earns half a month, and a month at 20 hours a week earns a quarter. The look back, the verdict, "Toward this posting" and the questions all take it in, and the tab and the summary name it.

Two rules always hold. A posting with nothing at half is judged by its wanted specialties alone. And adding a specialty at half never lowers that posting's least or most, and changes no other posting.

- **The list never has "Not RN work" or a wanted specialty.** One that becomes wanted leaves it. While a posting takes any nursing, the list is kept, but is hidden and has no effect.
- **A shared month goes to the wanted work first, and what's left of it is halved.** So 20 hours of ICU beside full-time step-down earn three quarters of a month, and two full-time step-down jobs earn half.
- **A position that needs dates, or was set aside,** is asked about or quoted just as one in a wanted specialty is.
- **"Months by specialty" takes no notice of the list.** Nothing in it is halved or served sooner, so where jobs overlap, a specialty's row may have less than the work that was halved.
- **The halves are added up before anything is rounded.** An exact figure is still rounded down and a most up, so 0–0.75 shows as "0–0.8", and as "0.7" once another specialty at half makes it exact.
- **Half credit can leave the range wider than it needs to be,** but never narrower. That happens in a month that may have gone to a placement or to its agency, if one is wanted, the other is at half and their hours differ. It also happens where too many jobs such as "6 months in 2019" overlap for every start to be tried, since one at half gets no earlier a turn than one that earns nothing. The questions close both gaps.

## Correcting a reading

Press Correct beside a position, or Count it beside something that was set aside. The pasted text stays as it is, and the figures, the questions and the verdicts are what they'd be if it had plainly said so. Each correction is marked beside what was read, is listed under the verdict and in the summary, and can be taken back by itself. The order in which they're made makes no difference.

Two rules always hold. The figures follow exactly the corrections that the summary lists, each on the position that it was made for. And the three rules below hold, whatever is corrected.

| Correction | What it does |
|-|-|
| Dates | A start and an end, each a month or a year, or "present" for the end, replace the written dates and any length. An end before the start is refused. One of the two that isn't touched stays as it was read, even if that's "summer 2019" |
| Specialty | One or more, which may include "Not RN work", overrule the unit, the title and the notes. Several mean any one of them |
| Hours | Full time, part-time, per diem or 1 to 40 a week overrule all that its heading and notes say of hours |
| What it's under | It stands by itself, or is the placement of another position, whatever their dates. Nothing goes under itself, under what's under it, or under a leave |
| Count it | What was set aside becomes a position, with its notes and what's indented under it |
| Leave it out | It goes to "Not counted", with all that's under it. A Not met quotes it if it has dates and a wanted unit, its own or its agency's |

A leave can be given dates, or the job that it's from, or be left out.

- **Only a change is a correction.** To vouch for what was only assumed, pick it: "Full time" in place of "As read", or the box under the specialty.
- **A placement takes its agency's corrected unit and hours,** if it has none of its own. One that only its dates make a placement may still have had up to full time. With no title of its own it takes the corrected title too, so under "Not RN work" it earns nothing.
- **A specialty or hours never changes what's under what.** After any other correction, positions nest by the usual rules, except one whose place was corrected. So a position that's picked as an agency also takes the jobs within its dates that stood by themselves, as any agency does. Its placement is under its other spells too, where they share a month.
- **A position that's left out keeps its other corrections.** What went with it comes back if it's made to stand by itself.
- **Counting a line reads nothing else again** but what's under it. That's what's indented under it, and any lines with no dates straight below it, unless it's a bullet or a job's duty. A repeat that's counted is another job, so it may be added to the original and to its placements.
- **Each part of a split job is corrected by itself,** except in what it's under, which goes for the whole job. A part's start is the date of the change, so correcting it moves the end of the part before. A part that's made to last longer puts off the next, and one that's cut short leaves a gap. A correction that was made before the job was split stays the whole job's.
- **A leave goes with the job that it's shown under,** when that's left out. One that was said to be from an agency stays with the agency.
- **An answer that a correction rules out isn't used** while that correction stands.
- **Corrections are kept as answers are.** One is used only while its heading reads as it did, and one that names another position needs both. Anything with no dates also needs the heading that it's written under, and so does a leave that's written twice.
- **One that can't be followed is listed as not in use,** and is in neither the count nor the summary. That happens to the hours of a line that's no longer counted, for example.

## The rules, and what's proved

A *reading* picks one start, end, share of full time and specialty for each position, from those that the page took its wording to allow. The proofs of these three rules begin once each position has been read, nested, split at its changes and given its ranges of dates, hours and units. They end with the verdict and the figures for the least and the most. So a line that's misread can give a wrong verdict without breaking any proof, and REVIEWS.md lists some that do.

1. **No calendar month earns more than one month of total credit.** It's proved that the most for a month is never over one month, and that on any reading the specialties' shares of a month add up to no more than one. The specialties' "Most" figures come from different readings, so that column can add up to more than the total.
2. **A requirement is marked met only when the lowest reading satisfies it.** It's proved that every reading falls between the least and the most, and that the verdict is Met just when the least is enough. It's Not met just when the most falls short, and no position that needs dates might count toward the posting.
3. **An agency and its own placements are never counted twice.** It's proved that the least, and so a Met, never counts an agency in a month that one of its placements covers, however deeply they're nested. Of the most, it's proved only that no one month gets more than the agency's hours or its placements' hours, whichever is greater. Recognizing a placement as its agency's is only tested.

These proofs cover half credit too. They show that the range is never too narrow, but not that it's as narrow as it could be. So it's only tested that the most isn't too high once the months are added up, or work at half is halved.

These are proved too:

- **No position is lost once it's been read and corrected, even in being split.** Each, whole or in at least one part, is counted or listed as needing dates, unless it's left out. So is each part that comes out of the split. It's only tested that those parts have all of their job's months, that leaving one out lists it and takes nothing else but what's under it, and that a placement which is shown under two spells with its agency earns just once.
- **An answer narrows just one position,** and rules out only the readings that disagree with it. If one reading fits all the answers, it's kept, and each answer whose position is still there is used.
- **What a posting asks for:** which specialties count in full and which at half, and which months a look back covers. A specialty that becomes wanted leaves the list at half, and changing either list changes nothing else in the posting.
- **Half credit, on any one reading.** The posting earns halfway between what it would without those specialties and with them wanted, rounded down to a thousandth of a month. With nothing at half, a month earns just its wanted work, up to one month. Adding a specialty at half never lowers what a reading earns. That it never lowers the least or the most, and changes no other posting, is only tested.
- **What a Not met quotes.** Of the dated passages that were set aside, it's just those that name a unit that's wanted or at half, and no other verdict quotes any. Finding those passages and their units is only tested.
- **Parts of how a correction is followed.** A corrected specialty or hours overrules whatever the position's text and its agency say. The page and the summary list just the corrections that are on a position. Making or taking back a correction changes no other, and the form never gives dates that end before they start. Getting each correction to the right position, and from there into the figures, is only tested.
- **The rounding.** The least is rounded down to a tenth of a month and the most up, and an exact figure is rounded down. So the least never seems to reach a requirement that it misses.

**Reading the text is only tested.** That covers finding positions, dates, hours, units and changes, where a job is split and what each part has, and matching a placement with its agency or a leave with its job. It goes by English keywords and layout, so a misread line can give a wrong verdict. The page marks the words that it used, shows how it read each position, and lists the dated lines that it set aside.

These are only tested too:

- That a career's true months lie between the least and the most, and equal both if nothing is vague. Careers of up to four jobs, with placements, agencies under agencies and leaves, are drawn and written as résumés.
- That the order of separate jobs changes no posting's figures or verdict, except by which of two agencies is nearer to a job.
- That an RN's job that names a unit, a hospital or an agency isn't lost under a heading, that a title which isn't an RN's never helps to meet a posting, that a duty, call or weekends never lower the most, and that adding a license, a degree, a membership or a summary that's set aside changes no figure. The tests in site/src/resumes draw these from lists of wordings and layouts, so other wordings may be misread.
- That a true account of a job's hours, length or dates never gives a false verdict, that an agency and a placement with no indent share no month, whatever RN's title a travel assignment has, that pasting a job again changes nothing, and that a second title never raises the least. These are drawn from lists of wordings too.
- That whatever is truly answered, no month is surely credited with a unit, a title or hours from the other side of a dated change, that a change never adds a month to its job, and that "since" stays within its job. The changes and their wordings are drawn from lists too.
- That a month of an LPN's or an aide's job is sure just when the job has said by then that she became an RN. Three titles in a row are drawn, as changes and as dated roles.
- That a certificate or schooling never raises the least and never lowers the most, and that a change beside one means what it does alone. Their wordings are drawn from lists too.
- That a promotion leaves open just Other nursing and the unit that she was last in.
- That a line about the job that she left for changes no job, with no date or the last month's.
- That a change gives the same figures with any spelling of its unit. Every name that the page knows is tried, with six ways of joining its words.
- That a job within several agencies' dates counts as if it were indented under the nearest, apart from its hours, that days with no year earn nothing, and that a leave means the same beside a job with no title.
- That every dated line is a position, or dates a change in one, or is listed under "Not counted", whatever is corrected.
- That the figures follow just the corrections that the summary lists, in any order, that each counts as it says, that a specialty or hours never changes the nesting, and that a position is counted under what it's shown under. The tests in site/src/corrected draw histories and corrections for these, and compare corrected dates, specialties, hours and leavings out with a text that plainly says the same.
- That the least and the most are no wider than they need to be. Histories of three jobs, nested in every way, are compared with a model that tries every reading. They match it unless a placement's dates are vague, and are then no wider than taking each month's lowest and highest reading. With a unit at half, they're then no wider than halfway between the figures without it and with it wanted.
- That the questions go on until the requirement is settled.
- That an answer or a correction stays with its position when other lines are edited. Where two positions with no dates are worded alike, editing the first can move its correction to the second.
- That Clear, an example and Undo each offer back the history that they replace. Typing or pasting over a history doesn't, and Ctrl+Z brings back only its text.
- Which rows the table of specialties has, the verdict's words, the sentences around the figures, and all that the page draws, saves and passes to the rules.

None of the three rules rests on a check at run time.

## How it reads, and where that stops

**Sections.** A heading with the word experience, work, employment, history, background, assignments or positions begins work, unless it's about volunteering, school or rotations. In any section but volunteering or rotations, work also begins again at a position that has an RN's title, an employer, a start and an end (or "present"). A summary's sentences stay set aside.

- A heading that begins work is a line of up to six words, with no dates or bullet. Under any other, a job that lacks one of those four parts doesn't begin work again, so it's listed as not counted.
- Any name beside the title is taken for the employer, except a state's or a board's.
- Volunteering and rotations last until the next heading. One that the page doesn't know has to follow a blank line or be in capitals, and be in capitals if theirs is. A charity's name that's laid out like that ends the section too.

**Licenses and degrees.** Under a heading on licenses, certifications or education, a position that names no unit, no hospital and no agency is set aside, with the lines under it, even after a job has turned up there. A heading that also begins work, such as "Licenses and Work History", doesn't have this rule. "Education and Experience" does, since a heading about school never begins work.

- So "RN, Kaiser" is set aside there too, even with "24-bed ICU" in a bullet, and a degree or a license that names a unit or a hospital can still count. A course on the next line, such as "Pediatric Advanced Life Support", gives no unit, but it's known only by words such as support, course or program.
- A job there keeps its notes, its leaves and what's indented under its agency or its hospital. A placement that isn't indented has to name a unit or a hospital itself. Hospitals under a degree don't make it an agency.
- Where jobs there are laid out differently, with no blank line between them, one can lose its hospital or its unit to the job before, and is then set aside.
- The list lasts until the next heading. One that the page doesn't know has to follow a blank line, and a school's name of several words that's laid out like that can end the list early.

**Memberships.** Under any heading or none, a position is set aside, with the lines under it, if it has no RN's title and its own heading has the word member, membership, association, society, committee or council. "Nurses" isn't a title, and nor is the "Nurse" of "Nurse Practice Council" or "Association of Nurse Practitioners". An RN who works for an association loses nothing, and nor does a job with such a word in one of its duties.

- Only those six words are known, and the plurals of the last four. So "AACN, 2018 - present" counts toward the most, and a job with no title in Council Bluffs is set aside.
- "Nurse" or "RN" anywhere else in the heading is a title, as in "Visiting Nurse Association", unless that's where she's a member. So is one on the line beside it that no other job has a use for.
- A line with no dates just below a job's heading is that job's duty, even with no bullet. So "Mercy Hospital, 2019 - 2021" over "Chair, ICU Practice Council" counts toward the most.

**Summaries.** Where a history has a heading that begins work, the sentences above the first such heading are a summary's, and are set aside. So is a line that opens with "Summary:", "Profile:" or "Objective:", wherever it is, with any lines that it wraps onto. A position above the first heading that isn't written as a sentence still counts, with its notes. So do a recruiter's notes in sentences, where there's no such heading.

- A sentence has two linking words, such as at, since or with, or one and a period, or a word such as seeking or she. A line with an employer, and dates that a comma sets off, is a heading instead. So "ER RN at County from 2019 to 2021" is set aside. So is "ICU nurse since 2015", with no employer on its line or hospital on the next.
- Only those three labels are known, alone or with a word such as professional or career.
- A short remark among notes, such as "Strong ICU background", is a heading that begins work if its words are capitalized, or if a position that isn't a sentence is just below it.

**Titles.** Work as an aide, a tech, an LPN, a PCA or patient care associate, a therapist, a pharmacist, a registrar, a health unit coordinator or a student earns nothing, and nor does a student's preceptorship. An RN who precepts loses nothing. A position with a unit and no title that the page knows, its own, its agency's or its section's, counts as RN work, and "How it was read" marks it "RN assumed".

- A title that the page doesn't know, such as "Dietitian", is the same as none, so look at each position that has the mark.
- Under a section heading with a title that isn't an RN's, such as "LPN Experience", every job with no title of its own has that one, until the next section. One that's under a titled job or agency in that section has that title instead. The heading needs a word for work, such as experience or roles, so a bare "LPN" or "REGISTERED NURSE" neither begins a section nor ends one.
- A job with both kinds of title, such as "CNA, then RN", "Nurse Intern" or "RN Preceptorship", counts only toward the most. So does one whose only title is a non-RN's, in a bullet or an indent just below the heading.
- Within a job whose title isn't an RN's, a change or a dated role surely makes her an RN only if it says RN or registered nurse. With just "nurse", as in "Promoted to charge nurse" or "Nurse manager, 2021 - 2022", those months count only toward the most, and the page asks. That goes for "LPN Charge Nurse" too, for a title that comes from the section, and for an LPN's agency's placements, unless only their dates make them so.
- Once that job has dated her becoming an RN, a later rank takes nothing away. An RN's title in another job doesn't show that, and nor does "Passed the NCLEX". A dated "Charge nurse" with no bullet or indent is a job of its own, and so an RN's.

**Agencies.** A position whose heading names no hospital, and which has a dated hospital indented under it, is an agency, whatever its name.

- A hospital is known by a word such as hospital, medical center, clinic, regional or memorial. So "Banner" alone doesn't make an unknown name an agency. A health system that lists its own hospitals is taken for an agency.
- A name that ends in Agency or Staffing is an agency's, whatever else is in it. A comma, a tab, a bracket or a word such as via parts two names. An agency that has a hospital's word and ends in some other way, such as "Memorial Nurse Partners", is taken for a hospital, unless it has "Regional" and "Staffing".
- The hospital's dates have to touch the position's, and its line can't be a duty or an award.
- A job that says "via" or "through" an agency is its placement, even if it runs past the agency's dates.
- With no indent and no "via", a job that says "staff" stands by itself, unless it calls itself a travel job, an assignment or a contract. That has to be in its heading, or in a note that says nothing else. Such a job is a placement whatever its hours, and whatever RN's title it has.
- A job that gives no hours, and that only its dates make a placement, may have had anything from its agency's hours up to full time, and the page asks. One that's indented, names an agency or calls itself travel, an assignment or a contract has its agency's hours. Either way it takes its months from the agency, so an agency on the side earns nothing in them.
- An agency may be under another. A placement takes any title, unit, hours or dates that it lacks from the nearest one that gives them.
- A job with no indent and no "via", within the dates of two separate agencies, is the placement of the nearest of them above it, or with none above, of the first below. So the order of the list matters, and the other agency is still added to it. Indent it to say whose it is.
- A placement that runs through two spells with its agency is shown under both, and counted once. One with no dates could be in either, so it's listed as needing dates.

**Leaves.** A leave that's indented under a job is taken out of that job and its placements, and no other. With no indent, it's taken out of the one job around it. If it overlaps several jobs, or only the edge of one, it lowers just the least, and the page asks how long the nurse was away from each.

- A job that ends in the month that a leave begins, begins in the month that it ends, or lies within a longer break, loses nothing.
- A leave with a length and no dates belongs to the job just above it, or to the job whose line goes on with "including". If that has placements, the least takes it out of each until the questions are answered. After a blank line, it may be from any job, and the least takes it out of each.
- A leave on the line below a job is a leave from it, whether or not the job has a title. So "Mercy Hospital, Mar - May 2021" over "Maternity leave" is a job with an undated leave. A leave takes the dates beside it as its own only if they name no workplace, or are below it and name no unit.
- A leave with no length and no dates, or with dates that run backward, may have lasted for all of the job that it's under, or of any job if it's under none. It lowers only the least, and is listed as needing dates.

**Hours and duties.** Below a job's heading, "as needed" and "intermittent" give hours only on a line that speaks of nothing but the job's hours, its shift or when they changed. On any other line below it, the remaining words and figures for hours may lower the least, but never the most, and "PT" in a list with OT or INR isn't hours. In the heading, they all give hours, and so does "on call". "Contingent" means per diem there, and nothing in a bullet or an indent below it.

- A dated line that's indented under a job, and shares a month with it, is part of that job. Only under a hospital can it be a second job, which it is if it gives part-time hours that differ from the job's. So a real second job that's indented under "Kaiser" takes its months from that job.
- "Up to", "at least" and their like leave the other end of the hours, or of a length, open. A rate that the page can't put a figure on, such as "twice a month", lowers the least to 2 hours a week. A bare "12 hours" or less may be a week's or a shift's.
- Hours that changed with no date, as in "0.8 FTE, then per diem" or "Later went part-time", may have been either for any of the job.
- A job with no unit in its heading is surely in one that a note gives the size of, as in "24-bed ICU", unless that follows to, from, for or with. After "Started in med-surg" or "Started as a CNA", none of the job is surely in its heading's unit.
- Hours that follow a blank line and head some jobs, as in "Per Diem Experience" or "Part-time:", lower the least of each one until the next section.
- A line is about hours alone if all its words are on a short list. So "Worked as needed" makes a job per diem, and "Part-time while in school" lowers only the least.
- A line that's level with a leave or a spell just above it may be about that or about the whole job. So its hours, or a move that it tells of with no date, lower the job's least too. Under an agency, one that follows a placement is just the placement's.
- A duty that has dates, or has lost its bullet, is told from a heading by how it opens, as with a verb in the past tense. One that opens with a unit or a title, such as "ER code team, 2021", is read as a spell in that work, and can still lower the most.

**One job under two titles.** Where two part-time jobs have the same hospital, unit and hours, and one's dates lie within the other's, that one counts only toward the most, and the page asks how many hours it added. With equal dates, just one of them does. A leave under it may be from the other too.

- The hospital is known by its name, without its town, or by the name above it if it gives none. "Mercy" and "Mercy Hosp." are "Mercy Hospital", and "Mercy Medical Center" isn't. Units are the same if their specialties are, as the MICU's and the SICU's are.
- The two are still added together if either names no employer, if only one names its unit, if their hours are given differently, as "part-time" and "0.5 FTE" are, or if their dates only overlap.

**Call and weekends.** "Every other weekend" anywhere, and "on call" below a heading, with any figure for that call, may lower the least but never the most. Where the job says that it's full time, or gives no hours and its agency says so, they change nothing, unless the line tells of a change of hours. So a job that really was just every other weekend is Not settled until its hours are answered.

- A figure is the call's if it's on the same line, and is joined to "on call" or is a count of hours or shifts that follows it. So "24 hrs/wk, on call" gives the job's hours, and so does a figure on the next line or beside "every other weekend". A count of nights that's short of full time is the call's on either side.
- A change is known by a word such as then, later, went or switched, or by "since" or "from" with a date.
- A dated position with these words, in a unit that the job around it doesn't name, may be a job on the side. Indented under a hospital, it's a second job. Within a full-time agency's dates, it stands by itself and the agency has no sure months.

**A change within a job.** A change of unit, title or hours that's dated within a job splits the job there. What's new holds from that month until it changes again or the job ends, and all else carries over. Each part is shown, asked about and corrected by itself. A leave comes off the part that it falls in, and a spell or a placement that runs across the change is split with it.

- The change may be in a bullet, an indent or the heading's brackets. On any other line below, it has to open with a word such as transferred, moved, promoted or went, or speak only of hours. "Until Dec 2021" includes December.
- Where a change leads to the heading's own unit or hours, even assumed ones, or to being an RN, the job began with that unknown, and the page asks. Unknown hours are 2 to 40 a week. If the line says what came before, as "from med-surg" does, that's used. So is a heading's title that isn't an RN's. "Returned to full-time" leaves the start unknown too, and "Promoted to ICU charge nurse" doesn't.
- After a change to a title that counts as Other nursing, such as nurse manager, nurse educator or wound care nurse, the work may be that or the unit that she was last in, and the page asks. After "transferred", "moved" or "left" it's a move, even in "Moved up to nurse manager". So is a change that names another unit, or no title, as "Switched to endoscopy" does. "Nurse educator, 2021 - 2022", with no word for a change, is a spell in that work.
- A change with no date splits nothing, and nor does "Started in med-surg" or "First two years in med-surg". The doubt covers the whole job, and the question says that its answer does. So an answer that's true of only some of the job can give a wrong verdict.
- A job with no dates of its own isn't split, and nor is one whose length ties its end to a vague start, as in "2020 - 2022 (20 months)", since parts could add months to it. Its changes read as if they had no date, until its dates are corrected.
- A line isn't a change if it names another employer, may be a duty, is about call or weekends, or is dated outside the job. Each word up to the new unit, title or hours has to be on a short list, so "Was recruited to the ER in 2021" only puts the unit in doubt. Without a word for a change, "ER, per diem, since 2021" is a job on the side.
- A unit's name is read as it is in a heading, so "Med/Surg", "Labor and Delivery" and "Heme/Onc" are never another employer, here or after "since". A capitalized word beside it that the page doesn't know, as in "Women's Postpartum", is still taken for an employer's name.
- A line that's level with a placement is the placement's if it's within its dates. One that's level with a spell or a leave is the job's.
- Hours that are listed under a dated change may be the whole job's or not, so they lower only the least.
- Brackets on a line of the heading that has no other dates are a change only if the lines beside it plainly make one heading. Otherwise they date a job of their own.
- Two changes whose dates overlap, such as two "in 2021", may have come in either order.

**Certificates and school.** The unit or the title that she's certified in, or is at school for, isn't the job's, and changes no figure. Going to school, or being a student since some date, splits nothing. The school's hours only put the job's in doubt, dated or not. A real change on the same line still counts, as in "Went part-time in 2021 while in school".

- A certificate is known by "certified", "certification", "certificate" or "credentialed", or by "Critical Care Registered Nurse (CCRN)". School is known by a word such as school, student, course, studying or enrolled, or by "RN program". So "ICU training since 2021" is still a spell in the ICU. A line with two dates is read as two, and each needs such a word.
- "Became a certified nursing assistant" is still a change of title. So is a certified title after as, from or to, as in "Worked as a certified surgical tech". "Student nurse" is a title unless "since" follows it.
- "Certified ICU Nurse" is a job's title in a heading that has no other, or beside another employer's name. So it is with dates of its own and no bullet or indent, unless it says "since". Under a job with dates it's otherwise a certificate, even where it was a real spell.
- "Nursing student" may have been her work there, if the job has no RN's title, or if it gives no hours or degree and ends some time after beginning with the job. None of the job is then sure.
- A line that's set aside as a degree, as "Returned to nursing school part-time" or "Started my BSN part-time" is, leaves the job's hours as they were. Hours after a comma, as in "Returned to school, per diem", are taken for the school's.

**The job that she left for.** A line such as "Left in 2022 for a home health job" changes no figure, if it has no date, or one that may be the job's last month, as that's been corrected. The next job earns nothing from it, even if it's named, unless the line gives a start and an end.

- The line has to open with left, resigned or quit, and go on with "for" or "to". It may be in the heading's brackets. Elsewhere in the heading, its unit and its hours are taken for the job's.
- With any other date it's read as any other line is, and so may be a change. So it is if it names the unit that she left, as "Left the ICU for the ER" does, or a non-RN's title or part-time hours that the heading lacks, or if it says that she returned.
- So "Left for the ER", with no date, changes nothing even where the ER was in the same hospital and within the job's dates.

**Since.** In a bullet, an indent or brackets, "since" a date that may be within the job lasts only as long as the job, unless the line names another employer. "Present" still means today.

- An employer is known by a hospital's or an agency's word, by "at" or "via", or by a capitalized name that isn't part of a title. It's another if the job's heading lacks one of its words. So "Kaiser ICU RN since 2021" ends with the job above it, and a hospital that's listed under an agency runs to today.

**Baylor.** Next to the word plan, program, shift, shifts, weekend or weekends, "Baylor" means part-time. Otherwise, followed by Scott, University, College, St, Medical, Health or Hospital, it's part of the employer's name. Anywhere else it could be either, so it stays in the name and may lower the least, but never the most.

- A comma or a spaced dash parts two words, so "Baylor, weekends" could be either. "Baylor Medical ICU" is taken for the employer.

**Dates on two lines.** A start and an end that are labeled (Start and End, with or without "date", or From and To) are one period, on one line or on two in a row. So are a date with a dash at the end of a line and a date that's alone on the next.

- Nothing else may come between the two, not even a blank line. A start whose end isn't found, or can't be read, may have run until today. An end whose start can't be read is listed as needing dates.

## Other things that it does

- A job whose heading has the same words, dates and hours as an earlier one is counted once, with the notes of both. If it's reworded, it's another job, or a second title.
- Beside a Not met, and in its copied summary, the page quotes each position or line that was set aside, has dates and names a unit that the posting wants or counts at half. The verdict stays. It quotes them however long ago they were, and whatever their title. One that names no unit is listed only under "Not counted".
- The current month and the future earn nothing. With exact days, a job's length is counted from those, with three days' grace. Dates in figures have the month first.
- A period is listed as needing dates if each end is a month's name and a bare number up to 31, and nothing else in it gives a year. So "Jan 20 - Dec 21" has to be corrected or rewritten even where years were meant. "Jan '15 - Mar '20", "1/15 - 3/20", "Jan 15 - Mar 2020" and "Jan 15 - present" are months and years, even where days were meant.
- "Jan or Feb 2020", "spring/summer 2019" and "2019 or 2020" are any month from the first through the second.
- The months between an agency's listed placements count only toward the most. If the agency names no unit, they're in one of its placements' units or in "Other nursing".
- A position with no dates, or with dates that run backward, is left out of the figures. If it might count, the verdict can't be Not met.
- Placements that give a length but no dates may have overlapped, as far as the page knows. So three of 13 weeks have a least of 3 months until their starts are answered. With many such jobs, or vague placements, the range can be wider than it needs to be, but never narrower.
- An answer is used only while its position's heading reads as it did, and for a placement with no dates, its agency's too. It's dropped once any of their words is gone from the history. A history lasts as long as its tab, and postings stay in the browser.
- The figures are worked out again at each key. A long résumé takes about a fifth of a second, ten placements with no dates about half a second, a job with 30 changes under a second, and a contrived one with 25 vague positions two or three seconds. A posting with units at half has more jobs to ask about, and can take over twice as long.

## The code

| In site/src | |
|-|-|
| wording/ | Reads dates, lengths, hours, names, changes, studies, departures and phrases from a line |
| stages/ | Finds, nests, maps and weights the positions. parts.stet splits a job at its changes, ranks.stet says when an LPN has become an RN, and correcting.stet lays the corrections over them |
| resumes/ | Tests that go from a pasted résumé to its verdict. drawing.tests draws whole careers |
| corrected/ | Tests that correct a history |
| rules/ | Counts the months. earning.stet defines what a reading earns, in full and at half, and the rest is proved against it |
| report/ | Works out the timeline, the questions, the summary and the form for a correction |
| views/, app.stet, desk.stet, postings.stet | The page and its state |

It uses Stet's look, data table, tabs, menus, MultiSelect, dialog, toasts, tooltips and icons. It leaves out `code_view`'s `CodeField`, which doesn't wrap lines, since pasted paragraphs need to wrap. It leaves out `panes`, since the results scroll with the page and stack on a phone, and `uploads`, since résumés come as PDF or Word files that it can't read. It leaves out the data table's `grid` too: a correction is made in a dialog, since positions under "Not counted" have no row.
