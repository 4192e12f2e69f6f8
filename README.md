# Work Histories to Experience

This is a web page for nurse recruiters. You paste in a work history, and it tells you how many months of experience that comes to in each specialty, and whether it meets a posting. Histories are often vague, with agency placements, part-time jobs that overlap and dates such as "summer 2019". So the page gives the least and the most that the wording supports, and lists the questions that would settle the matter. It runs in your browser, and nothing is sent anywhere.

## Try it

You need Stet, and node 22.15 or later. Run `stet run` in this folder, and open http://127.0.0.1:8080. Stet's pages are experimental, and this one has been tried only in Chromium.

1. Press Clear, and paste in this history.
   ```
   Travel ICU RN, Aya Healthcare, Jan 2023 - Dec 2024
     - Mercy Hospital, Jan - Jun 2023
     - County Hospital, ER, Jul 2023 - Dec 2024
   Step-down RN, Bay Hospital, summer 2019 - Dec 2022
   • Transferred to ICU in Jan 2021
   • Went half time in Jul 2022
   ```
2. The first posting asks for ICU. Type 24 under "Months needed", and press Enter. The page says **Met, 27 months**. Those are 18 at full time at Bay, 3 for her six months at half time, and 6 at Mercy.
3. Ask for 36 months, and add Step-down under "Counts at half". The page says **Not settled, 35.5–36.5 months**, and asks which was her first month at Bay Hospital.
4. Press Jul 2019. The page says **Met, 36 months**.

Before you rely on a verdict, look over "How it was read", further down the page. If a position was misread, press Correct beside it. "Copy summary" gives you the verdict, the months and the questions as plain text.

## What's proved, and what's only tested

**The counting is proved.** The page takes each position to allow a range of starts, ends, hours and specialties, and a *reading* picks one of each for every position. From those ranges to the verdict and its figures, Stet has proved three rules for every history, with any corrections and any half credit. None of them rests on a check at run time.

1. **No calendar month earns more than one month of total credit.** The most for a month is never over one month, and on any reading the specialties' shares of a month add up to no more than one.
2. **A requirement is marked met only when the lowest reading satisfies it.** Every reading falls between the least and the most, and the verdict is Met just when the least is enough. It's Not met just when the most falls short, and no position that needs dates might count toward the posting.
3. **An agency and its own placements are never counted twice.** The least, and so a Met, never counts an agency in a month that one of its placements covers, however deeply they're nested. Of the most, it's proved only that no one month gets more than the agency's hours or its placements' hours, whichever is greater.

**Reading the text is only tested.** That covers finding the positions and their dates, hours, units and changes, splitting a job, and matching a placement with its agency or a leave with its job. It goes by English keywords and layout, so a misread line can give a wrong verdict without breaking any proof. [Limits](#limits) has the known ways. It's also only tested that the range is no wider than it needs to be, and that the page shows what was worked out. [The proofs and the tests](#the-proofs-and-the-tests) has the details.

## How it counts

- **A named month counts in full,** so Jan–Dec 2020 is 12 months on every reading. With exact days, a job's length is counted from those, with three days' grace. The current month and the future earn nothing.
- **Hours are a share of a 40-hour week.** 36 or more is full time, part-time is 12 to 32, and per diem is 2 to 24. A job that gives none is full time, and is marked "assumed", except where the rules below say that the page asks.
- **A month that two jobs share goes first to the selected posting's specialty.** The others get what's left, the largest first, so the table can change with the posting. Each posting is judged by itself.
- **The specialties' "Most" figures come from different readings,** so that column can add up to more than the total.
- **A position with no dates, or with dates that run backward,** is left out of the figures, and is listed as needing dates.
- **What's set aside is listed under "Not counted".** A Not met and its summary also quote each such position or line that has dates and names a unit that's wanted or at half, however long ago it was and whatever its title. The verdict stays.
- **A history lasts as long as its tab,** and postings stay in the browser.

### Counting a related unit at half

Each posting has a second list, "Counts at half", which starts empty and is kept with it. Work in one of those specialties earns half of what it would if the posting wanted it. So a full-time month earns half a month, and a month at 20 hours a week earns a quarter. The look back, the verdict, "Toward this posting" and the questions all take it in, and the tab and the summary name it. A position in one that needs dates is asked about as a wanted one is.

Two rules always hold. A posting with nothing at half is judged by its wanted specialties alone. And adding a specialty at half never lowers that posting's least or most, and changes no other posting.

- **The list never has "Not RN work" or a wanted specialty.** One that becomes wanted leaves it. While a posting takes any nursing, the list is kept, but is hidden and has no effect.
- **A shared month goes to the wanted work first, and what's left of it is halved.** So 20 hours of ICU beside full-time step-down earn three quarters of a month, and two full-time step-down jobs earn half.
- **"Months by specialty" takes no notice of the list.** So where jobs overlap, a specialty's row may have less than the work that was halved.
- **The halves are added up before anything is rounded.** So 0–0.75 shows as "0–0.8", and as "0.7" once another specialty at half makes it exact.

## Answers and corrections

Each answer that you pick narrows the figures. To correct a misreading, press Correct beside a position, or Count it beside something that was set aside. The pasted text stays as it is, and the figures, the questions and the verdicts are what they'd be if it had plainly said so. Each correction is marked beside what was read, is listed under the verdict and in the summary, and can be taken back by itself.

One rule always holds. The figures follow exactly the corrections that the summary lists, each on the position that it was made for, in whatever order they were made.

| Correction | What it does |
|-|-|
| Dates | A start and an end, each a month or a year, or "present" for the end, replace the written dates and any length. An end before the start is refused. One of the two that isn't touched stays as it was read, even if that's "summer 2019" |
| Specialty | One or more, which may include "Not RN work", overrule the unit, the title and the notes. Several mean any one of them |
| Hours | Full time, part-time, per diem or 1 to 40 a week overrule all that its heading and notes say of hours |
| What it's under | It stands by itself, or is the placement of another position, whatever their dates. Nothing goes under itself, under what's under it, or under a leave |
| Count it | What was set aside becomes a position, with its notes and what's indented under it. Any lines with no dates straight below it come too, unless it's a bullet or a job's duty. Nothing else is read again. A repeat that's counted is another job, so it may be added to the original and to its placements |
| Leave it out | It goes to "Not counted", with all that's under it, and keeps its other corrections. What went with it comes back if it's made to stand by itself. A Not met may quote it for its own unit or its agency's |

- **Only what you alter is a correction.** To vouch for what was only assumed, pick it: "Full time" in place of "As read", or the box under the specialty.
- **A placement takes its agency's corrected unit and hours,** just as it would written ones. With no title of its own it takes the corrected title too, so under "Not RN work" it earns nothing.
- **A specialty or hours never changes what's under what.** After any other correction, positions nest by the usual rules, except one whose place was corrected. So a position that's picked as an agency also takes the jobs within its dates that stood by themselves. Its placement is under its other spells too, where they share a month.
- **Each part of a split job is corrected by itself,** except in what it's under, which goes for the whole job. A part's start is the date of the change, so correcting it moves the end of the part before. A part that's made to last longer puts off the next, and one that's cut short leaves a gap. A correction that was made before the job was split stays the whole job's.
- **A leave can be given dates, or the job that it's from, or be left out.** It goes with the job that it's shown under, when that's left out. One that was said to be from an agency stays with the agency.
- **An answer or a correction is used only while its position's heading reads as it did,** and is dropped once any of those words is gone from the history. An answer about a placement with no dates needs its agency's heading too. A correction needs that of any position that it names, and for anything with no dates or a leave that's written twice, the heading that it's written under.
- **An answer that a correction rules out isn't used** while that correction stands.
- **A correction that can't be followed is listed as not in use,** and is in neither the count nor the summary. That happens to the hours of a line that's no longer counted, for example.

## How it reads

The page marks the words that it used, behind the pasted text.

### Sections

A line of up to six words, with no dates or bullet, begins work if it has the word experience, work, employment, history, background, assignments or positions, unless it's about volunteering, school or rotations. In any section but volunteering or rotations, work also begins again at a position that has an RN's title, an employer, a start and an end (or "present"). Any name beside the title is taken for the employer, except a state's or a board's.

Volunteering and rotations last until the next heading. One that the page doesn't know has to follow a blank line or be in capitals, and be in capitals if theirs is.

**Licenses and degrees.** Under a heading on licenses, certifications or education, a position that names no unit, no hospital and no agency is set aside, with the lines under it, even after a job has turned up there. A heading that also begins work, such as "Licenses and Work History", doesn't have this rule, but "Education and Experience" does. The list lasts until the next heading, and one that the page doesn't know has to follow a blank line.

- A course on the next line, such as "Pediatric Advanced Life Support", gives no unit. It's known only by words such as support, course or program.
- A job there keeps its notes, its leaves and what's indented under its agency or its hospital. A placement that isn't indented has to name a unit or a hospital itself. Hospitals under a degree don't make it an agency.

**Memberships.** Under any heading or none, a position is set aside, with the lines under it, if it has no RN's title and its own heading has the word member, membership, association, society, committee or council, or the plural of one of the last four.

- "Nurses" isn't a title, and nor is the "Nurse" of "Nurse Practice Council" or "Association of Nurse Practitioners". "Nurse" or "RN" anywhere else in the heading is one, as in "Visiting Nurse Association", unless that's where she's a member. So is one on the line beside it that no other job has a use for.
- A job with such a word in one of its duties loses nothing. A line with no dates just below a job's heading is that job's duty, even with no bullet. So "Mercy Hospital, 2019 - 2021" over "Chair, ICU Practice Council" counts toward the most.

**Summaries.** Where a history has a heading that begins work, the sentences above the first such heading are a summary's, and are set aside. So is a line that opens with "Summary:", "Profile:" or "Objective:", alone or with a word such as professional or career, wherever it is, with any lines that it wraps onto. A summary's sentence never begins work again. A position above the first heading that isn't a sentence still counts, with its notes. So do a recruiter's notes in sentences, where there's no such heading.

- A sentence has two linking words, such as at, since or with, or one and a period, or a word such as seeking or she. A line with an employer, and dates that a comma sets off, is a heading instead. So "ER RN at County from 2019 to 2021" is a sentence. So is "ICU nurse since 2015", with no employer on its line or hospital on the next.
- A short remark among notes, such as "Strong ICU background", is a heading that begins work if its words are capitalized, or if a position that isn't a sentence is just below it.

### Dates

- Dates in figures have the month first. "Jan or Feb 2020", "spring/summer 2019" and "2019 or 2020" are any month from the first through the second.
- A period is listed as needing dates if each end is a month's name and a bare number up to 31, and nothing else in it gives a year. So "Jan 20 - Dec 21" has to be corrected or rewritten even where years were meant. "Jan '15 - Mar '20" is months and years.
- A start and an end that are labeled (Start and End, with or without "date", or From and To) are one period, on one line or on two in a row. So are a date with a dash at the end of a line and a date that's alone on the next. Nothing may come between the two, not even a blank line. Such a start whose end isn't found, or can't be read, may have run until today. An end whose start can't be read is listed as needing dates.
- In a bullet, an indent or brackets, "since" a date that may be within the job lasts only as long as the job, unless the line names another employer. "Present" still means today. An employer is known by a hospital's or an agency's word, by "at" or "via", or by a capitalized name that isn't part of a title. It's another if the job's heading lacks one of its words. So "Kaiser ICU RN since 2021" ends with the job above it, and a hospital that's listed under an agency runs to today.

### Titles and units

Work as an aide, a tech, an LPN, a PCA or patient care associate, a therapist, a pharmacist, a registrar, a health unit coordinator or a student earns nothing, and nor does a student's preceptorship. An RN who precepts loses nothing. A position with a unit and no title that the page knows, its own, its agency's or its section's, counts as RN work, and is marked "RN assumed".

- Under a section heading with a title that isn't an RN's, such as "LPN Experience", every job with no title of its own has that one, until the next section. One that's under a titled job or agency in that section has that title instead. The heading needs a word for work, such as experience or roles, so a bare "LPN" or "REGISTERED NURSE" neither begins a section nor ends one.
- A job with both kinds of title, such as "CNA, then RN", "Nurse Intern" or "RN Preceptorship", counts only toward the most. So does one whose only title is a non-RN's, in a bullet or an indent just below the heading.
- Within a job whose title isn't an RN's, a change or a dated role surely makes her an RN only if it says RN or registered nurse. With just "nurse", as in "Promoted to charge nurse" or "Nurse manager, 2021 - 2022", those months count only toward the most, and the page asks. That goes for "LPN Charge Nurse" too, for a title that comes from the section, and for an LPN's agency's placements, unless only their dates make them so.
- Once that job has dated her becoming an RN, a later rank takes nothing away. An RN's title in another job doesn't show that, and nor does "Passed the NCLEX".
- A job with no unit in its heading is surely in one that a note gives the size of, as in "24-bed ICU", unless that follows to, from, for or with.

### Hours and duties

The hours in a heading are the job's, and there "on call" and "contingent" mean per diem. Below it, a line gives the job's hours only if it speaks of nothing but those, its shift or when they changed, which goes by a short list of words. So "Worked as needed" makes a job per diem. On any other line, as in "Part-time while in school", hours may lower the least but never the most, and "as needed" and "intermittent" mean nothing. "Contingent" means nothing in a bullet or an indent, and "PT" in a list with OT or INR isn't hours.

- "Up to", "at least" and their like leave the other end of the hours, or of a length, open. A rate that the page can't put a figure on, such as "twice a month", lowers the least to 2 hours a week. A bare "12 hours" or less may be a week's or a shift's.
- Hours that follow a blank line and head some jobs, as in "Per Diem Experience" or "Part-time:", lower the least of each one until the next section.
- A dated line that's indented under a job, and shares a month with it, is a spell within that job. Only under a hospital can it be a second job, which it is if it gives part-time hours that differ from the job's.
- A duty that has dates, or has lost its bullet, is told from a heading by how it opens, as with a verb in the past tense.
- A line that's level with a leave or a spell just above it may be about that or about the whole job. So its hours, or a move that it tells of with no date, lower the job's least too, and a dated change is the job's. Under an agency, a line that follows a placement is just the placement's, as a change is if it's within the placement's dates.

**Call and weekends.** "Every other weekend" anywhere, and "on call" below a heading, with any figure for that call, may lower the least but never the most. Where the job says that it's full time, or gives no hours and its agency says so, they change nothing, unless the line tells of a change of hours. That's known by a word such as then, later, went or switched, or by "since" or "from" with a date.

- A figure is the call's if it's on the same line, and is joined to "on call" or is a count of hours or shifts that follows it. So "24 hrs/wk, on call" gives the job's hours, and so does a figure on the next line or beside "every other weekend". A count of nights that's short of full time is the call's on either side.
- A dated position with these words, in a unit that the job around it doesn't name, may be a job on the side. Indented under a hospital, it's a second job. Within a full-time agency's dates, it stands by itself and the agency has no sure months.

**Baylor.** Next to the word plan, program, shift, shifts, weekend or weekends, "Baylor" means part-time. Otherwise, followed by Scott, University, College, St, Medical, Health or Hospital, it's part of the employer's name, even in "Baylor Medical ICU". Anywhere else it could be either, so it stays in the name and may lower the least, but never the most. A comma or a spaced dash parts two words, so "Baylor, weekends" could be either.

### Agencies

An agency that lists no placements counts as one ordinary job. Once it lists any, the months between them count only toward the most. If it names no unit, those are in one of its placements' units or in "Other nursing".

- A position whose heading names no hospital, and which has a dated hospital indented under it, is an agency, whatever its name. The hospital's dates have to touch the position's, and its line can't be a duty or an award. A hospital is known by a word such as hospital, medical center, clinic, regional or memorial, so "Banner" alone isn't one.
- A name that ends in Agency or Staffing is an agency's, whatever else is in it, and so is one with "Regional" and "Staffing". A comma, a tab, a bracket or a word such as via parts two names.
- A job that says "via" or "through" an agency is its placement, even if it runs past the agency's dates.
- With no indent and no "via", a job that's mostly within an agency's dates is usually its placement. One that says "staff" stands by itself, unless it calls itself a travel job, an assignment or a contract, in its heading or in a note that says nothing else. Such a job is a placement whatever its hours and whatever RN's title it has. A job within the dates of two separate agencies goes to the nearest above it, or with none above, to the first below.
- An agency may be under another. A placement takes any title, unit, hours or dates that it lacks from the nearest one that gives them.
- A job that gives no hours, and that only its dates make a placement, may have had anything from its agency's hours up to full time, and the page asks. One that's indented, names an agency or calls itself travel, an assignment or a contract has its agency's hours.
- A placement that runs through two spells with its agency is shown under both, and counted once. One with no dates could be in either, so it's listed as needing dates.

### Leaves

A leave that's indented under a job is taken out of that job and its placements, and no other. With no indent, it's taken out of the one job around it. If it overlaps several jobs, or only the edge of one, it lowers just the least of each, and the page asks how long the nurse was away from each.

- A job that ends in the month that a leave begins, begins in the month that it ends, or lies within a longer break, loses nothing.
- A leave with a length and no dates belongs to the job just above it, or to the job whose line goes on with "including". If that has placements, the least takes it out of each until the questions are answered. After a blank line, it may be from any job, and the least takes it out of each.
- A leave on the line below a job is a leave from it, whether or not the job has a title. So "Mercy Hospital, Mar - May 2021" over "Maternity leave" is a job with an undated leave. A leave takes the dates beside it as its own only if they name no workplace, or are below it and name no unit.
- A leave with no length and no dates, or with dates that run backward, may have lasted for all of the job that it's under, or of any job if it's under none. It's listed as needing dates, and until it has them it can take a long career's least to 0. It never lowers the most.

### A job that's listed twice

A job whose heading has the same words, dates and hours as an earlier one is counted once, with the notes of both. If it's reworded, it's another job, or a second title.

Where two part-time jobs have the same hospital, unit and hours, and one's dates lie within the other's, that one may be a second title. It counts only toward the most, and the page asks how many hours it added. With equal dates, just one of them does. A leave under it may be from the other too. The hospital is known by its name, without its town, or by the name above it if it gives none. "Mercy" and "Mercy Hosp." are "Mercy Hospital", and "Mercy Medical Center" isn't. Units are the same if their specialties are, as the MICU's and the SICU's are.

### A change within a job

A change of unit, title or hours that's dated within a job splits the job there. What's new holds from that month until it changes again or the job ends, and all else carries over. Each part is shown and asked about by itself. A leave comes off the part that it falls in, and a spell or a placement that runs across the change is split with it.

- The change may be in a bullet, an indent or the heading's brackets. On any other line below, it has to open with a word such as transferred, moved, promoted or went, or speak only of hours. "Until Dec 2021" includes December. Two changes whose dates overlap, such as two "in 2021", may have come in either order.
- Brackets on a line of the heading that has no other dates are a change only if the lines beside it plainly make one heading. Otherwise they date a job of their own.
- A line isn't a change if it names another employer, may be a duty, is about call or weekends, or is dated outside the job. Each word up to the new unit, title or hours has to be on a short list, so "Was recruited to the ER in 2021" only puts the unit in doubt. Without a word for a change, "ER, per diem, since 2021" is a job on the side.
- A unit's name is read as it is in a heading, so "Med/Surg", "Labor and Delivery" and "Heme/Onc" are never another employer, here or after "since".
- Where a change leads to the heading's own unit or hours, even assumed ones, or to being an RN, the job began with that unknown, and the page asks. Unknown hours are 2 to 40 a week. If the line says what came before, as "from med-surg" does, that's used. So is a heading's title that isn't an RN's. "Returned to full-time" leaves the start unknown too, and "Promoted to ICU charge nurse" doesn't.
- After a change to a title that counts as Other nursing, such as nurse manager, nurse educator or wound care nurse, the work may be that or the unit that she was last in, and the page asks. After "transferred", "moved" or "left" it's a move, even in "Moved up to nurse manager". So is a change that names another unit, or no title, as "Switched to endoscopy" does.
- A change with no date splits nothing, and either side of it may have held for any of the job. That goes for "0.8 FTE, then per diem", "Later went part-time", "Started in med-surg", "Started as a CNA" and "First two years in med-surg". The question says that its answer goes for the whole job.
- A job with no dates of its own isn't split, and nor is one whose length ties its end to a vague start, as in "2020 - 2022 (20 months)", since parts could add months to it. Its changes read as if they had no date, until its dates are corrected.
- Hours that are listed under a dated change may be the whole job's or not, so they lower only the least.

**Certificates and school.** The unit or the title that she's certified in, or is at school for, isn't the job's, and changes no figure. Going to school, or being a student since some date, splits nothing. The school's hours only put the job's in doubt, dated or not. A real change on the same line still counts, as in "Went part-time in 2021 while in school".

- A certificate is known by "certified", "certification", "certificate" or "credentialed", or by "Critical Care Registered Nurse (CCRN)". School is known by a word such as school, student, course, studying or enrolled, or by "RN program". A line with two dates is read as two, and each needs such a word.
- "Became a certified nursing assistant" is still a change of title. So is a certified title after as, from or to, as in "Worked as a certified surgical tech". "Student nurse" is a title unless "since" follows it.
- "Certified ICU Nurse" is a job's title in a heading that has no other, or beside another employer's name. So it is with dates of its own and no bullet or indent, unless it says "since". Under a job with dates it's otherwise a certificate, even where it was a real spell.
- "Nursing student" may have been her work there, if the job has no RN's title, or if it gives no hours or degree and ends some time after beginning with the job. None of the job is then sure.
- Hours after a comma, as in "Returned to school, per diem", are taken for the school's.

**The job that she left for.** A line such as "Left in 2022 for a home health job" changes no figure, if it has no date, or one that may be the job's last month, as that's been corrected. The next job earns nothing from it, even if it's named, unless the line gives a start and an end.

- The line has to open with left, resigned or quit, and go on with "for" or "to". It may be in the heading's brackets. Elsewhere in the heading, its unit and its hours are taken for the job's.
- With any other date it's read as any other line is, and so may be a change. So it is if it names the unit that she left, as "Left the ICU for the ER" does, or a non-RN's title or part-time hours that the heading lacks, or if it says that she returned.

## Limits

These are the wordings that are known to be misread. Most can be put right with a correction.

### These can give a false Met

| Wording | What the page does |
|-|-|
| **Dates** | |
| "1/15 - 3/20", "Jan 15 - Mar 2020" or "Jan 15 - present", where days were meant | Takes 15 for the year 2015 |
| "01/12/2020 - 28/02/2022", where the day was first | Starts on January 12, though the end shows otherwise |
| Short placements such as "Jan - Apr 2020" | Counts four months for 13 weeks |
| "Three 13-week assignments", "every summer" or "except Mar - Aug" | Counts all of the job's dates |
| **Hours** | |
| A word that it doesn't know, such as "weekends", or "part-" and "time" on two lines | Assumes full time |
| "4 hrs/day, 5 days/week" or "48 hours (biweekly)" | Reads full time, with no "assumed" |
| A hospital's hours above several titles | Gives them only to the first title |
| "Returned to nursing school part-time" or "Started my BSN part-time" | Sets it aside as a degree, and leaves the job's hours as they were |
| One part-time job under two titles, if either names no employer, only one names its unit, their hours are given differently, as "part-time" and "0.5 FTE" are, or their dates only overlap | Adds the two together |
| **Titles and units** | |
| A title that it doesn't know, as in "Dietitian, ICU" or "Nurse Aid, ICU" | Counts RN work. The first is marked "RN assumed", so look at each position that has the mark. The second isn't |
| "Charge nurse, 2021 - 2022" below an LPN's job, with no bullet or indent | Counts a job of its own, as an RN |
| A unit in an employer's name or a remark, as in "Critical Care Staffing" or "wants ICU" | Takes it for the job's unit |
| "ICU" on the line below a children's hospital, "Intensive Care Nursery" or "Infant ICU" | Counts the adults' ICU, and never the PICU or the NICU |
| A unit that it doesn't know beside one that it does, as in "ICU/Neuro" or "Float Pool (ICU and other units)" | Counts just ICU |
| "Portland OR", with no comma | Counts the operating room |
| **Changes** | |
| "Transferred to another unit", with none named | Sees no move |
| "Left for the ER", with no date, where that was within the job's dates | Takes it for the next job, and sees no move |
| "Transferred to 4 West Telemetry in Jan 2021", with no bullet | Misses the move. A capitalized word that it doesn't know beside a unit, as in "Women's Postpartum" too, is taken for another employer |
| "Reassigned to the ICU in Mar 2020 to care for COVID patients" | Counts a move that lasts until the job ends |
| "Returned in Jan 2022", with no unit, after a move | Doesn't end the move |
| "Has been at Mercy since 2015 and moved to the ICU last year" | Counts ICU from the job's start |
| "ICU training since 2021" | Counts a spell in the ICU, and not schooling |
| A change with no date, with an answer that's true of only some of the job | Uses the answer for all of it. This can give a false Not met too |
| **Agencies** | |
| An agency that it doesn't know, with a placement that has no indent and no "via", or one that's named like a hospital, as "Memorial Nurse Partners" is | Counts an ordinary job, so part-time hours can be added to its placement's |
| A part-time placement that only its dates tie to a full-time agency | Counts a job of its own, so the agency counts in full |
| Placements with a length and no bullet or indent | Loses them, so the agency's whole span is sure |
| A job within two agencies' dates that's listed nearer to the wrong one | Gives it that one's unit with no question, and still adds the other agency to it. Indent it to say whose it is |
| **Leaves** | |
| A leave in a summary or under Education, or on a line with "coverage" or "covered by FMLA" | Takes nothing off, and lists it under "Not counted" if it has dates |
| "Leaves of absence" or "Two maternity leaves" | Takes nothing off, and the second earns Mother-baby |
| **Layout** | |
| A charity's name, or a school's of several words, that's laid out like a heading | Ends the section on volunteering or education, so what follows can count as paid work |
| A license or a degree that names a unit or a hospital | Can count it as a job |
| A reference, "Away from the ICU since 2021", or a certificate above the first heading | Counts it as a job |
| Marks around a heading or a title, as in `**CNA**`, "--- CERTIFICATIONS ---" or "2. Volunteering", or a PDF's "ﬁ" | Doesn't see it, so what follows is RN work |
| A heading of five lines or more | Can lose its hours or its title |
| A unit or hours on a line of its own, where jobs take several lines | Can give it to the job beside it, even across a blank line. This can give a false Not met too |

### These can give a false Not met

| Wording | What the page does |
|-|-|
| **Dates** | |
| A start and an end in two columns, or "Jan 2020 - still employed" | Counts single months |
| A loose word in a period, as in "2018 - sometime in 2022", "2018 (approx) - 2022" or "Jan 2020 up to Dec 2022", or "to" at the end of a line | Counts just its first date |
| Two jobs that follow one another by exact days | Can lose a month between them |
| **Hours** | |
| "On call" in the heading of a full-time job that doesn't give its hours | Counts no more than 24 hours a week |
| "Hours per week: 24-36", "Hours: 19:00 - 07:00", "MICU (50%), SICU (50%)" or "2 days and 1 night a week" | Is sure of fewer hours than they were |
| **Titles and units** | |
| "Peds CVICU" or "Pediatric Cardiac Intensive Care Unit" | Never counts the PICU |
| "Assistant Director of Nursing", "Assistant Clinical Nurse Manager", or a placement at "Texas Tech" | Reads it as not RN work |
| **What's under what** | |
| A dated side role under a job that opens with a unit or a title, such as "ER code team, 2021", "ACLS Instructor, 2021", "Student mentor, 2021" or "Nurse educator, 2021 - 2022" | Counts a spell in that work, which takes the job's months |
| A second job that's indented under an employer with no hospital's word, such as "Kaiser" | Counts a spell, which takes the first job's months |
| A separate job within an agency's dates, such as teaching, or a hospital job with the agency on the side | Counts a placement, so the agency earns nothing in those months |
| A job with no dates just below an agency | Holds it to the agency's dates, and doesn't ask for its own |
| **What's set aside** | |
| A job under Volunteering or in a sentence above the first heading, or one under Skills or Education that lacks what it takes to begin work again | Doesn't count it, and can't quote it if it names no unit |
| "RN, Kaiser" under licenses or education, even with "24-bed ICU" in a bullet | Sets it aside |
| Jobs there that are laid out differently, with no blank line between them | Can give one's hospital or unit to the job before, and set it aside |
| A job with no title in Council Bluffs | Sets it aside as a membership |

### These are safe, but ask more than they need to

- "AACN, 2018 - present" isn't known for a membership, and counts toward the most.
- A health system that lists its hospitals is taken for an agency, and has no sure months between them.
- A job that really was just every other weekend is Not settled until its hours are answered.
- Two leaves that give only their lengths, or one in a long résumé, can take the least to 0.
- Placements that give a length but no dates may have overlapped, as far as the page knows. So three of 13 weeks have a least of 3 months until their starts are answered. Two are enough to make the most far too high, and many, or vague ones, widen the range further.
- Half credit can widen the range in a month that may have gone to a placement or to its agency, if one is wanted, the other is at half and their hours differ. It can too where too many jobs such as "6 months in 2019" overlap for every start to be tried, since one at half gets no earlier a turn than one that earns nothing. The questions close both gaps.

### Answers and corrections can go astray

- Where two positions with no dates are worded alike, editing the first can move its correction to the second. A correction can pass in the same way to another nurse's history that's pasted over this one.
- Editing a heading, even by one key, drops its corrections with no notice. Clear, an example and Undo each offer back the history that they replace, but typing or pasting over one doesn't, and Ctrl+Z brings back only its text.
- Two jobs whose headings read alike, or two spells on one line, get questions that read alike.
- A placement that runs from a split spell with its agency into another spell can have parts with blank names, such as `before “”`.
- Correcting a leave's dates after answering "No leave" can turn that answer into a leave.
- Leaving out an agency's only placement makes its whole span sure, and drops the answer about the months between placements.
- The copied summary doesn't say where an RN's title or full time was assumed.

### Speed

The figures are worked out again at each key. A long résumé takes about a fifth of a second, ten placements with no dates about half a second, a job with 30 changes under a second, and a contrived one with 25 vague positions two or three seconds. A posting with units at half has more jobs to ask about, and can take over twice as long.

## The proofs and the tests

    stet prove      # proves the claims
    stet test       # runs the tests, some of them in Chromium
    stet release    # does both, and writes the site to site/dist

Besides the three rules at the top, these are proved:

- **No position is lost once it's been read and corrected, even in being split.** Each, whole or in at least one part, is counted or listed as needing dates, unless it's left out. So is each part that comes out of the split. It's only tested that those parts have all of their job's months, that leaving one out lists it and takes nothing else but what's under it, and that a placement which is shown under two spells with its agency earns just once.
- **An answer narrows just one position,** and rules out only the readings that disagree with it. If one reading fits all the answers, it's kept, and each answer whose position is still there is used.
- **What a posting asks for:** which specialties count in full and which at half, and which months a look back covers. A specialty that becomes wanted leaves the list at half, and changing either list changes nothing else in the posting.
- **Half credit, on any one reading.** The posting earns halfway between what it would without those specialties and with them wanted, rounded down to a thousandth of a month. With nothing at half, a month earns just its wanted work, up to one month. Adding a specialty at half never lowers what a reading earns. That it never lowers the least or the most, and changes no other posting, is only tested.
- **Which of the passages that were set aside a Not met quotes,** and that no other verdict quotes any. Finding those passages and their units is only tested.
- **Parts of how a correction is followed.** A corrected specialty or hours overrules whatever the position's text and its agency say. The page and the summary list just the corrections that are on a position. Making or taking back a correction changes no other, and the form never gives dates that end before they start. Getting each correction to the right position, and from there into the figures, is only tested.
- **The rounding.** The least is rounded down to a tenth of a month and the most up, and an exact figure is rounded down. So the least never seems to reach a requirement that it misses.

These are only tested. Where a test draws its histories, it does so from lists of wordings and layouts, so others may be misread.

- A career's true months lie between the least and the most, and equal both if nothing is vague. Careers of up to four jobs are drawn, with placements, agencies under agencies and leaves.
- The least and the most are no wider than they need to be. Histories of three jobs, nested in every way, match a model that tries every reading, unless a placement's dates are vague. They're then no wider than taking each month's lowest and highest reading, or with a unit at half, than halfway between the figures without it and with it wanted.
- The order of separate jobs changes no posting's figures or verdict, except by which of two agencies is nearer to a job. Such a job counts as if it were indented under the nearest, apart from its hours.
- An RN's job that names a unit, a hospital or an agency isn't lost under a heading, and a title that isn't an RN's never helps to meet a posting. A duty, call or weekends never lower the most. Adding a license, a degree, a membership or a summary that's set aside changes no figure.
- A true account of a job's hours, length or dates never gives a false verdict, and days with no year earn nothing. An agency and a placement with no indent share no month, whatever RN's title a travel assignment has. Pasting a job again changes nothing, a second title never raises the least, and a leave means the same beside a job with no title.
- Whatever is truly answered, no month is surely credited with a unit, a title or hours from the other side of a dated change. A change never adds a month to its job, and gives the same figures with every name that the page knows for its unit, joined in six ways. "Since" stays within its job.
- A month of an LPN's or an aide's job is sure just when the job has said by then that she became an RN, for three titles in a row, as changes and as dated roles. A promotion leaves open just Other nursing and the unit that she was last in.
- A certificate or schooling never raises the least and never lowers the most, and a change beside one means what it does alone. A line about the job that she left for changes no job.
- Every dated line is a position, or dates a change in one, or is listed under "Not counted", whatever is corrected.
- The figures follow just the corrections that the summary lists, each counts as it says, a specialty or hours never changes the nesting, and a position is counted under what it's shown under. Corrected dates, specialties, hours and leavings out are compared with a text that plainly says the same.
- The questions go on until the requirement is settled, and an answer or a correction stays with its position when other lines are edited.
- Which rows the table of specialties has, the words around the verdict and the figures, Undo, and all that the page draws, saves and passes to the rules.

## The code

Start with site/src/stages/pipeline.stet, which runs the stages in order. `stet run --watch` rebuilds the page as you edit it.

| In site/src | |
|-|-|
| wording/ | Reads one line at a time. cues.stet has each way of asking whether it tells of a change |
| stages/ | Turns the lines into positions |
| rules/ | Counts the months. earning.stet defines what a reading earns, and the rest is proved against it |
| report/ | Works out the timeline, the questions, the summary and the form for a correction |
| views/, app.stet, desk.stet, postings.stet | The page and its state |
| resumes/, corrected/ | Tests that go from a résumé to its verdict, without corrections and with them |
| testing/ | The tests' helpers |

A position takes these forms on its way through the stages. In the code, a *change* is always one within a job, and what a correction says is a `Fix`.

| Type | |
|-|-|
| `Clause` | A line, or a piece of one. Each `Quote` in it has words that are really there |
| `Entry` | A whole position as it's written, with any corrections that were made to it |
| `Segment` | An entry once its changes have been followed, or one `Part` of it |
| `Version` | One way in which a segment could have been plainly written. Each `Given` in it says whether it was written or worked out |
| `Position` | What the page shows, with the specialties and the hours of all its versions |
| `Job` | What the rules count |

The page uses Stet's look, data table, tabs, menus, MultiSelect, dialog, toasts, tooltips and icons. It leaves out `code_view`'s `CodeField`, which doesn't wrap lines, since pasted paragraphs need to wrap. It leaves out `panes`, since the results scroll with the page and stack on a phone, and `uploads`, since résumés come as PDF or Word files that it can't read. It leaves out the data table's `grid` too: a correction is made in a dialog, since positions under "Not counted" have no row.
