# Reviews

## 2027-01-09, at 08cac40

I read the code, tried about 270 wordings and layouts, and saw each bug below on the page in Chromium. On the page I also tried editing, pasting over, clearing and undoing with corrections in use, bad figures for the months, two tabs and a phone's width.

Nothing broke the proved arithmetic. Of 300 drawn histories, with placements, half credit and a look back, 297 matched a separate model that tries every reading. The other three differ only by the nesting in the first item for the owner, below. 3,000 jumbled histories with drawn corrections gave no panic. The slowest of eight large histories, with 30 vague placements, took a second.

### Bugs

It's January 2027, and the posting is 24 months of ICU at any time, unless a case says otherwise. None of these is among README.md's limits.

1. **"Since" in a bullet carries a finished job on to today.** The job ended after 18 months, so it's Not met, 18. The page says **Met, 84 months**, and asks nothing. It says the same with `School nurse, Lincoln High, Jul 2021 - present` below. `• ICU since Jan 2018` under `Med-surg RN, Mercy Hospital, Jan 2015 - Dec 2018` gives Met, 108, for 12 months.
   ```
   ICU RN, Mercy Hospital, Jan 2020 - Jun 2021
   • Charge nurse since Jan 2021
   ```
2. **A dated change of hours becomes a second job, and the first stays full time.** Five months at full time and 19 per diem are at most 16.4, and README.md's rule for hours that changed would give Not settled, 1.2–24. The page says **Met, 24 months**. It does so too with `Per diem since Jun 2025` on the next line, and is right only if that line has a bullet.
   ```
   ICU RN, Mercy Hospital, Jan 2025 - present (per diem since Jun 2025)
   ```
   A dated title goes the same way. `ICU RN, Mercy Hospital, Jan 2020 - Dec 2021 (CNA Jan 2020 - Jun 2021)` has six months as an RN, and gives Met, 24.
3. **An agency and its placement are counted twice if the title is "Staff Nurse".** This is one half-time job, so by the spec's third rule it's Not met, 12, which is what the page says without "Staff". It says **Met, 24 months**.
   ```
   ICU RN, Aya Healthcare, 20 hrs/wk, Jan 2020 - Dec 2021
   ICU Staff Nurse, Mercy Hospital, travel assignment, 20 hrs/wk, Jan 2020 - Dec 2021
   ```
4. **Placements with a length and no bullet vanish, and the agency's whole span is sure.** Months between placements count only toward the most, so this is Not settled, 3–36, as it is with bullets. The page says **Met, 36 months**, and neither line is a position or under "Not counted".
   ```
   Travel ICU RN, Aya Healthcare, Jan 2020 - Dec 2022
   Mercy Hospital, 13 weeks
   County Hospital, 13 weeks
   ```
5. **A children's hospital on the line above makes its ICU surely the adults'.** On one line, the same job is ICU or PICU, and Not settled, 0–48. Laid out like this, the page says **Met, 48 months** for ICU, and **Not met, 0 months** for PICU.
   ```
   Boston Children's Hospital
     ICU RN, Jan 2020 - Dec 2023
   ```
6. **Two columns of dates are read as single months.** These rows have tabs between their cells, as a spreadsheet's do. They're 84 and 36 months, and the second does give Met, 36 with `1/2020` and `12/2022`. The page says **Not met, 1 month** and **Not met, 2 months**, and asks nothing. `Jan 2020 - still employed` also gives Not met, 1 month, though README.md says that a start whose end can't be read may have run until today.
   ```
   ICU RN	Mercy Hospital	01/2020	Present
   ```
   ```
   ICU RN	Mercy Hospital	Jan 2020	Dec 2022
   ```
7. **A pediatric cardiac ICU can't be the PICU once it's spelled out.** For 24 months of PICU, `RN, Pediatric Cardiac ICU, Mercy Hospital, Jan 2020 - Dec 2022` is Met, 36. With `Pediatric Cardiac Intensive Care Unit` or `Peds CVICU`, which mean the same, the page says **Not met, 0 months**, and asks nothing.
8. **Some plain leaves take nothing off, or earn credit.** Each goes under `ICU RN, Mercy Hospital, Jan 2020 - Dec 2021`.
   - `• Medical leave, Mar - Aug 2021, covered by FMLA` should be Not met, 18. The page says **Met, 24 months**.
   - `• Leaves of absence: Mar - Aug 2020 and Mar - Aug 2021` should be Not met, 12. The page says **Met, 24 months**.
   - `• Two maternity leaves (Mar - Aug 2020, Mar - Aug 2021)` should earn nothing. For 12 months of Mother-baby, the page says **Met, 12 months**.
9. **A correction moves to another position that's worded alike.** Correct line 1 to Jan 2017 to Jun 2018, which gives Not settled, 18, since line 5 needs dates. Then add `, Jan 2017 - Jun 2018` to the end of line 1. Nothing is known of line 5 yet, so it should stay Not settled, and README.md says that a correction is always on the position that it was made for. The page puts the correction on line 5, drops that line's question, and says **Not met, 18 months**. A corrected specialty moves in the same way between two placements that both read `Mercy Hospital, 13 weeks`.
   ```
   ICU RN, Mercy Hospital

   ER RN, County Hospital, 2019 - 2020

   ICU RN, Mercy Hospital
   ```
10. **A hospital's hours reach only the first title below it.** Three years at half time are Not met, 18, which is what the page says if both titles are "ICU RN". It says **Met, 30 months**, with the last line at full time, "assumed".
    ```
    Mercy Hospital, 20 hrs/wk, Jan 2020 - Dec 2022
    ICU Charge Nurse, Jan 2022 - Dec 2022
    ICU Staff Nurse, Jan 2020 - Dec 2021
    ```
11. **Some part-time hours are read as stated full time, with no "assumed".** `ICU RN, Mercy Hospital, 4 hrs/day, 5 days/week, Jan 2020 - Dec 2021` is 20 hours a week, so Not met, 12. With `48 hours (biweekly)` it's Not met, 14.4. The page says **Met, 24 months** for both.
12. **A unit that it doesn't know is dropped from beside one that it does.** `RN, ICU/Neuro, Mercy Hospital, Jan 2020 - Dec 2022` names two units, so it should be Not settled, as "ICU/step-down" is. The page says **Met, 36 months**, and does for `Float Pool (ICU and other units)` too.
13. **Oregon is the operating room unless a comma comes first.** For 24 months of Operating room, `RN, Mercy Hospital, Portland OR 97201, Jan 2020 - Dec 2023` names no unit, so it's Not settled. The page says **Met, 48 months**.
14. **Two jobs that follow one another by exact days can lose a month.** These are two years with no gap, and as one job they give Met, 24. The page says **Not met, 23 months**.
    ```
    ICU RN, Mercy Hospital, Jan 16, 2020 - Jan 14, 2021
    ICU RN, County Hospital, Jan 15, 2021 - Jan 15, 2022
    ```

### For the owner to decide

README.md names these gaps, or the rules that lead to them. I tried each, and each could hurt a user.

- **Any job that's mostly within an agency's dates becomes its placement, and takes its hours.** `Home Health RN, Sunrise Staffing, per diem, Jan 2018 - Dec 2021` over `ICU RN, Mercy Hospital, Jan 2020 - Dec 2022` gives Not met, 1.8–21.6, with no question. A hospital job with an agency on the side is common, and the table of false Not mets doesn't have it. A teaching job within a travel agency's dates takes the agency's months in the same way.
- **One slip of a key loses corrections for good, with no notice.** Correct `ICU RN, Mercy Hospital, Jan 2020 - Dec 2022` to 20 hours, which is Not met, 18. Press Backspace at the line's end and then Ctrl+Z. The text is as it was, and the page says Met, 36. Pasting over the history and pressing Ctrl+Z does the same, and offers no Undo.
- **A correction can pass to the next candidate.** Give dates to `ICU RN, Mercy Hospital`, and paste another nurse's history with that same undated line over it. She's Met on the first one's dates. The correction is listed as in use.
- **A dated bullet on a side role takes its months from the job.** Under `ICU RN, Mercy Hospital, Jan 2020 - Dec 2022`, `• ACLS Instructor, Jan 2021 - Dec 2022` gives Not met, 12, and `• Student mentor, Jan 2020 - Dec 2022` gives Not met, 0. "ER code team", and a per diem job that's indented under "Kaiser", take their months too.
- **A line that isn't the candidate's job can meet a posting.** Below a 12-month ICU job, `Ann Lee, RN, ICU Manager, Mercy Hospital, known since 2019` under REFERENCES gives Met, 85–96, and `Away from the ICU since Jan 2021` gives Met, 84. `Critical Care Registered Nurse (CCRN), 2021 - present` above the first heading gives Met too.
- **Other false Mets that README.md lists:** "Dietitian, ICU"; "Critical Care Staffing"; "weekends"; "part-" and "time" on two lines; "Transferred to another unit"; a leave under Education or beside "coverage"; "Memorial Nurse Partners" added to its placement; one half-time job under two titles whose dates are a month apart; and "1/15 - 3/20". "Nurse Aid, ICU" is Met too, without even "RN assumed".
- **Other false Not mets that it lists:** "on call" in a heading; a job with no title in Council Bluffs; and a job with no unit under Skills or Education, which isn't quoted beside the verdict.
- **Two undated placements are enough to make the most far too high.** Under `Travel ICU RN, Aya Healthcare, Jan 2020 - Dec 2022`, indent `Mercy Hospital ICU, 13 weeks` and `County Hospital ER, 13 weeks`. No reading has over 3 months of Emergency, but a posting for 24 is Not settled, 0–36.

## 2027-01-09, second review, at 81e2bd2

I looked where the review above didn't: answering the questions, answers beside corrections, the copied summary, and histories that are pasted from forms, profiles, Markdown or PDFs. I tried about 300 wordings and layouts, all on the released page in Chromium.

I found nothing wrong in removing a posting and undoing that, postings that were saved before half credit, blocked storage, a tab left open into the next month, or the timeline in dark mode. Nothing panicked or broke a proved rule. The slowest history, 32 years with two undated leaves, took under a second.

### Bugs

The numbers go on from the review above, whose bugs are still open. Again it's January 2027, and the posting is 24 months of ICU at any time, unless a case says otherwise.

15. **A true answer to the page's own question gives a false verdict.** This nurse had 20 months of ICU and then 16 of ER, so it's Not met. The page asks "Which unit was it, mainly?", and the true answer is ICU. It then says **Met, 36 months**.
    ```
    ICU RN, Mercy Hospital, Jan 2020 - Dec 2022
    • Transferred to ER in Sep 2021
    ```
    - With `Jan 2012 - Dec 2021` and `• Transferred to ER in Jan 2016`, she has 48 months of ICU. The true answer, Emergency, gives **Not met, 0 months**, and "No reading of this history reaches the requirement".
    - Hours go the same way. Ask for 18 months in the last 2 years, of `ICU RN, Mercy Hospital, Jan 2015 - present` over `• Went per diem in Jan 2024`. Two years of per diem are at most 14.4. If it was 8 hours a week, the true answer to "How many hours a week, on average?" is 32, which gives **Met, 19.2 months**.
16. **A job's unit or hours go to the job beside it.** This is 12 months of ICU, so Not met, 12, as it is with a blank line between the jobs. The page makes County the ICU job, and says **Met, 96–108 months**. It does so too with `Skills: Critical Care` as line 4 and no last line, the way a profile lists jobs.
    ```
    Registered Nurse
    Mercy Hospital
    Jan 2025 - Dec 2025
    Unit: ICU
    Registered Nurse
    County Hospital
    Jan 2015 - Dec 2022
    Unit: Med-surg
    ```
    Hours cross even a blank line. This is Met, 36, and the page makes Mercy per diem and says **Not met, 1.8–21.6 months**.
    ```
    Status: Full-time
    Position: ICU RN
    Facility: Mercy Hospital
    Dates: Jan 2020 - Dec 2022

    Status: Per diem
    Position: ER RN
    Facility: County Hospital
    Dates: Jan 2023 - Dec 2023
    ```
17. **A job that takes five lines or more can lose its hours or its title.** This is Not met, 1.8–21.6, which is what the page says without the town. It says **Met, 36 months**, and that line 1 "names no job".
    ```
    Registered Nurse (per diem)
    Intensive Care Unit
    Mercy Hospital
    Portland, Oregon
    Jan 2020 - Dec 2022
    ```
    An aide's work earns nothing, but this gives **Met, 36 months** too.
    ```
    Facility: Mercy Hospital
    City: Portland
    Unit: ICU
    Dates: Jan 2020 - Dec 2022
    Shift: Nights
    Position: CNA
    ```
18. **A late move into the ICU, or into an RN's job, counts from the job's start.** Under `ICU RN, Mercy Hospital, Jan 2020 - Dec 2022`, each of these bullets leaves only 12 months sure, so it can't be Met. The page says **Met, 36 months**, and asks nothing.
    - `• Transferred to ICU in Jan 2022`
    - `• Promoted to RN in Jan 2022`
    - `• Worked as a CNA until Jan 2022`
    - `• First two years in med-surg`

    A recruiter's note does the same. `She has been at Mercy Hospital since Jan 2015 and moved to the ICU last year.` gives **Met, 144 months**, for at most 12.
19. **Marks around a heading or a title hide it.** This is Not met, 12, as it is without the stars. The page counts the certificate as a job, and says **Met, 73–84 months**. It does so too with `--- CERTIFICATIONS ---`, and with `Certiﬁcations`, whose "ﬁ" is the one character that a PDF may give.
    ```
    ICU RN, Mercy Hospital, Jan 2020 - Dec 2020

    **Certifications**
    Critical Care Registered Nurse (CCRN), AACN, 2021 - present
    ```
    The lines under `**Volunteering**` or `2. Volunteering` count as paid work. And `**CNA**` over `Mercy Hospital ICU` over `Jan 2020 - Dec 2022` gives **Met, 36 months**, for none.
20. **Two questions can't be told apart, so an answer goes to the wrong job.** The page and the summary both ask "Which unit was it, mainly?" twice, about "RN", with no hospital, dates or line. The first is about County, the second job. Say that only Mercy was ICU, which is Not met, 12, and answer ICU to the first. The page says **Met, 36–48 months**, and lists the answer as "RN: ICU". Two jobs that both read `RN, Mercy Hospital`, and two spells on one line, get questions that are worded alike too.
    ```
    Mercy Hospital
      RN, Jan 2015 - Dec 2015
    County Hospital
      RN, Jan 2020 - Dec 2022
    ```
21. **A correction turns the answer "No leave" into a leave.** Answer "No leave" from the ICU job, which gives Met, 24. Then correct the leave's start to Jan 2021. It should stay Met, 24, which is what the same two steps give in the other order. The page says **Not met, 22 months**, and the summary lists an answer that nobody gave, "ended Feb 2021".
    ```
    ER RN, County Hospital, per diem, Jan 2019 - Dec 2022
    ICU RN, Mercy Hospital, Jan 2020 - Dec 2021
    Medical leave, Mar - May 2021
    ```
22. **Work that's plainly only part of its dates earns all of them.**
    - `Travel ICU RN, Aya Healthcare, Jan 2020 - Dec 2022 (three 13-week assignments)` is 9 months, and gives **Met, 36 months**. With "contracts" it's Not settled.
    - `ICU RN, Mercy Hospital, every summer 2018 - 2023` is 18 months, and gives **Met, 54–67 months**. With "summers" it's Not settled.
    - `ICU RN, Mercy Hospital, Jan 2020 - Dec 2021 (except Mar - Aug 2021)` is 18 months. It gives **Met, 24 months**, with a second job called "(except)".
23. **A loose word inside a period cuts the job down to its first date.** `ICU RN, Mercy Hospital, 2018 - sometime in 2022` is Met, 38–60. The page says **Not met, 1–12 months**, and asks nothing. It says the same of `2018 (approx) - 2022`, `2018 or so - 2022` and `2018 - first half of 2022`. `Jan 2020 up to Dec 2022` gives **Not met, 1 month**, and so does `January 2020 to` with `December 2022` on the next line. Bug 6's "still employed" is like these, but here both dates are given.
24. **A known title or unit inside a longer one gives a sure, wrong answer.** Each has the dates `Jan 2020 - Dec 2022`, and the page asks nothing.
    - `RN, Intensive Care Nursery, UCSF Medical Center` is a NICU. The page says **Met, 36 months** for ICU, and **Not met, 0 months** for NICU. So it does for `Infant ICU`.
    - `Assistant Director of Nursing, Mercy Hospital` and `Assistant Clinical Nurse Manager, Mercy Hospital` are RNs' jobs. They're read as "Not RN work", and give **Not met, 0 months** for any nursing.
    - `- Texas Tech University Medical Center`, as the placement of `Travel ICU RN, Aya Healthcare`, is Met, 36. It's read as "Not RN work", and gives **Not met, 0 months**.
25. **Some hours are read as surely fewer than they were.** Each goes with `ICU RN, Mercy Hospital, Jan 2020 - Dec 2022`.
    - `Hours per week: 24-36` on the next line is Not settled, 21.6–36, as `24-36 hours per week` is. The page says **Not met, 21.6 months**.
    - `Hours: 19:00 - 07:00` on the next line is a night shift, and is read as 19 hours a week: **Not met, 17.1 months**, for 36.
    - `MICU (50%), SICU (50%)` at the line's end adds up to full time, and is read as half: **Not met, 18 months**, for 36.
    - `2 days and 1 night a week` there is three shifts, so Not settled. It's read as one: **Not met, 7.2–10.8 months**.

### For the owner to decide

README.md names these gaps, or the rules that lead to them, and the review above doesn't list them.

- **Leaving out an agency's only placement can turn Not met into Met.** Take `Travel ICU RN, Aya Healthcare, Jan 2020 - Dec 2023` over `- Mercy Hospital, Jan - Mar 2020`. Answer that there were no hours between placements, which gives Not met, 3. Leave Mercy out, and it's Met, 48. The answer goes from the page and the summary with no notice.
- **The copied summary doesn't say what was assumed.** `Dietitian, ICU, Mercy Hospital, Jan 2020 - Dec 2022` is copied as "Met: 36 months. The history gives 36, with 24 needed." Whoever gets it sees neither "RN assumed" nor that full time was assumed.
- **An undated job just below an agency is held to the agency's dates.** `Travel RN, Aya Healthcare, Jan 2022 - Dec 2022` over `ICU RN, Mercy Hospital` gives Not met, 1–12, and doesn't ask for dates. With a blank line between them, it asks.
- **Two short leaves take the least to 0, though their lengths are given.** `ICU RN, Mercy Hospital, Jan 2020 - Dec 2023` with `• Maternity leave, 3 months` and `• Medical leave, 2 months` has at least 43 months, and is Not settled, 0–45. One such leave is enough in a long résumé. Ten years of ICU with it are Met, 117 beside eight earlier ER jobs, and Not settled, 0–120 beside nine.
- **A named month counts in full, which adds a third to a traveler's months.** Six 13-week placements, each written like `Jan - Apr 2020`, are 18 months, and give Met, 24.
- **The month comes first even where the same period shows that it doesn't.** `01/12/2020 - 28/02/2022` is 15 months, and gives Met, 25–26.
- **Other false Mets that README.md lists:** `Jan 15 - present` gives Met, 144. "Mercy Ships" after a blank line ends a section on volunteering, and `RN, Critical Care, Mercy Hospital, 2015 - present` under Licenses counts as a job. A placement that's listed below both an ER agency and an ICU agency takes the nearer one's unit, and the page doesn't ask.
