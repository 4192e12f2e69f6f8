# Reviews

## 2027-01-09, at 08cac40

I read the code, tried about 270 wordings and layouts, and saw each bug below on the page in Chromium. On the page I also tried editing, pasting over, clearing and undoing with corrections in use, bad figures for the months, two tabs and a phone's width.

Nothing broke the proved arithmetic. Of 300 drawn histories, with placements, half credit and a look back, 297 matched a separate model that tries every reading. The other three differ only by the nesting in the first item for the owner, below. 3,000 jumbled histories with drawn corrections gave no panic. The slowest of eight large histories, with 30 vague placements, took a second.

### Bugs

It's January 2027, and the posting is 24 months of ICU at any time, unless a case says otherwise. None of these is among README.md's limits.

1. **"Since" in a bullet carries a finished job on to today.** The job ended after 18 months, so it's Not met, 18. The page says **Met, 84 months**, and asks nothing. It says the same with `School nurse, Lincoln High, Jul 2021 - present` below. `• ICU since Jan 2018` under `Med-surg RN, Mercy Hospital, Jan 2015 - Dec 2018` gives Met, 108, for 12 months.
   ```
   ICU RN, Mercy Hospital, Jan 2020 - Jun 2021
   • Charge nurse since Jan 2021
   ```
2. **A dated change of hours becomes a second job, and the first stays full time.** Five months at full time and 19 per diem are at most 16.4, and README.md's rule for hours that changed would give Not settled, 1.2–24. The page says **Met, 24 months**. It does so too with `Per diem since Jun 2025` on the next line, and is right only if that line has a bullet.
   ```
   ICU RN, Mercy Hospital, Jan 2025 - present (per diem since Jun 2025)
   ```
   A dated title goes the same way. `ICU RN, Mercy Hospital, Jan 2020 - Dec 2021 (CNA Jan 2020 - Jun 2021)` has six months as an RN, and gives Met, 24.
3. **An agency and its placement are counted twice if the title is "Staff Nurse".** This is one half-time job, so by the spec's third rule it's Not met, 12, which is what the page says without "Staff". It says **Met, 24 months**.
   ```
   ICU RN, Aya Healthcare, 20 hrs/wk, Jan 2020 - Dec 2021
   ICU Staff Nurse, Mercy Hospital, travel assignment, 20 hrs/wk, Jan 2020 - Dec 2021
   ```
4. **Placements with a length and no bullet vanish, and the agency's whole span is sure.** Months between placements count only toward the most, so this is Not settled, 3–36, as it is with bullets. The page says **Met, 36 months**, and neither line is a position or under "Not counted".
   ```
   Travel ICU RN, Aya Healthcare, Jan 2020 - Dec 2022
   Mercy Hospital, 13 weeks
   County Hospital, 13 weeks
   ```
5. **A children's hospital on the line above makes its ICU surely the adults'.** On one line, the same job is ICU or PICU, and Not settled, 0–48. Laid out like this, the page says **Met, 48 months** for ICU, and **Not met, 0 months** for PICU.
   ```
   Boston Children's Hospital
     ICU RN, Jan 2020 - Dec 2023
   ```
6. **Two columns of dates are read as single months.** These rows have tabs between their cells, as a spreadsheet's do. They're 84 and 36 months, and the second does give Met, 36 with `1/2020` and `12/2022`. The page says **Not met, 1 month** and **Not met, 2 months**, and asks nothing. `Jan 2020 - still employed` also gives Not met, 1 month, though README.md says that a start whose end can't be read may have run until today.
   ```
   ICU RN	Mercy Hospital	01/2020	Present
   ```
   ```
   ICU RN	Mercy Hospital	Jan 2020	Dec 2022
   ```
7. **A pediatric cardiac ICU can't be the PICU once it's spelled out.** For 24 months of PICU, `RN, Pediatric Cardiac ICU, Mercy Hospital, Jan 2020 - Dec 2022` is Met, 36. With `Pediatric Cardiac Intensive Care Unit` or `Peds CVICU`, which mean the same, the page says **Not met, 0 months**, and asks nothing.
8. **Some plain leaves take nothing off, or earn credit.** Each goes under `ICU RN, Mercy Hospital, Jan 2020 - Dec 2021`.
   - `• Medical leave, Mar - Aug 2021, covered by FMLA` should be Not met, 18. The page says **Met, 24 months**.
   - `• Leaves of absence: Mar - Aug 2020 and Mar - Aug 2021` should be Not met, 12. The page says **Met, 24 months**.
   - `• Two maternity leaves (Mar - Aug 2020, Mar - Aug 2021)` should earn nothing. For 12 months of Mother-baby, the page says **Met, 12 months**.
9. **A correction moves to another position that's worded alike.** Correct line 1 to Jan 2017 to Jun 2018, which gives Not settled, 18, since line 5 needs dates. Then add `, Jan 2017 - Jun 2018` to the end of line 1. Nothing is known of line 5 yet, so it should stay Not settled, and README.md says that a correction is always on the position that it was made for. The page puts the correction on line 5, drops that line's question, and says **Not met, 18 months**. A corrected specialty moves in the same way between two placements that both read `Mercy Hospital, 13 weeks`.
   ```
   ICU RN, Mercy Hospital

   ER RN, County Hospital, 2019 - 2020

   ICU RN, Mercy Hospital
   ```
10. **A hospital's hours reach only the first title below it.** Three years at half time are Not met, 18, which is what the page says if both titles are "ICU RN". It says **Met, 30 months**, with the last line at full time, "assumed".
    ```
    Mercy Hospital, 20 hrs/wk, Jan 2020 - Dec 2022
    ICU Charge Nurse, Jan 2022 - Dec 2022
    ICU Staff Nurse, Jan 2020 - Dec 2021
    ```
11. **Some part-time hours are read as stated full time, with no "assumed".** `ICU RN, Mercy Hospital, 4 hrs/day, 5 days/week, Jan 2020 - Dec 2021` is 20 hours a week, so Not met, 12. With `48 hours (biweekly)` it's Not met, 14.4. The page says **Met, 24 months** for both.
12. **A unit that it doesn't know is dropped from beside one that it does.** `RN, ICU/Neuro, Mercy Hospital, Jan 2020 - Dec 2022` names two units, so it should be Not settled, as "ICU/step-down" is. The page says **Met, 36 months**, and does for `Float Pool (ICU and other units)` too.
13. **Oregon is the operating room unless a comma comes first.** For 24 months of Operating room, `RN, Mercy Hospital, Portland OR 97201, Jan 2020 - Dec 2023` names no unit, so it's Not settled. The page says **Met, 48 months**.
14. **Two jobs that follow one another by exact days can lose a month.** These are two years with no gap, and as one job they give Met, 24. The page says **Not met, 23 months**.
    ```
    ICU RN, Mercy Hospital, Jan 16, 2020 - Jan 14, 2021
    ICU RN, County Hospital, Jan 15, 2021 - Jan 15, 2022
    ```

### For the owner to decide

README.md names these gaps, or the rules that lead to them. I tried each, and each could hurt a user.

- **Any job that's mostly within an agency's dates becomes its placement, and takes its hours.** `Home Health RN, Sunrise Staffing, per diem, Jan 2018 - Dec 2021` over `ICU RN, Mercy Hospital, Jan 2020 - Dec 2022` gives Not met, 1.8–21.6, with no question. A hospital job with an agency on the side is common, and the table of false Not mets doesn't have it. A teaching job within a travel agency's dates takes the agency's months in the same way.
- **One slip of a key loses corrections for good, with no notice.** Correct `ICU RN, Mercy Hospital, Jan 2020 - Dec 2022` to 20 hours, which is Not met, 18. Press Backspace at the line's end and then Ctrl+Z. The text is as it was, and the page says Met, 36. Pasting over the history and pressing Ctrl+Z does the same, and offers no Undo.
- **A correction can pass to the next candidate.** Give dates to `ICU RN, Mercy Hospital`, and paste another nurse's history with that same undated line over it. She's Met on the first one's dates. The correction is listed as in use.
- **A dated bullet on a side role takes its months from the job.** Under `ICU RN, Mercy Hospital, Jan 2020 - Dec 2022`, `• ACLS Instructor, Jan 2021 - Dec 2022` gives Not met, 12, and `• Student mentor, Jan 2020 - Dec 2022` gives Not met, 0. "ER code team", and a per diem job that's indented under "Kaiser", take their months too.
- **A line that isn't the candidate's job can meet a posting.** Below a 12-month ICU job, `Ann Lee, RN, ICU Manager, Mercy Hospital, known since 2019` under REFERENCES gives Met, 85–96, and `Away from the ICU since Jan 2021` gives Met, 84. `Critical Care Registered Nurse (CCRN), 2021 - present` above the first heading gives Met too.
- **Other false Mets that README.md lists:** "Dietitian, ICU"; "Critical Care Staffing"; "weekends"; "part-" and "time" on two lines; "Transferred to another unit"; a leave under Education or beside "coverage"; "Memorial Nurse Partners" added to its placement; one half-time job under two titles whose dates are a month apart; and "1/15 - 3/20". "Nurse Aid, ICU" is Met too, without even "RN assumed".
- **Other false Not mets that it lists:** "on call" in a heading; a job with no title in Council Bluffs; and a job with no unit under Skills or Education, which isn't quoted beside the verdict.
- **Two undated placements are enough to make the most far too high.** Under `Travel ICU RN, Aya Healthcare, Jan 2020 - Dec 2022`, indent `Mercy Hospital ICU, 13 weeks` and `County Hospital ER, 13 weeks`. No reading has over 3 months of Emergency, but a posting for 24 is Not settled, 0–36.
