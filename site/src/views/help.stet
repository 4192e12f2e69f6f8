// Says how the page reads and counts, including each thing that it assumes.
import widgets/dialog
import ../wording/hours { full_time_hours, part_time_hours, per_diem_hours }

pub view Help(on.close) {
  <dialog.Dialog class="help" aria-labelledby="help-title" on.close={on.close()}>
    <header>
      <h2 id="help-title">"How it counts"</h2>
      <button on.click={on.close()}>"Close"</button>
    </header>
    <ul>
      <li>"No calendar month earns more than one month of credit in all."</li>
      <li>"A requirement is met only when the lowest reading meets it."</li>
      <li>"An agency and its own placements are never counted twice."</li>
    </ul>
    <dl>
      <dt>"Dates"</dt>
      <dd>
        "A job's first and last months both count, so Jan–Dec 2020 is 12 months. With exact days, its length is counted from those. A current job counts through last month."
      </dd>
      <dt>"Loose dates"</dt>
      <dd>
        "Summer is June to August, and early is January to April. A bare year is any of its months, and winter 2019 is either of that year's winters. “Jan 15 – Mar 20” may be days, so it's listed as needing dates."
      </dd>
      <dt>"Hours"</dt>
      <dd>
        "Work is weighted by its share of 40 hours a week, and {full_time_hours} or more is full time. Part-time is {part_time_hours.low} to {part_time_hours.high} hours, and per diem {per_diem_hours.low} to {per_diem_hours.high}. A job that gives no hours is assumed to be full time. If you know better, correct them. Below a heading, hours on a line that speaks of anything else never lower the most. Nor does “every other weekend”, or “on call” below a heading, and they take nothing from a job that says it's full time. “Baylor plan” is part-time, “Baylor Scott & White” is an employer, and “Baylor” alone lowers only the least."
      </dd>
      <dt>"A change within a job"</dt>
      <dd>
        "A dated change of unit, title or hours, such as “Transferred to ER in Sep 2021” or “per diem since 2020”, splits the job there. Each part is shown, asked about and corrected by itself. If the change leads to the heading's own unit or hours, or to being an RN, what came before is unknown unless the line says. A change with no date splits nothing, so its doubt and its answer go for the whole job. After a promotion to a title such as nurse manager, the work may be Other nursing or her unit. A certificate or a school is no change: its unit and its title aren't the job's, and its hours only put the job's in doubt. “Left for an ER position” changes nothing, with no date or the job's last month. In a bullet or brackets, “since” lasts only as long as the job."
      </dd>
      <dt>"Two titles"</dt>
      <dd>
        "Where two part-time jobs have the same hospital, unit and hours, one that lies within the other's dates counts only toward the most."
      </dd>
      <dt>"Agencies"</dt>
      <dd>
        "Indent a placement under its agency, or write “via” and the agency's name. A job that names no hospital, with a dated hospital indented under it, is an agency whatever its name. A job within two agencies' dates is the placement of the nearest above it, or else the first below. If only its dates make a job a placement and it gives no hours, it may have had anything from its agency's hours up to full time. The months between listed placements count only toward the most. An agency that lists none counts as an ordinary job."
      </dd>
      <dt>"Units"</dt>
      <dd>
        "A job that names two units, or none, could be in any that fits. Work as an aide, a PCA, a tech, an LPN, a therapist or a student earns nothing, and nor does a leave. Within such a job, only “RN” or “registered nurse” surely makes her an RN, and “charge nurse” counts only toward the most. Under a heading such as “LPN Experience”, a job with no title has that one. Any other job with a unit but no title counts as an RN's, and is marked “RN assumed”."
      </dd>
      <dt>"Counts at half"</dt>
      <dd>
        "A posting can give half credit for related specialties. Work in one earns half of what it would if the posting wanted it, so a full-time month earns half a month, and a month at 20 hours a week earns a quarter. Where jobs overlap, the wanted work takes its share of the month first. The look back applies too. A position in one that needs dates, or was set aside, is asked about or quoted as a wanted one is. Nothing in “Months by specialty” is halved. While a posting takes any nursing, its list is kept, but is hidden and has no effect."
      </dd>
      <dt>"Leaves"</dt>
      <dd>
        "A leave is taken out of the job that it's indented under, or else the one job around it. If it overlaps several jobs, or only the edge of one, or can't be dated, it lowers just the least, and the page asks about each."
      </dd>
      <dt>"Not jobs"</dt>
      <dd>
        "Under licenses, certifications or education, a job has to name a unit, a hospital or an agency. A membership or a seat on a committee with no RN's title earns nothing, and nor do the sentences above the first heading on work. Each is listed under “Not counted”, and a Not met quotes any that has dates and names a wanted unit."
      </dd>
      <dt>"Misreadings"</dt>
      <dd>
        "The page goes by keywords and layout, and can be wrong. Look over “How it was read” before you rely on a verdict, and correct what it got wrong."
      </dd>
      <dt>"Corrections"</dt>
      <dd>
        "Press Correct to change a position's dates, specialty or hours, to say what it's under, or to leave it out. Press Count it to make a position of something that was set aside. The text stays as it is, and the figures are what they'd be if it had plainly said so. Each correction is listed under the verdict and in the summary, and can be taken back. It's used only while its position's heading reads as it did."
      </dd>
      <dt>"Privacy"</dt>
      <dd>
        "Nothing is sent anywhere. A history is kept until its tab is closed, and postings stay in this browser."
      </dd>
    </dl>
  </dialog.Dialog>
}
