// The phrases that the page knows. Each list has commas between its phrases, and a phrase is
// written without its punctuation, so "l d" stands for "L&D" and "med surg" for "Med/Surg".
import ../rules/specialty { Specialty }

pub type Term =
  | unit(Specialty)
  | aside(Specialty)  // A unit that's named in passing, as in "floated to ICU".
  | nurse             // An RN's title.
  | other_role        // Work that isn't an RN's.
  | leave             // Time away from a job.
  | facility
  | childrens  // A children's hospital, where "ICU" may mean the PICU.
  | named_agency(Text)
  | agency  // A word that suggests one, such as "staffing".
  | placement
  | letters    // A credential, which may just follow a nurse's title.
  | paperwork  // A license, a degree or an award.

fn unit_names(specialty: Specialty) -> Str {
  match specialty {
    :icu => """
      icu, intensive care, critical care, micu, sicu, cvicu, cticu, cicu, ccu, ticu, sticu, msicu,
      nsicu, neuro icu, burn icu, trauma icu, coronary care, medical surgical icu, med surg icu,
      medical surgical intensive care, surgical icu
      """
    :step_down => """
      step down, stepdown, pcu, progressive care, imc, imcu, intermediate care, sdu, dou,
      icu step down, icu stepdown, cvicu step down, cvicu stepdown
      """
    :telemetry => "tele, telemetry, cardiac floor, cardiac unit"
    :med_surg => """
      med surg, medsurg, medical surgical, med surge, m s, ortho, orthopedic, orthopedics,
      general medicine, surgical floor, medical floor
      """
    :emergency => "er, e r, ed, emergency, trauma bay"
    :operating_room => """
      or, o r, cvor, operating room, perioperative, periop, circulator, circulating, scrub
      """
    :pacu => "pacu, post anesthesia, recovery room, pre op, preop, perianesthesia"
    :cath_lab => "cath lab, cardiac cath, catheterization, ep lab, interventional radiology"
    :labor_delivery => """
      l d, labor delivery, labour delivery, ldr, ldrp, birthing, birth center, antepartum
      """
    :mother_baby => """
      mother baby, postpartum, post partum, couplet care, newborn nursery, maternity
      """
    :nicu => """
      nicu, neonatal, neonatal icu, neonatal intensive care, neonatal critical care, newborn icu,
      newborn intensive care, special care nursery
      """
    :picu => """
      picu, pcicu, pediatric icu, peds icu, pediatric intensive care, pediatric critical care,
      pediatric cardiac icu, pediatric cicu, pediatric cvicu
      """
    :pediatrics => "peds, pedi, pediatric, pediatrics, paediatric, paediatrics"
    :oncology => """
      oncology, onc, hem onc, heme onc, hematology oncology, bmt, bone marrow transplant,
      chemo infusion
      """
    :psychiatry => "psych, psychiatric, psychiatry, behavioral health, mental health"
    :dialysis => "dialysis, hemodialysis, nephrology"
    :rehab => "rehab, rehabilitation"
    :long_term_care => """
      ltc, ltac, ltach, long term care, long term acute care, snf, skilled nursing, nursing home,
      assisted living
      """
    :home_health => "home health, home care, visiting nurse"
    :hospice => "hospice, palliative"
    :clinic => """
      outpatient, ambulatory, urgent care, primary care, family practice, clinic nurse, clinic rn
      """
    :other_nursing => """
      assistant nurse manager, assistant manager, assistant head nurse,
      school nurse, case manager, case management, nurse manager, nurse educator,
      nurse practitioner, instructor, utilization review, telehealth, endoscopy, wound care,
      public health, flight nurse, corrections
      """
    :not_nursing => ""
  }
}

// These are units only when they're in capitals.
pub const need_capitals = ["or", "ed", "m s", "dou"]

const agencies = """
  aya, amn, american mobile, cross country, medical solutions, trustaff, fastaff,
  host healthcare, travel nurse across america, tnaa, triage staffing, fusion medical,
  nomad health, vivian, trusted health, flexcare, supplemental health care, maxim,
  favorite healthcare, totalmed, krucial, shiftkey, carerev, intelycare, healthtrust, rnnetwork,
  aureus, medpro
  """

const other_terms: List<(Term, Str)> = [
  (:nurse, "rn, r n, nurse, registered nurse, charge nurse"),
  (
    :other_role,
    """
      cna, pct, lpn, lvn, emt, paramedic, tech, technician, aide, assistant, secretary, clerk,
      scribe, phlebotomist, caregiver, volunteer, student, extern, externship, practicum,
      nurse extern, student nurse, nurse tech, nurse technician, nurse aide, nurse s aide,
      nurse assistant, practical nurse, vocational nurse, rn student, nurse apprentice, barista,
      server, waitress, waiter, bartender, cashier, retail, sales, teacher, nanny, receptionist,
      recruiter, pca, patient care associate, therapist, physiotherapist, psychotherapist,
      pharmacist, registrar, health unit coordinator, preceptorship, student rn, technologist, intern,
      c n a, p c t, l p n, l v n, e m t, p c a
      """,
  ),
  (
    :leave,
    """
      leave, maternity leave, career break, sabbatical, time off, unemployed, stay at home, fmla,
      loa, furlough, furloughed
      """,
  ),
  (
    :facility,
    """
      hospital, hosp, medical center, medical centre, med center, med ctr, clinic, regional,
      memorial, infirmary, health center, health system, care center, surgery center
      """,
  ),
  (:childrens, "children s, childrens"),
  (:agency, "agency, staffing, registry, travel, traveler, traveling, travelling"),
  (:placement, "assignment, contract, placement, placed, via, through"),
  (
    :letters,
    """
      bsn, adn, asn, msn, dnp, ccrn, cen, cnor, pccn, tncc, acls, bls, pals, nrp, nihss,
      university, college
      """,
  ),
  (
    :paperwork,
    """
      license, licensure, certification, certifications, certificate, award, expires, exp, renewed,
      nclex, graduated, degree, bachelor, bachelors, associate of, master of, diploma, gpa,
      nursing school, school of nursing, college of nursing, clinical rotation
      """,
  ),
]

pub const terms = all_terms()

fn all_terms() -> Map<Text, Term> {
  var all = Map<Text, Term>()
  for specialty in Specialty.all {
    for phrase in phrases(unit_names(specialty)) { all[phrase] = :unit(specialty) }
  }

  for name in phrases(agencies) { all[name] = :named_agency(name) }
  for (term, list) in other_terms {
    for phrase in phrases(list) { all[phrase] = term }
  }

  all
}

fn phrases(list: Str) -> List<Text> {
  list.split(',').list().filter(it => not it.is_blank()).map(it => "{it.trim()}")
}
