// `hue` picks the specialty's color on the page.
pub table Specialty | label: Str           | hue: Int {
  icu               | "ICU"                | 255
  step_down         | "Step-down"          | 195
  telemetry         | "Telemetry"          | 165
  med_surg          | "Med-surg"           | 135
  emergency         | "Emergency"          | 28
  operating_room    | "Operating room"     | 180
  pacu              | "PACU"               | 305
  cath_lab          | "Cath lab"           | 5
  labor_delivery    | "Labor and delivery" | 345
  mother_baby       | "Mother-baby"        | 55
  nicu              | "NICU"               | 290
  picu              | "PICU"               | 225
  pediatrics        | "Pediatrics"         | 125
  oncology          | "Oncology"           | 320
  psychiatry        | "Psychiatry"         | 275
  dialysis          | "Dialysis"           | 210
  rehab             | "Rehab"              | 110
  long_term_care    | "Long-term care"     | 70
  home_health       | "Home health"        | 85
  hospice           | "Hospice"            | 240
  clinic            | "Clinic"             | 45
  other_nursing     | "Other nursing"      | 100
  not_nursing       | "Not RN work"        | 0
}

// Every specialty that earns credit.
pub const nursing: List<Specialty> = Specialty.all.filter(it => it != :not_nursing)
