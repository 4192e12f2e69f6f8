// Made-up histories that show what the page can read.

pub data Example { title: Text, text: Text }

pub const all: List<Example> = [
  Example { title: "A traveler with placements", text: traveler },
  Example { title: "A full résumé", text: resume },
  Example { title: "Notes from a phone call", text: phone_call },
]

const traveler = """
  Dana Whitfield, BSN

  Staff RN, PACU, Alder Regional Hospital
  March 2024 – present, 0.8 FTE

  Travel RN, Aya Healthcare, 2021 – 2023
    • Mercy General CVICU, Nov 2021 – Apr 2022
    • Banner Desert MICU, summer 2022 (13 weeks)
    • St. Luke's ICU/step-down, Jan – Sep 2023

  ER nurse, Harbor Medical Center
  Per diem, early 2020 – spring 2021

  ICU RN, Providence Hospital
  Summer 2019 – Jan 2021

  Med-surg RN, Providence Hospital
  Aug 2017 – summer 2019

  Education
  BSN, University of Portland, 2013 – 2017
  """

const resume = """
  Priya Raman, RN, CEN

  SUMMARY
  Emergency nurse with Level I trauma experience since 2020.

  EXPERIENCE
  Registered Nurse, Emergency Department
  Lakeview Medical Center, Portland, OR
  09/2021 – 02/2024 | Part-time
  • Triaged and stabilized up to 20 patients a shift
  • Daisy Award, 2023

  Maternity leave, Jan – Apr 2023

  Registered Nurse, 4 West
  Cascade Memorial Hospital
  6/15/2019 – 9/14/2021 | 36 hrs/wk
  • Cared for telemetry patients after cardiac surgery
  • Administered PRN medications and titrated drips

  Emergency RN
  Summit Staffing
  2024 – 2025
  • Tillamook Regional ER, 26 weeks

  ER Tech
  Cascade Memorial Hospital
  2016 – 2019

  EDUCATION
  BSN, Linfield University, 2019
  """

const phone_call = """
  Marcus started on a med/surg floor at County from fall 2016 to early 2018.

  Then he moved to the SICU at Mercy from spring 2018 until the end of 2020.

  He was per diem in the ED at Northside around 2019 to mid-2022.

  Since June 2023 he has been a dialysis nurse, about 24-32 hours a week.

  He says he also worked in the CVICU at Baptist for six months.
  """
