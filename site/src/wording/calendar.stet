// Months are numbered from the year 0, so that 12 * 2020 is January 2020.
import ../rules/range { Range }

const names = [
  "January", "February", "March", "April", "May", "June", "July", "August", "September", "October",
  "November", "December",
]

// `month` runs from 1 to 12.
pub fn month_of(year: Int, month: Int) -> Int { year * 12 + month - 1 }

// Reads "mar", "march" or "sept", and gives 0 for January.
pub fn offset_named(word: Str) -> Int? {
  names.find_where(name => {
    full = name.lower_ascii()
    word == full or word == full[..3] or (word == "sept" and full == "september")
  })
}

pub fn name(month: Int) -> Text { "{names[month.floor_mod(12)][..3]} {month.floor_div(12)}" }

// Gives "Jun 2019", "Jun–Aug 2019" or "Dec 2018–Feb 2019".
pub fn describe(months: Range) -> Text {
  if months.is_exact() { return name(months.low) }
  is_one_year = months.low.floor_div(12) == months.high.floor_div(12)
  first = name(months.low)
  "{if is_one_year { first[..3] } else { first[..] }}–{name(months.high)}"
}

expect describe(Range(month_of(2019, 6), month_of(2019, 8))) == "Jun–Aug 2019"
expect describe(Range(month_of(2018, 12), month_of(2019, 2))) == "Dec 2018–Feb 2019"
