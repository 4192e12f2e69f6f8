// It's January 2027 in every test but those of the page, whose browser has a clock of its own.

pub const this_year = 2027
pub const this_month = 12 * this_year
