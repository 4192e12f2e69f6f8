// Helpers for the page tests, whose clock says that it's March 2027.
import test_tabs { BrowserTab, css, open_tab }

pub fn open_with(history: Str) -> BrowserTab {
  tab = open_tab("/")
  tab.type("Paste a work history", history)
  tab
}

// Gives a line such as "ICU 12 14" for each row of the table of specialties.
pub fn specialties(tab: BrowserTab) -> List<Text> {
  tab.texts(css(".specialties tbody td")).chunks(4).list().map(row => "{row[0]} {row[2]} {row[3]}")
}

// The verdict on the selected posting, with its figure.
pub fn outcome(tab: BrowserTab) -> Text { tab.texts(css(".outcome h2")).join("") }

pub fn ask_for(tab: BrowserTab, months: Str) {
  tab.type("Months needed", months)
  tab.press("enter")
}
