// Helpers for the page tests, whose clock says that it's March 2027.
import test_tabs { BrowserTab, css, open_tab, role }

pub fn open_with(history: Str) -> BrowserTab {
  tab = open_tab("/")
  tab.type("Paste a work history", history)
  tab
}

// Gives a line such as "ICU 12 14" for each row of the table of specialties.
pub fn specialties(tab: BrowserTab) -> List<Text> {
  tab.texts(css(".specialties tbody td")).chunks(4).list().map(row => "{row[0]} {row[2]} {row[3]}")
}

// The verdict on the selected posting, with its figure.
pub fn outcome(tab: BrowserTab) -> Text { tab.texts(css(".outcome h2")).join("") }

pub fn ask_for(tab: BrowserTab, months: Str) {
  tab.type("Months needed", months)
  tab.press("enter")
}

// Opens a history with a posting for 24 months of ICU.
pub fn open_for_24(history: Str) -> BrowserTab {
  tab = open_tab("/")
  paste_over(tab, history)
  ask_for(tab, "24")
  tab
}

// Replaces the history in one edit, where `type` would go a key at a time.
pub fn paste_over(tab: BrowserTab, history: Str) {
  tab.press_in("Paste a work history", "ctrl+a")
  tab.paste("Paste a work history", history)
}

// Gives the cells of the last position in "How it was read".
pub fn last_row(tab: BrowserTab) -> List<Text> {
  cells = tab.texts(css(".positions tbody td"))
  cells[cells.size - 4..].list()
}

// Types or picks each value in the dialog of the position with that name, and saves it.
pub fn correct(tab: BrowserTab, name: Str, fields: [(Str, Str)]) {
  press(tab, "Correct {name}")
  for (label, value) in fields {
    if label != "Specialty" {
      tab.type(label, value)
      continue
    }

    while tab.count(css("dialog .chip")) > 0 { tab.press_in(label, "backspace") }
    tab.type(label, value)
    tab.click(role(:option, value))
  }

  tab.press_in("Start", "enter")
}

// A button may be both beside the verdict and further down the page.
pub fn press(tab: BrowserTab, label: Str) {
  tab.press_in(css(`.panel:not(.posting) button[aria-label="` + label + `"]`), "enter")
}

// What the verdict says of the corrections.
pub fn in_use(tab: BrowserTab) -> Text { tab.texts(css(".outcome .in-use")).join("") }

// Adds a specialty to the posting's list with that label.
pub fn add(tab: BrowserTab, list: Str, specialty: Str) {
  tab.type(list, specialty)
  tab.click(role(:option, specialty))
  tab.press("escape")
}
