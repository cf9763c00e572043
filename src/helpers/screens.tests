// Filling in the page's forms, and reading its tables.
import test_tabs { BrowserTab, css }

pub fn sign_in_by_form(tab: BrowserTab, login: Str, password: Str) {
  tab.type("Email", "{login}@example.com")
  tab.type("Password", password)
  tab.click("Sign in")
}

pub fn type_verdict(tab: BrowserTab, accepted: Int, faults: Int, kiln_losses: Int) {
  // These go by position, since a table on the same screen has headers with the same words.
  for i, count in [accepted, faults, kiln_losses] {
    tab.type(css("form .side-by-side > :nth-child({i + 1}) input"), "{count}")
  }
}

// The text of each cell in a table's row. The first row is 1.
pub fn cells(tab: BrowserTab, row: Int) -> List<Text> {
  tab.texts(css("tbody tr:nth-child({row}) > *"))
}
