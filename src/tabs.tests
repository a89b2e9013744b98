// Helpers that read a browser tab, and work the controls that several subjects' tests use.
import test_tabs { BrowserTab, css }
import ./club { Club }

// The text of each element that matches, on one line.
pub fn shown(tab: BrowserTab, selector: Str) -> List<Text> {
  tab.texts(css(selector)).map(text => text.replace("\n", " "))
}

pub fn sign_in_by_form(tab: BrowserTab, name: Str, password: Str) {
  tab.type("Email", "{name}@example.com")
  tab.type("Password", password)
  tab.click("Sign in")
}

pub fn reorder_dialog(club: Club) -> BrowserTab {
  tab = club.coordinator.open_tab("/shows/{club.show_id}")
  tab.click("Manage")
  tab.click("Reorder the lineup")
  tab
}

// Rows are counted from 1.
pub fn drag_east(tab: BrowserTab, row: Int, places: Int) {
  tab.press_in(css("dialog li:nth-child({row}) button"), "space")
  for _ in 0..places { tab.press("arrowdown") }
  tab.press("space")
}
