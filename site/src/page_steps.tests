// What the page's tests do on its screens, and what they read back from them.
import test_tabs { BrowserTab, css }

// Follows the screen's link, unless it's already open. The link is found by its address, since the
// label of Subtitles also counts those that need another look.
pub fn go_to(tab: BrowserTab, screen: Str) {
  query = "?show={screen.lower_ascii().replace(" ", "")}"
  if not tab.address().contains(query) { tab.click(css(`nav a[href="` + query + `"]`)) }
}

// Changes one field of an entry, and saves it.
pub fn retype(tab: BrowserTab, screen: Str, entry: Str, field: Str, text: Str) {
  go_to(tab, screen)
  tab.click("Edit {entry}")
  tab.type(field, text)
  tab.click("Save")
}

pub fn respell(tab: BrowserTab, name: Str, spelling: Str, language: Str = "French") {
  retype(tab, "Cast", "the name {name}", "In {language}", spelling)
}

// The subtitles that are logged, that agree, that are to fix and that can't be checked.
pub fn figures(tab: BrowserTab) -> Text {
  go_to(tab, "Subtitles")
  tab.texts(css(".stats dd")).join(", ")
}
