// What the page's tests do on its screens, and what they read back from them.
import test_tabs { BrowserTab, css }

// Follows the screen's link, unless it's already open. The link is found by its address, since the
// label of Subtitles also counts those that need another look.
pub fn go_to(tab: BrowserTab, screen: Str) {
  query = "?show={screen.lower_ascii().replace(" ", "")}"
  if not tab.address().contains(query) { tab.click(css(`nav a[href="` + query + `"]`)) }
}

// Changes one field of an entry, and saves it.
pub fn retype(tab: BrowserTab, screen: Str, entry: Str, field: Str, text: Str) {
  go_to(tab, screen)
  tab.click("Edit {entry}")
  tab.type(field, text)
  tab.click("Save")
}

pub fn respell(tab: BrowserTab, name: Str, spelling: Str, language: Str = "French") {
  retype(tab, "Cast", "the name {name}", "In {language}", spelling)
}

// The subtitles that are logged, that agree, that are to fix and that can't be checked.
pub fn figures(tab: BrowserTab) -> Text {
  go_to(tab, "Subtitles")
  tab.texts(css(".stats dd")).join(", ")
}

const episode_titles: List<Text> = ["The Night Train", "Room Nineteen", "Masks", "The Heir"]

// An episode of Hotel Meridian, as a menu has it. One that a test adds has no title.
fn episode_option(number: Int) -> Text {
  title = episode_titles.get(number - 1) else return "Episode {number}"
  "Episode {number}: {title}"
}

// Fills in a new subtitle's form, apart from its text, and leaves it open.
pub fn begin_subtitle(tab: BrowserTab, episode: Int, at: Str, pair: (Str, Str)) {
  go_to(tab, "Subtitles")
  tab.click("Log a subtitle")
  tab.type("Episode", episode_option(episode))
  tab.type("Time", at)
  tab.type("Speaker", pair.0)
  tab.type("Listener", pair.1)
}

pub fn log_subtitle(tab: BrowserTab, episode: Int, at: Str, pair: (Str, Str), text: Str) {
  begin_subtitle(tab, episode, at, pair)
  tab.type("Text in French", text)
  tab.click("Save")
}

// The verdict and its sentence in a subtitle's open form, once it has this text.
pub fn verdict_on(tab: BrowserTab, text: Str, language: Str = "French") -> Text {
  tab.type("Text in {language}", text)
  [verdict] = tab.texts(css(".verdict")) else panic("a form has one verdict")
  verdict
}

pub const agrees = "Agrees That's what the guide says."
pub const anton_spoiler = "Spoiler The audience doesn't know the name Anton yet."

// These pick a subtitle's row under Subtitles by its episode and time, such as "E2 33:58".
fn row_at(when: Str) -> Text { `tr:has([aria-label="Edit ` + when + `"])` }

pub fn logged_verdict(tab: BrowserTab, when: Str) -> Text {
  [verdict] = tab.texts(css("{row_at(when)} .badge")) else panic("one subtitle is logged then")
  verdict
}

// Its words, what it uses, and its verdict with any sentence.
pub fn logged_row(tab: BrowserTab, when: Str) -> List<Text> {
  tab.texts(css("{row_at(when)} td"))[2..5]
}

// The episode and time of each subtitle that needs another look.
pub const to_look_at = css(".another-look .cue")

// Opens the check of a file, and leaves the file to be chosen.
pub fn begin_check(tab: BrowserTab, episode: Int) {
  go_to(tab, "Subtitles")
  tab.click("Check a file")
  tab.type("Episode of the file", episode_option(episode))
}

pub fn choose_file(tab: BrowserTab, contents: [u8], name: Str = "episode.srt") {
  tab.add_file(name, "text/plain", contents)
  tab.type(css("input[type=file]"), name)
}

// Each subtitle is its time, a space and its text. The check is left open.
pub fn check_file(tab: BrowserTab, episode: Int, subtitles: [Text], is_vtt: Bool = false) {
  var file = if is_vtt { "WEBVTT\n\n" } else { "" }
  for place, subtitle in subtitles {
    (at, text) = subtitle.cut(' ')
    label = if is_vtt { "" } else { "{place + 1}\n" }
    file.add("{label}{at}{if is_vtt { "." } else { "," }}000 --> 99:00\n{text else ""}\n\n")
  }

  begin_check(tab, episode)
  choose_file(tab, file, name: if is_vtt { "episode.vtt" } else { "episode.srt" })
}

// The counts at the top of a file's check.
pub fn check_summary(tab: BrowserTab) -> Text {
  [counts] = tab.texts(css(".summary")) else panic("a check has one summary")
  counts
}
