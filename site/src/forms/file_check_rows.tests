// A whole episode is checked, and then its next version.
import test_tabs { BrowserTab, css, open_tab, wait }
import ../page_steps {
  check_file, check_summary, figures, log_subtitle, logged_verdict, respell, retype, to_look_at,
}
import ../rules/timecode

with test_tabs

const times = css(".drafts time")
const notes = css(".note")
const verdict_marks = css(".finding .badge")

// It's tall enough for every row to be drawn.
fn open_subtitles() -> BrowserTab {
  tab = open_tab("/?show=subtitles")
  tab.resize(1200, 2000)
  tab
}

fn save_file(tab: BrowserTab, episode: Int, subtitles: [Text]) {
  check_file(tab, episode, subtitles)
  tab.click("Save")
}

fn offered(tab: BrowserTab, at: Str) -> List<Text> {
  tab.texts(css(`select[aria-label="Who speaks at ` + at + `"] option`))
}

fn pairs(tab: BrowserTab) -> List<Text> { tab.texts(css(".drafts option:checked")) }

test "voice tags fill in pairs, and the rows are in the order of what needs doing" {
  set_time_limit(120s)
  tab = open_subtitles()
  check_file(
    tab,
    2,
    [
      "02:00 <v Mrs Brandt>Tu as compté les draps ?",
      "34:00 <v FELIX>Tu as froid ?",
      "34:10 <v Nora>Tu rêves.",
      "34:20 <v Waiter>Votre café.",
      "34:30 <v Nora>Il neige.",
      "35:00 Anton est mort.",
    ],
    is_vtt: true,
  )
  expect check_summary(tab)
    == "5 new, 0 reworded, 0 retimed, 0 unchanged and 5 missing. 3 need a pair. The file has 1 spoiler."
  order = tab.texts(times)
  expect order == ["35:00", "34:10", "02:00", "34:20", "34:00"]
  expect pairs(tab)
    == ["Needs a pair", "Nora → Felix", "Needs a pair", "Needs a pair", "Felix → Nora"]
  expect tab.texts(verdict_marks) == ["Spoiler", "Wrong form", "Agrees"]
  expect tab.texts(notes)[..2] == ["New.", "New. The pair came from its voice tag."]
  expect offered(tab, "02:00")[1..4]
    == ["Mrs Brandt → Inspector Roux", "Mrs Brandt → Nora", "Inspector Roux → Nora"]
  expect tab.texts(css(".missing time")) == ["15:12", "24:20", "33:41", "33:58", "36:10"]

  // An answer moves no row, and this one is then taken back.
  tab.type("Who speaks at 34:20", "Felix → Nora")
  expect tab.texts(times) == order and check_summary(tab).contains(" 2 need a pair.")
  tab.type("Who speaks at 34:20", "Needs a pair")
  expect figures(tab) == "15, 12, 3, 0"
  tab.click("Save")
  expect figures(tab) == "17, 13, 4, 0"

  check_file(tab, 3, ["33:00 <v Clara>Tu me le jures ?"], is_vtt: true)
  expect pairs(tab) == ["Mr Lark → Nora"] and tab.texts(verdict_marks) == ["Agrees"]
}

test "another language's subtitles fill in pairs, unless a voice tag disagrees" {
  set_time_limit(120s)
  tab = open_subtitles()
  tab.type("Language", "German")
  check_file(tab, 2, ["33:58 <v Felix>Hast du Angst, Felix?"], is_vtt: true)
  expect pairs(tab) == ["Needs a pair"]
  tab.click("Cancel")
  check_file(tab, 2, [
    "24:20 Ihre Schlüssel, Herr Lark.",
    "33:58 Hast du Angst, Felix?",
    "36:11 Nicht, wenn ich Sie ansehe.",
  ])
  expect tab.texts(times) == ["33:58", "36:11", "24:20"]
  expect pairs(tab) == ["Nora → Felix", "Needs a pair", "Nora → Mr Lark"]
  expect tab.texts(verdict_marks) == ["Wrong form", "Agrees"]
  from_french = "New. The pair came from French."
  expect tab.texts(notes) == [from_french, "New.", from_french]
  tab.click("Save")
  expect figures(tab) == "6, 4, 2, 0"
  tab.type("Language", "French")
  expect figures(tab) == "15, 12, 3, 0"
}

test "a row names both a voice tag and another language, if its pair came from both" {
  tab = open_subtitles()
  tab.type("Language", "German")
  check_file(tab, 2, ["33:58 <v Nora>Haben Sie Angst, Felix?"], is_vtt: true)
  expect pairs(tab) == ["Nora → Felix"] and tab.texts(verdict_marks) == ["Agrees"]
  expect tab.texts(notes) == ["New. The pair came from its voice tag and French."]
}

test "a reply in the same subtitle is a row of its own" {
  set_time_limit(120s)
  tab = open_subtitles()
  check_file(tab, 2, ["34:15 <v Felix>Tu viens ?\n<v Nora>Je te suis."], is_vtt: true)
  expect pairs(tab) == ["Nora → Felix", "Felix → Nora"]
  tab.click("Cancel")
  check_file(tab, 2, ["34:15 Tu viens\navec moi ?"])
  expect tab.texts(css(".drafts .said")) == ["34:15 Tu viens avec moi ?"]
  tab.click("Cancel")
  check_file(tab, 2, ["34:15 - Tu viens ?\n- Je te suis."])
  expect tab.texts(css(".drafts .said")) == ["34:15 Tu viens ?", "34:15 Je te suis."]
  expect pairs(tab) == ["Needs a pair", "Needs a pair"]
  tab.type("Who speaks at 34:15: Tu viens ?", "Felix → Nora")
  tab.type("Who speaks at 34:15: Je te suis.", "Nora → Felix")
  expect tab.texts(verdict_marks) == ["Agrees", "Wrong form"]
  tab.click("Save")
  expect figures(tab) == "17, 13, 4, 0"
}

test "a corrected file replaces the old subtitles, and one Undo takes it back" {
  set_time_limit(120s)
  tab = open_subtitles()
  first_two: List<Text> = [
    "01:35 Vous êtes trempée, Mademoiselle Keller.",
    "12:48 Mère, vous ne m'écoutez jamais.",
  ]
  corrected = first_two + ["29:15 Où étiez-vous à minuit ?"]
  check_file(tab, 1, corrected)
  expect check_summary(tab)
    .starts_with("0 new, 1 reworded, 1 retimed, 1 unchanged and 0 missing. 0 need a pair.")
  expect tab.texts(notes)
    == ["Unchanged.", "Reworded. It was “Mère, tu ne m'écoutes jamais.”", "Retimed from 29:10."]
  tab.click("Save")
  expect figures(tab) == "15, 13, 2, 0" and tab.texts(css("tbody .cue"))[2] == "E1 29:15"
  check_file(tab, 1, corrected)
  expect check_summary(tab).starts_with("0 new, 0 reworded, 0 retimed, 3 unchanged and 0 missing.")
  tab.click("Save")
  tab.click("Undo")
  expect figures(tab) == "15, 12, 3, 0" and tab.texts(css("tbody .cue"))[2] == "E1 29:10"
  expect tab.is_disabled("Undo")

  check_file(tab, 1, first_two + ["29:16 Où étiez-vous à minuit ?"])
  expect check_summary(tab)
    .starts_with("1 new, 1 reworded, 0 retimed, 1 unchanged and 1 missing. 1 needs a pair.")
  expect tab.texts(times)[0] == "29:16" and tab.texts(css(".missing time")) == ["29:10"]
}

test "one with nothing left to check is removed, and the missing only if the box is ticked" {
  set_time_limit(120s)
  tab = open_subtitles()
  for (is_ticked, wanted) in [(false, "14, 12, 2, 0"), (true, "10, 8, 2, 0")] {
    check_file(tab, 2, ["15:12 Il fait froid."])
    expect check_summary(tab)
      .starts_with("0 new, 1 reworded, 0 retimed, 0 unchanged and 4 missing.")
    expect tab.texts(notes)[0].ends_with("Nothing is left to check. It will be removed.")
    if is_ticked { tab.click("Remove the 4 missing subtitles") }
    tab.click("Save")
    expect figures(tab) == wanted
    tab.type("Language", "German")
    expect figures(tab) == "4, 3, 1, 0"
    tab.type("Language", "French")
    tab.click("Undo")
  }
}

test "a subtitle stays on purpose when it's retimed, but not when it's reworded" {
  set_time_limit(120s)
  tab = open_subtitles()
  tab.click("Edit E4 09:30")
  tab.click("It breaks the pattern on purpose")
  tab.click("Save")
  save_file(tab, 4, ["09:32 Je peux prendre ta valise ?"])
  expect logged_verdict(tab, "E4 09:32") == "On purpose"
  save_file(tab, 4, ["09:32 Je peux porter ta valise ?"])
  expect logged_verdict(tab, "E4 09:32") == "Wrong form"
}

test "one that's retimed into a scene with another answer needs another look" {
  set_time_limit(120s)
  tab = open_subtitles()
  log_subtitle(tab, 2, "32:58", ("Felix", "Nora"), "Vous dormez ?")
  expect logged_verdict(tab, "E2 32:58") == "Agrees"
  check_file(tab, 2, ["33:01 Vous dormez ?"])
  expect tab.texts(notes) == ["Retimed from 32:58. It needs another look."]
  tab.click("Save")
  expect logged_verdict(tab, "E2 33:01") == "Wrong form" and tab.texts(to_look_at) == ["E2 33:01"]
}

test "an old spelling waits while it's unchanged, and is wrong until it's reworded away" {
  set_time_limit(120s)
  tab = open_subtitles()
  respell(tab, "Félix", "Firmin")
  tab.visit("/?show=subtitles")
  save_file(tab, 2, ["33:58 Vous avez le vertige, Félix ?", "34:00 <v Felix>Tu as froid ?"])
  expect figures(tab) == "16, 12, 4, 0" and tab.texts(to_look_at) == ["E2 33:58"]
  for (name, verdict) in [("Félix", "Wrong name"), ("Firmin", "Agrees")] {
    check_file(tab, 2, ["33:58 Vous avez peur, {name} ?"])
    expect tab.texts(verdict_marks) == [verdict]
    tab.click("Save")
    expect logged_verdict(tab, "E2 33:58") == verdict
  }

  expect tab.count(to_look_at) == 0
}

fn expect_both_left_out(tab: BrowserTab) {
  check_file(tab, 2, ["34:27 <v Nora>Tu parles !", "35:02 <v Nora>Anton est mort."], is_vtt: true)
  expect pairs(tab) == ["Leave out", "Leave out"] and tab.texts(times) == ["35:02", "34:27"]
  expect check_summary(tab).ends_with(" 0 need a pair. The file has 1 spoiler.")
  expect tab.texts(verdict_marks) == ["Spoiler"]
  tab.click("Cancel")
}

test "a subtitle stays left out until its words change, and is still shown if it's a spoiler" {
  set_time_limit(120s)
  tab = open_subtitles()
  check_file(tab, 2, ["34:25 <v Nora>Tu parles !", "35:00 <v Nora>Anton est mort."], is_vtt: true)
  for at in ["34:25", "35:00"] { tab.type("Who speaks at {at}", "Leave out") }
  tab.click("Save")
  tab.reload()
  expect figures(tab) == "15, 12, 3, 0"
  expect_both_left_out(tab)

  tab.click("Series")
  tab.click("Save to a file")
  other = open_tab("/?show=series", browser: "laptop")
  other.add_file("series.json", "application/json", tab.downloads()[0].body)
  other.type(css("input[type=file]"), "series.json")
  other.click("Open it")
  other.click("Subtitles")
  expect_both_left_out(other)

  check_file(other, 2, ["34:25 <v Nora>Tu parles trop !"], is_vtt: true)
  expect pairs(other) == ["Nora → Felix"] and other.texts(verdict_marks) == ["Wrong form"]
}

test "leaving a logged subtitle out removes it, and giving it a pair logs it again" {
  set_time_limit(120s)
  tab = open_subtitles()
  for (answer, note, wanted) in [
    ("Leave out", "Unchanged. It will be removed.", "14, 11, 3, 0"),
    ("Nora → Felix", "Unchanged.", "15, 11, 4, 0"),
    ("Felix → Nora", "Unchanged.", "15, 12, 3, 0"),
  ] {
    check_file(tab, 2, ["36:10 Pas quand je te regarde."])
    tab.type("Who speaks at 36:10", answer)
    expect tab.texts(notes) == [note]
    tab.click("Save")
    expect figures(tab) == wanted
  }
}

test "removing the missing says that it forgets one that's left out, and settles the file" {
  set_time_limit(120s)
  tab = open_subtitles()
  check_file(tab, 2, ["34:15 - Tu viens ?\n- Je vous suis."])
  tab.type("Who speaks at 34:15: Tu viens ?", "Felix → Nora")
  tab.type("Who speaks at 34:15: Je vous suis.", "Leave out")
  tab.click("Save")
  expect figures(tab) == "16, 13, 3, 0"

  next_version: List<Text> = ["34:15 Tu viens avec moi ?"]
  check_file(tab, 2, next_version)
  expect check_summary(tab).starts_with("1 new, 0 reworded, 0 retimed, 0 unchanged and 6 missing.")
  expect tab.texts(css(".missing > small"))
    == ["That also forgets that “Je vous suis.” was left out at 34:15."]
  tab.click("Remove the 6 missing subtitles")
  tab.click("Save")
  expect figures(tab) == "10, 8, 2, 0"
  check_file(tab, 2, next_version)
  expect tab.is_visible("Saving this changes nothing.")
}

fn boats(first_second: Int) -> List<Text> {
  List.filled_by(1500, place => {
    text = if place == 1499 {
      "<v Nora>Anton est mort."
    } else {
      "<v Felix>Tu vois le bateau {place + 1} ?"
    }

    "{timecode.show(first_second + place)} {text}"
  })
}

test "an episode of 1,500 subtitles is logged, and then retimed" {
  set_time_limit(180s)
  tab = open_tab("/?show=subtitles")
  for (delay, counts) in [(0, "1,500 new, 0 reworded, 0"), (2, "0 new, 0 reworded, 1,500")] {
    check_file(tab, 2, boats(37 * 60 + delay), is_vtt: true)
    expect check_summary(tab)
      == "{counts} retimed, 0 unchanged and 5 missing. 0 need a pair. The file has 1 spoiler."
    expect tab.texts(css(".drafts .said"))[0].ends_with(" Anton est mort.")
    tab.click("Save")
    expect figures(tab) == "1,515, 1,511, 4, 0"
  }
}

test "the check follows another tab, and its tick doesn't cover what that tab logs" {
  set_time_limit(120s)
  (slow, quick) = (open_subtitles(), open_subtitles())
  check_file(slow, 2, ["34:00 <v Felix>Tu as froid ?"])
  slow.click("Remove the 5 missing subtitles")
  save_file(quick, 2, ["34:00 <v Felix>Tu as froid ?", "34:10 <v Nora>Tu rêves."])
  expect check_summary(slow).starts_with("0 new, 0 reworded, 0 retimed, 1 unchanged and 6 missing.")
  expect not slow.is_checked("Remove the 6 missing subtitles")
  slow.click("Save")
  expect figures(slow) == "17, 13, 4, 0"
}

test "a subtitle that's in no scene can be given any pair" {
  set_time_limit(120s)
  tab = open_subtitles()
  retype(tab, "Scenes", "The linen room", "Starts at", "1:00")
  check_file(tab, 2, ["00:10 <v Nora>Tu dors ?"])
  expect tab.texts(notes) == ["New. No scene with two people is on screen then."]
  tab.type("Who speaks at 00:10", "Nora → Felix")
  tab.click("Save")
  expect figures(tab) == "16, 12, 3, 1"
}

// All of it is inside the dialog, and all of that is inside the window.
fn is_in_view(tab: BrowserTab, target: Str, window_height: Int) -> Bool {
  (box, frame) = (tab.bounding_box(target), tab.bounding_box(css("dialog.editor")))
  0.0 <= frame.y <= box.y and box.y + box.height <= frame.y + frame.height <= F64(window_height)
}

test "Save is in view beside a full list and missing subtitles, and answering moves no row" {
  set_time_limit(120s)
  tab = open_tab("/?show=subtitles")
  for (width, height) in [(1280, 720), (390, 800), (800, 390)] {
    tab.resize(width, height)
    check_file(tab, 2, List.filled_by(5, place => "34:{place}0 Tu rêves."))
    wait(1s)
    expect check_summary(tab)
      .starts_with("5 new, 0 reworded, 0 retimed, 0 unchanged and 5 missing.")
    expect is_in_view(tab, "Save", height)
    expect height < 720 or is_in_view(tab, css(".settled"), height)
    top = tab.bounding_box(css(".drafts")).y
    tab.type("Who speaks at 34:00", "Felix → Nora")
    expect is_in_view(tab, "Save", height) and tab.bounding_box(css(".drafts")).y == top
    tab.click("Cancel")
  }
}
