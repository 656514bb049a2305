import test_tabs { css, open_tab }
import ./page_steps { respell }
import ./rules/series_file

with test_tabs

const unsaved = css("main > .unsaved")

test "the language that was chosen is kept after a reload" {
  tab = open_tab("/")
  tab.type("Language", "German")
  tab.reload()
  expect tab.texts(css(".said")) == ["Sie Nora", "Sie Felix"]
}

test "two tabs can work in different languages" {
  (first, second) = (open_tab("/"), open_tab("/"))
  second.type("Language", "German")
  expect first.texts(css(".said")) == ["tu Nora", "vous Félix"]
}

test "a series can be built from nothing, and each empty screen says what it needs" {
  tab = open_tab("/")
  tab.click("Start your own")
  tab.click("Start a new series")
  tab.type("Title", "Canal Street")
  tab.type("Start from", "Dutch")
  tab.click("Save")
  for screen in ["Look up", "Timeline", "Guides", "Scenes", "Cast"] {
    tab.click(screen)
    expect tab.count(css("main .empty")) == 1
  }

  for name in ["Anke", "Bram"] {
    tab.click("Add character")
    tab.type("Working name", name)
    tab.click("Save")
  }

  tab.click("Subtitles")
  expect tab.is_disabled("Log a subtitle")
  tab.click("Scenes")
  tab.click("Add episode")
  tab.click("Save")
  tab.click("Add a scene to Episode 1")
  tab.type("Title", "The bridge")
  tab.click("Save")
  tab.click("Timeline")
  tab.click("Add turning point")
  tab.type("Form", "u")
  tab.click("Save")
  tab.click("Subtitles")
  tab.click("Log a subtitle")
  tab.type("Text in Dutch", "Is dit jouw fiets?")
  tab.click("Save")
  expect tab.texts(css(".remark")) == ["The guide says u."]
  tab.click("Look up")
  expect tab.texts(css(".said")) == ["u", "no rule"]
}

const screens = ["lookup", "timeline", "guides", "subtitles", "cast", "scenes", "series"]

test "no screen breaks under random use" {
  set_time_limit(120s)
  for screen in screens {
    open_tab("/?show={screen}", browser: screen).run_random_steps(25)
  }
}

test "every screen fits a phone" {
  set_time_limit(120s)
  tab = open_tab("/")
  tab.resize(360, 740)
  for screen in screens {
    tab.visit("/?show={screen}")
    expect not tab.overflows_horizontally(css("html"))
    last_link = tab.bounding_box("Series")
    expect last_link.x + last_link.width <= 360.0
  }
}

test "a change that the browser has no room for isn't passed off as saved" {
  tab = open_tab("/?show=cast")
  tab.set_storage_full(true)
  tab.click("Add character")
  tab.type("Working name", "The Cook")
  tab.click("Save")
  expect tab.is_visible("Your changes couldn't be saved on this device.")
}

test "an edit that the browser has no room for isn't lost at a reload without asking" {
  tab = open_tab("/")
  tab.set_storage_full(true)
  respell(tab, "Félix", "Firmin")
  expect tab.count(unsaved) == 1
  tab.click("Guides")
  expect tab.count(unsaved) == 1 and tab.browser_messages().is_empty()
  tab.reload()
  expect tab.browser_messages() == ["Leave site?"]
}

test "a reload asks until the edit is in a file, whatever another tab stores meanwhile" {
  (kept, filed, other) = (open_tab("/"), open_tab("/"), open_tab("/"))
  for tab in [kept, filed] {
    tab.set_storage_full(true)
    respell(tab, "Félix", "Firmin")
  }

  other.set_storage_full(false)
  respell(other, "Anton", "Antoine")
  expect kept.is_visible("Edit the name Firmin") and kept.count(unsaved) == 1
  filed.click("Save it to a file")
  filed.reload()
  expect filed.browser_messages().is_empty()
  kept.reload()
  expect kept.browser_messages() == ["Leave site?"]
}

test "the warning goes once the edit is in a file, and once a later one is stored" {
  tab = open_tab("/")
  tab.set_storage_full(true)
  respell(tab, "Félix", "Firmin")
  tab.click("Save it to a file")
  expect tab.downloads()[0].text().contains("Firmin") and tab.count(unsaved) == 0
  expect not tab.screen().contains("couldn't be saved")
  respell(tab, "Anton", "Antoine")
  expect tab.count(unsaved) == 1
  tab.set_storage_full(false)
  respell(tab, "mon trésor", "mon ange")
  expect tab.count(unsaved) == 0
  tab.reload()
  expect tab.browser_messages().is_empty()
  expect tab.texts(css(".people .card:nth-child(2) .names button"))[..3]
    == ["mon ange", "Firmin", "Antoine until E4"]
}

type Move = fill | make_room | retitle | undo | redo | save_file | use_warning
type Moves = List<Move> where it.size <= 8

test "every screen warns, and a reload asks, just while an edit is only in memory" (moves: Moves) {
  set_time_limit(120s)
  tab = open_tab("/?show=series")
  var is_full = false, is_stored = true, stored = "Hotel Meridian", filed = ""
  var is_at_risk = false
  for at, move in [Move.fill] + moves {
    before = tab.value("Title of the series")
    match move {
      :fill | :make_room => {
        is_full = move == :fill
        tab.set_storage_full(is_full)
      }
      :retitle => {
        tab.type("Title of the series", "Title {at}")
        tab.press("enter")
      }
      :undo => if not tab.is_disabled("Undo") { tab.click("Undo") }
      :redo => if not tab.is_disabled("Redo") { tab.click("Redo") }
      :save_file => tab.click("Save to a file")
      :use_warning => if is_at_risk { tab.click("Save it to a file") }
    }

    title = tab.value("Title of the series")
    if title != before { is_stored = not is_full }
    if is_stored { stored = title }
    if tab.downloads().last() is some(file) { filed = series_file.read(file.text()).title }
    is_at_risk = not is_stored and title != filed
    expect tab.is_visible(unsaved) == is_at_risk
  }

  for screen in screens {
    tab.click(css(`nav a[href="?show=` + screen + `"]`))
    expect tab.is_visible(unsaved) == is_at_risk
  }

  tab.reload()
  expect tab.browser_messages() == if is_at_risk { ["Leave site?"] } else { [] }
  expect tab.value("Title of the series") == stored
}

test "the screens work from any path, with Back, and without losing Undo" {
  tab = open_tab("/index.html?show=series")
  tab.type("Title of the series", "Grand Hotel")
  tab.click("Look up")
  expect tab.address() == "/index.html?show=lookup" and tab.texts(css("h1")) == ["Grand Hotel"]
  tab.back()
  tab.click("Undo")
  expect tab.value("Title of the series") == "Hotel Meridian"
}
