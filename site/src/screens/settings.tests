import test_tabs { css, open_tab }

with test_tabs

const languages = css(".languages li")
const file_field = css("input[type=file]")

test "a language starts from a preset, and has no turning points of the others" {
  tab = open_tab("/?show=series")
  tab.click("Add language")
  tab.type("Start from", "Spanish")
  tab.click("Add a form")
  tab.click("Save")
  expect tab.is_visible("A language needs at least one form, and each form needs its word.")
  tab.type("Word 3", "vos")
  tab.type("Other words 3", "sos,  tenés ")
  tab.click("Save")
  expect tab.texts(css(".languages small"))
    == ["23 turning points", "19 turning points", "0 turning points"]
  tab.click("Edit Spanish")
  expect tab.value("Other words 3") == "sos tenés"
  tab.click("Cancel")
  tab.type("Language", "Spanish")
  tab.click("Look up")
  expect tab.texts(css(".said")) == ["no rule", "no rule"]
}

test "removing the language that's in use falls back to another, and the last one stays" {
  tab = open_tab("/?show=series")
  tab.click("Edit French")
  tab.click("Remove")
  expect tab.is_visible("That also removes 23 turning points and 15 subtitles.")
  tab.click("Remove it all")
  tab.click("Edit German")
  tab.click("Remove")
  expect tab.is_visible("This language can't be removed yet. A series needs at least one language.")
  tab.click("Cancel")
  tab.click("Look up")
  tab.click("On the roof")
  expect tab.texts(css(".said")) == ["Sie Nora", "Sie Felix"]
}

test "a saved file opens in another browser" {
  editor = open_tab("/?show=series")
  editor.type("Title of the series", "Grand Hotel")
  editor.click("Save to a file")
  file = editor.downloads()[0]
  expect file.name == "Grand Hotel.json"

  translator = open_tab("/?show=series", browser: "laptop")
  translator.add_file(file.name, "application/json", file.body)
  translator.type(file_field, file.name)
  translator.click("Open it")
  expect translator.stored(:local, "series") == editor.stored(:local, "series")
  expect translator.value("Title of the series") == "Grand Hotel"
}

test "a file that's damaged or of another kind changes nothing" {
  tab = open_tab("/?show=series")
  tab.add_file("notes.json", "application/json", "[1, 2]".bytes)
  tab.add_file("empty.json", "application/json", `{"title":"Empty"}`.bytes)
  tab.type(file_field, "notes.json")
  expect tab.is_visible("notes.json can't be opened. It isn't a series that this page saved.")
  tab.type(file_field, "empty.json")
  expect tab.is_visible(
    "empty.json can't be opened. It's damaged. A series needs at least one language."
  )
  expect tab.is_disabled("Undo")
}

test "the page says so if what the browser has saved can't be read" {
  tab = open_tab("/")
  expect tab.count(css("main > .alert")) == 0
  tab.store(:local, "series", `{"title":"Empty"}`)
  tab.reload()
  expect tab.count(css("main > .alert")) == 1 and tab.texts(css("h1")) == ["Hotel Meridian"]
}

test "Undo goes back 50 steps, and no further" {
  set_time_limit(120s)
  tab = open_tab("/?show=series")
  for number in 1..=51 {
    tab.type("Title of the series", "Title {number}")
    tab.press("enter")
  }

  for _ in 0..50 { tab.click("Undo") }
  expect tab.value("Title of the series") == "Title 1" and tab.is_disabled("Undo")
}
