// What every form has to do, so that nobody's work is lost.
import test_tabs { BrowserTab, css, open_tab }

with test_tabs

data Example { screen: Text, opener: Text, field: Text }

const new_entries = [
  Example { screen: "Cast", opener: "Add character", field: "Working name" },
  Example { screen: "Cast", opener: "Add group", field: "Name" },
  Example { screen: "Cast", opener: "Add a name for Nora", field: "In German" },
  Example { screen: "Scenes", opener: "Add episode", field: "Title" },
  Example { screen: "Scenes", opener: "Add a scene to Episode 3: Masks", field: "Title" },
  Example { screen: "Timeline", opener: "Add turning point", field: "Why" },
  Example { screen: "Subtitles", opener: "Log a subtitle", field: "Text in French" },
  Example { screen: "Series", opener: "Add language", field: "Name of the language" },
  Example { screen: "Series", opener: "Start a new series", field: "Title" },
]

fn open_form(example: Example, browser: Str) -> BrowserTab {
  tab = open_tab("/", browser: browser)
  tab.click(example.screen)
  tab.click(example.opener)
  tab
}

test "Back and a reload ask before they take a form away, if anything has been typed in it" {
  set_time_limit(120s)
  for example in new_entries {
    tab = open_form(example, example.opener)
    tab.back()
    expect tab.browser_messages().is_empty() and tab.address() == "/"
    tab.forward()
    tab.click(example.opener)
    tab.type(example.field, "Half")
    tab.back()
    expect tab.browser_messages() == ["Discard your changes?"]
    expect tab.value(example.field) == "Half"
    tab.reload()
    expect tab.browser_messages()[1..] == ["Leave site?"]
    tab.close()
  }
}

test "so they do for a title that hasn't been entered, though a link saves it" {
  tab = open_tab("/")
  tab.click("Series")
  tab.type("Title of the series", "Grand Hotel")
  tab.back()
  expect tab.value("Title of the series") == "Grand Hotel"
  tab.click("Look up")
  expect tab.texts(css("h1")) == ["Grand Hotel"]
  expect tab.browser_messages() == ["Discard your changes?"]
}

test "a notice that's left from the last edit doesn't take a form away either" {
  tab = open_tab("/?show=cast")
  tab.click("Edit the name Félix")
  tab.type("In French", "Firmin")
  tab.click("Save")
  tab.click("Add character")
  tab.type("Working name", "Half")
  tab.click("Review")
  expect tab.value("Working name") == "Half"
}
