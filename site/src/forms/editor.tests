// What every form has to do, so that nobody's work is lost.
import test_tabs { BrowserTab, css, open_tab }
import ../page_steps { respell }

with test_tabs

data Example { screen: Text, opener: Text, field: Text }

const new_entries = [
  Example { screen: "Cast", opener: "Add character", field: "Working name" },
  Example { screen: "Cast", opener: "Add group", field: "Name" },
  Example { screen: "Cast", opener: "Add a name for Nora", field: "In German" },
  Example { screen: "Scenes", opener: "Add episode", field: "Title" },
  Example { screen: "Scenes", opener: "Add a scene to Episode 3: Masks", field: "Title" },
  Example { screen: "Timeline", opener: "Add turning point", field: "Why" },
  Example { screen: "Subtitles", opener: "Log a subtitle", field: "Text in French" },
  Example { screen: "Series", opener: "Add language", field: "Name of the language" },
  Example { screen: "Series", opener: "Start a new series", field: "Title" },
]

fn open_form(example: Example, browser: Str) -> BrowserTab {
  tab = open_tab("/", browser: browser)
  tab.click(example.screen)
  tab.click(example.opener)
  tab
}

test "Back and a reload ask before they take a form away, if anything has been typed in it" {
  set_time_limit(120s)
  for example in new_entries {
    tab = open_form(example, example.opener)
    tab.back()
    expect tab.browser_messages().is_empty() and tab.address() == "/"
    tab.forward()
    tab.click(example.opener)
    tab.type(example.field, "Half")
    tab.back()
    expect tab.browser_messages() == ["Discard your changes?"]
    expect tab.value(example.field) == "Half"
    tab.reload()
    expect tab.browser_messages()[1..] == ["Leave site?"]
    tab.close()
  }
}

test "Back asks before it takes away a title that hasn't been entered, though a link saves it" {
  tab = open_tab("/")
  tab.click("Series")
  tab.type("Title of the series", "Grand Hotel")
  tab.back()
  expect tab.value("Title of the series") == "Grand Hotel"
  tab.click("Look up")
  expect tab.texts(css("h1")) == ["Grand Hotel"]
  expect tab.browser_messages() == ["Discard your changes?"]
}

test "a notice that's left from the last edit doesn't take a form away either" {
  tab = open_tab("/")
  respell(tab, "Félix", "Firmin")
  tab.click("Add character")
  tab.type("Working name", "Half")
  tab.click("Review")
  expect tab.value("Working name") == "Half"
}

const old_entries = [
  Example { screen: "Cast", opener: "Edit Nora", field: "About" },
  Example { screen: "Cast", opener: "Edit The staff", field: "Name" },
  Example { screen: "Cast", opener: "Edit the name Anton", field: "In German" },
  Example { screen: "Scenes", opener: "Edit Episode 3: Masks", field: "Title" },
  Example { screen: "Scenes", opener: "Edit The quarrel", field: "Title" },
  Example {
    screen: "Timeline",
    opener: "Nora → Felix: tu, from The last ferry (E4)",
    field: "Why",
  },
  Example { screen: "Subtitles", opener: "Edit E2 33:58", field: "Text in French" },
  Example { screen: "Series", opener: "Edit German", field: "Name of the language" },
]

fn has_saved(tab: BrowserTab, text: Str) -> Bool {
  (tab.stored(:local, "series") else "").contains(text)
}

test "a form warns once before it replaces what another tab has saved in its entry" {
  set_time_limit(240s)
  (slow, quick) = (open_tab("/"), open_tab("/"))
  for at, example in old_entries {
    for tab in [slow, quick] {
      tab.click(example.screen)
      tab.click(example.opener)
    }

    (ours, theirs) = ("Slow {at}, vous", "Quick {at}, vous")
    slow.type(example.field, ours)
    quick.type(example.field, theirs)
    quick.click("Save")
    slow.click("Save")
    expect has_saved(slow, theirs) and not has_saved(slow, ours)
    expect slow.texts(css("form [role=alert]"))[0].starts_with("Another tab has changed")
    slow.click("Save")
    expect has_saved(slow, ours) and not has_saved(slow, theirs)
  }
}

test "a form warns once before it brings back an entry that another tab has removed" {
  example = old_entries[5]
  (slow, quick) = (open_form(example, "shared"), open_form(example, "shared"))
  quick.click("Remove")
  slow.click("Save")
  expect slow.count(css("form [role=alert]")) == 1 and not quick.is_visible(example.opener)
  slow.click("Save")
  expect quick.is_visible(example.opener)
}
