import random { Rng }
import test_tabs { BrowserTab, css, open_tab, wait }
import ../page_steps {
  agrees, anton_spoiler, begin_subtitle, figures, go_to, logged_row, respell, retype, verdict_on,
}

with test_tabs

const live_verdict = css(".verdict")

test "the sample's mistakes are found and explained" {
  tab = open_tab("/?show=subtitles")
  expect figures(tab) == "15, 12, 3, 0"
  expect tab.texts(css("tr:has(.danger) .cue")) == ["E1 12:48", "E2 15:12", "E4 09:30"]
  expect tab.texts(css(".remark")) == [
    "The guide says vous, Mère.",
    "The audience doesn't know the name Anton yet.",
    "The guide says vous.",
  ]
  tab.type("Language", "German")
  expect figures(tab) == "4, 3, 1, 0"
  expect tab.texts(css(".remark")) == ["The guide says Sie, Komtesse."]
}

test "a search narrows the rows and not the figures, and each row still edits its own subtitle" {
  tab = open_tab("/?show=subtitles")
  tab.type(css("input[type=search]"), "Countess")
  wait(1s)
  expect tab.texts(css("tbody .cue")) == ["E1 12:48", "E2 15:12", "E4 22:00"]
  expect figures(tab) == "15, 12, 3, 0"
  tab.click("Edit E2 15:12")
  expect tab.value("Text in French") == "Anton, tu vas prendre froid."
}

test "a subtitle is read and checked as it's typed" {
  tab = open_tab("/?show=subtitles")
  tab.click("Log a subtitle")
  tab.click("Save")
  expect tab.is_visible("Choose a form, a name or both.")
  expect verdict_on(tab, "Je t’attendais, Félix.") == agrees
  tab.type("Time", "2:10")
  expect tab.is_visible("The quarrel")
  expect tab.texts(live_verdict) == ["Wrong form The guide says vous, Félix."]
  tab.click("It breaks the pattern on purpose")
  tab.click("Save")
  expect figures(tab) == "16, 12, 3, 0"
  expect tab.texts(css("tbody tr:nth-child(12) .cue")) == ["E4 02:10"]
    and tab.is_visible("On purpose")
}

test "mending the text mends the verdict" {
  tab = open_tab("/")
  retype(tab, "Subtitles", "E2 15:12", "Text in French", "Mon trésor, tu vas prendre froid.")
  expect figures(tab) == "15, 13, 2, 0"
  expect tab.is_visible("tu mon trésor")
}

test "a form that's picked by hand stays, and a name doesn't follow a new listener" {
  tab = open_tab("/?show=subtitles")
  tab.click("Log a subtitle")
  tab.type("Form used", "vous")
  tab.type("Name used", "Félix")
  expect verdict_on(tab, "Entrez.") == "Wrong form The guide says tu, Félix."
  tab.type("Listener", "Inspector Roux")
  expect tab.texts(live_verdict) == [agrees]
  tab.type("Time", "later")
  tab.click("Save")
  expect tab.is_visible("Write the time as minutes and seconds, such as 12:30.")
}

test "a subtitle can be removed" {
  tab = open_tab("/?show=subtitles")
  tab.click("Edit E4 09:30")
  tab.click("Remove")
  expect figures(tab) == "14, 12, 2, 0"
}

test "a subtitle that the guide has no rule for isn't counted as right or wrong" {
  tab = open_tab("/?show=timeline")
  tab.click("Anyone → Anyone: vous, from the start")
  tab.click("Remove")
  tab.visit("/?show=subtitles")
  expect figures(tab) == "15, 8, 2, 5"
  expect tab.texts(css(".remark"))[0] == "The guide has nothing to say about the form."
}

test "a spoiler that addresses nobody shows as it's typed, and can be logged" {
  tab = open_tab("/?show=subtitles")
  begin_subtitle(tab, 2, "02:00", ("Mrs Brandt", "Nora"))
  expect verdict_on(tab, "Anton est vivant.") == anton_spoiler
  tab.click("Save")
  expect figures(tab) == "16, 12, 4, 0"
}

test "a secret name that's typed is a spoiler until its episode, whatever else is in the form" {
  set_time_limit(120s)
  tab = open_tab("/?show=subtitles")
  tab.click("Log a subtitle")
  for (episode, is_secret) in [("Episode 3: Masks", true), ("Episode 4: The Heir", false)] {
    tab.type("Episode", episode)
    for time in ["02:00", "later"] {
      tab.type("Time", time)

      // Nora is the speaker, and Anton is Felix.
      for listener in ["Felix", "Mrs Brandt", "Nora"] {
        tab.type("Listener", listener)
        for text in ["Anton est vivant.", "Vous jouez comme Anton.", "Tu ou vous, ANTON ?"] {
          expect verdict_on(tab, text).starts_with("Spoiler") == is_secret
        }
      }
    }
  }
}

test "a secret name that begins with a small letter is a spoiler at the start of a sentence" {
  tab = open_tab("/")
  respell(tab, "Anton", "le Comte")
  go_to(tab, "Subtitles")
  tab.click("Edit E2 33:58")
  expect verdict_on(tab, "Le Comte vous attend.")
    == "Spoiler The audience doesn't know the name le Comte yet."
}

test "a name that a language spells as it does the guide's isn't a wrong name" {
  tab = open_tab("/")
  respell(tab, "Mademoiselle Clara", "Clara")
  tab.click("Subtitles")
  tab.click("Log a subtitle")
  tab.type("Listener", "Clara")
  expect verdict_on(tab, "Tu viens, Clara ?") == agrees
}

test "a subtitle that's typed with two forms doesn't agree, though a wrong name comes first" {
  tab = open_tab("/?show=subtitles")
  begin_subtitle(tab, 2, "34:00", ("Felix", "Nora"))
  two_forms = "Two forms It has signs of tu and vous. Pick its form, or mark it as on purpose."
  for (name, finding) in [
    (", Nora", two_forms),
    (", Mademoiselle Keller", "Wrong name The guide says Nora."),
    ("", two_forms),
  ] {
    expect verdict_on(tab, "Vous avez froid{name} ? Prends ma veste, tu trembles.") == finding
  }

  tab.click("It breaks the pattern on purpose")
  for name in [", Nora", ""] {
    expect verdict_on(tab, "Vous avez froid{name} ? Prends ma veste, tu trembles.")
      == "On purpose It has signs of tu and vous."
  }

  tab.click("Save")
  expect figures(tab) == "16, 12, 3, 0"
}

const text_field = "Text in French"

// Opens a subtitle that has vous picked by hand, where the guide says tu.
fn edit_sortez(tab: BrowserTab) {
  begin_subtitle(tab, 3, "05:00", ("Nora", "Felix"))
  tab.type(text_field, "Sortez, Félix !")
  tab.type("Form used", "vous")
  tab.click("Save")
  tab.click("Edit E3 05:00")
}

// A < stands for Backspace.
fn press_at_the_end(tab: BrowserTab, keys: Str) {
  tab.press_in(text_field, "end")
  for c in keys.chars {
    tab.press(match c {
      '<' => "backspace"
      ' ' => "space"
      else => "{c}"
    })
  }
}

test "a form that was picked stays, though a word that's half typed looks like another" {
  set_time_limit(120s)
  for (keys, wanted) in [
    (" Tenez.", "Sortez, Félix ! Tenez. | vous Félix | Wrong form The guide says tu, Félix."),
    (" Tu<<<", "Sortez, Félix ! | vous Félix | Wrong form The guide says tu, Félix."),
    (" Tu m'ennuies.", "Sortez, Félix ! Tu m'ennuies. | tu Félix | Agrees"),
  ] {
    tab = open_tab("/?show=subtitles", browser: keys)
    edit_sortez(tab)
    press_at_the_end(tab, keys)
    tab.click("Save")
    expect logged_row(tab, "E3 05:00").join(" | ") == wanted
  }
}

test "picking a name while the text has another form doesn't erase the form that was picked" {
  tab = open_tab("/?show=subtitles")
  edit_sortez(tab)
  press_at_the_end(tab, " Tu")
  tab.type("Name used", "None")
  press_at_the_end(tab, "<<<")
  expect tab.texts(live_verdict) == ["Wrong form The guide says tu."]
}

// Some of these are a form or a name, and others only begin with one.
const typed_words: List<Text> = [
  "Tu", "Tenez", "vous", "Vosges", "Félix", "Félixine", "mon trésor", "mon trésorier", "Sortez",
]

fn some_text(edit rng: Rng) -> Text {
  var text = ""
  for _ in 0..rng.below(3) { text.add("{typed_words[rng.below(typed_words.size)]} ") }
  text + "!"
}

const picks: List<(Text, Text)> = [
  ("Form used", "None"),
  ("Form used", "tu"),
  ("Form used", "vous"),
  ("Name used", "None"),
  ("Name used", "Félix"),
  ("Name used", "mon trésor"),
]

fn paste_over(tab: BrowserTab, text: Str) {
  tab.press_in(text_field, "ctrl+a")
  tab.paste(text_field, text)
}

// The cases are drawn here, so that they can share two tabs, which are slow to open.
test "typing gives the same form and name as pasting the finished text would" {
  set_time_limit(180s)
  var rng = random.new(1)
  (typed, pasted) = (open_tab("/?show=subtitles"), open_tab("/?show=subtitles", browser: "laptop"))
  for _ in 0..30 {
    (first, abandoned, finished) = (some_text(edit rng), some_text(edit rng), some_text(edit rng))
    picked = rng.sample(picks, rng.below(3))
    for tab in [typed, pasted] {
      tab.click("Log a subtitle")
      paste_over(tab, first)
      for (field, choice) in picked { tab.type(field, choice) }
    }

    for text in [abandoned, finished] { typed.type(text_field, text) }
    paste_over(pasted, finished)
    for field in [text_field, "Form used", "Name used"] {
      expect typed.value(field) == pasted.value(field)
    }

    for tab in [typed, pasted] { tab.click("Cancel") }
  }
}
