import test_tabs { css, open_tab }
import ../page_steps {
  anton_spoiler, begin_check, check_file, check_summary, choose_file, figures, respell, retype,
}

with test_tabs

const episode_three = """
  1
  00:01:24,000 --> 00:01:26,000
  Tu as encore de la suie sur le nez.

  2
  00:02:00,000 --> 00:02:02,000
  Il va pleuvoir.

  3
  00:02:10,000 --> 00:02:12,000
  Tu as raison, Madame Brandt.

  4
  00:16:00,000 --> 00:16:03,000
  <i>Vous jouez comme Anton.</i>

  5
  00:17:00,000 --> 00:17:03,000
  Où est Clara ?
  """

test "a file's new lines that address someone are checked, and logged once" {
  tab = open_tab("/?show=subtitles")
  tab.click("Check a file")
  choose_file(tab, episode_three)
  tab.type("Episode of the file", "Episode 3: Masks")
  expect tab.texts(css(".drafts time")) == ["16:00", "02:10", "17:00", "01:24"]
  tab.type("Who speaks at 02:10", "Nora → Mrs Brandt")
  tab.type("Who speaks at 16:00", "The Countess → Mr Lark")
  tab.type("Who speaks at 17:00", "The Countess → Inspector Roux")
  expect tab.texts(css(".finding")) == [
    "Spoiler The audience doesn't know the name Anton yet.",
    "Wrong form The guide says vous, Madame Brandt.",
    "It has no one form, and no name for this listener, so it's left out.",
    "Agrees That's what the guide says.",
  ]
  expect check_summary(tab)
    == "3 new, 0 reworded, 0 retimed, 1 unchanged and 2 missing. 0 need a pair. The file has 1 spoiler."
  tab.click("Save")
  expect figures(tab) == "17, 12, 5, 0"

  begin_check(tab, 3)
  choose_file(tab, episode_three)
  expect tab.texts(css(".note")) == ["Unchanged.", "Unchanged.", "Unchanged.", "Unchanged."]
  expect tab.is_visible("Saving this changes nothing.")
}

test "a file that can't be used says why" {
  tab = open_tab("/?show=subtitles")
  tab.click("Check a file")
  choose_file(tab, [0x74, 0xe9, 0x0a])
  expect tab.is_visible("episode.srt isn't UTF-8 text. Save it as that, and try again.")
  choose_file(tab, "Dear translator")
  expect tab.is_visible("episode.srt has no subtitles in SRT or WebVTT form.")
  for start in ["00:02:10:000", "00:01:60,000", "-00:00:01,000"] {
    choose_file(tab, "02:00 --> 02:02\nEt toi ?\n\n{start} --> 59:00\nAnton est vivant.\n")
    expect tab.is_visible(
      "Line 4 of episode.srt has a time that can't be read. Mend it, and try again."
    )
    expect tab.count(css(".summary")) == 0
  }

  tab.click("Save")
  expect tab.is_visible("Choose a file first.")
}

const on_the_roof = """
  1
  00:33:20,000 --> 00:33:22,000
  Anton, tu es là ?

  2
  00:33:58,000 --> 00:34:00,000
  Vous avez le vertige, Félix ?
  """

test "a file with a mistyped line of times is refused, and words with times in them aren't" {
  set_time_limit(120s)
  tab = open_tab("/?show=subtitles")
  begin_check(tab, 2)
  for (right, mistyped, line_number) in [
    ("20,000 -->", "20,000 ->", 2),
    ("20,000 -->", "20,000 —>", 2),
    ("00:33:20", "00.33.20", 2),
    ("00:33:20", "00:33:2O", 2),
    ("58,000 -->", "58,000 ->", 6),
  ] {
    choose_file(tab, on_the_roof.replace(right, mistyped))
    expect tab.texts(css("dialog [role=alert]")) == [
      "Line {line_number} of episode.srt has a time that can't be read. Mend it, and try again.",
    ]
  }

  for words in ["Votre train de 12:30 -> Paris", "Vous ouvrez quand ?\n10:00 - 12:00"] {
    choose_file(tab, on_the_roof.replace("Vous avez le vertige, Félix ?", words))
    expect check_summary(tab).ends_with("The file has 1 spoiler.")
    expect tab.texts(css(".drafts .said"))[1] == "33:58 {words.replace("\n", " ")}"
  }
}

test "a spoiler that addresses nobody shows before anyone has said who speaks" {
  tab = open_tab("/?show=subtitles")
  begin_check(tab, 2)
  choose_file(tab, "02:00 --> 02:02\nAnton est vivant.\n\n02:10 --> 02:12\nIl va pleuvoir.\n")
  expect tab.texts(css(".finding")) == [anton_spoiler]
  expect check_summary(tab).ends_with("The file has 1 spoiler.")
  tab.type("Who speaks at 02:00", "Mrs Brandt → Nora")
  expect tab.texts(css(".finding")) == [anton_spoiler]
  tab.type("Episode of the file", "Episode 4: The Heir")
  expect tab.count(css(".finding")) == 0
  expect check_summary(tab).ends_with("The file has 0 spoilers.")
  tab.type("Episode of the file", "Episode 2: Room Nineteen")
  tab.click("Save")
  expect figures(tab) == "16, 12, 4, 0"
}

test "every spoiler in a file is shown and counted once, whatever else is true of it" {
  set_time_limit(120s)
  tab = open_tab("/?show=subtitles")
  tab.resize(1200, 2400)
  tab.click("Edit E2 33:58")
  tab.type("Text in French", "Vous avez vu Anton ?")
  tab.click("Save")
  retype(tab, "Scenes", "The linen room", "Starts at", "1:00")
  tab.visit("/?show=subtitles")
  begin_check(tab, 2)

  // In no scene, with a form, with two forms, with the listener's name, and two that are logged.
  spoilers = [
    ("00:10", "Tu connais Anton ?"),
    ("02:00", "Vous jouez comme Anton."),
    ("02:10", "Tu ou vous, ANTON ?"),
    ("02:20", "Anton est là, Nora."),
    ("15:12", "Anton, tu vas prendre froid."),
    ("33:58", "Vous avez vu Anton ?"),
  ]
  others = [("22:00", "Merci, Clara."), ("36:10", "Pas quand je te regarde.")]
  blocks = (spoilers[..] + others).map(((at, text)) => "{at} --> 59:00\n{text}\n")
  choose_file(tab, blocks.join("\n"))

  rows = css("dialog li:has(.danger)")
  for speakers in ["Needs a pair", "Leave out", "Mrs Brandt → Nora", "Nora → Inspector Roux"] {
    for at in ["02:00", "02:10", "02:20"] { tab.type("Who speaks at {at}", speakers) }
    shown = tab.texts(rows).sorted()
    expect shown.size == spoilers.size
    for place, (at, text) in spoilers {
      expect shown[place].starts_with("{at} {text}") and shown[place].contains(anton_spoiler)
    }

    expect check_summary(tab).ends_with("The file has 6 spoilers.")
  }

  // This one gives something away only because of whom it's said to.
  tab.type("Who speaks at 22:00", "Nora → Mr Lark")
  expect tab.count(rows) == 7 and check_summary(tab).ends_with("7 spoilers.")
  tab.click("Save")
  check_file(tab, 2, ["22:00 Merci, Clara."])
  expect tab.count(rows) == 1 and check_summary(tab).ends_with("1 spoiler.")
}

test "a secret name that's left as it's heard is a spoiler, though the language translates it" {
  tab = open_tab("/")
  respell(tab, "Anton", "Antoine")
  tab.visit("/?show=subtitles")
  tab.click("Check a file")
  choose_file(tab, "02:00 --> 02:02\nAnton est vivant.\n\n02:10 --> 02:12\nAntoine est vivant.\n")
  expect tab.texts(css(".finding"))
    == [anton_spoiler, "Spoiler The audience doesn't know the name Antoine yet."]
}

test "a spoiler isn't lost as its file is read" {
  tab = open_tab("/?show=subtitles")
  tab.click("Check a file")
  choose_file(tab, """
    1
    00:02:00,000 --> 00:02:02,000
    Il a dit << Anton >>.

    2
    00:02:10,000 --> 00:02:12,000

    Anton est vivant.
    """)
  expect tab.texts(css(".finding")) == [anton_spoiler, anton_spoiler]
}

test "the speakers that someone has given aren't lost by a slip of the hand" {
  tab = open_tab("/")
  begin_check(tab, 3)
  choose_file(tab, episode_three)
  tab.type("Who speaks at 02:10", "Nora → Mrs Brandt")
  findings = tab.texts(css(".finding"))
  expect findings[1] == "Wrong form The guide says vous, Madame Brandt."
  tab.type("Episode of the file", "Episode 4: The Heir")
  tab.type("Episode of the file", "Episode 3: Masks")
  expect tab.texts(css(".finding")) == findings
  choose_file(tab, "Dear translator")
  tab.back()
  choose_file(tab, episode_three)
  expect tab.texts(css(".finding")) == findings
}

test "a subtitle with two forms is listed, and is to fix until its form is picked" {
  tab = open_tab("/?show=subtitles")
  begin_check(tab, 2)
  choose_file(tab, "34:00 --> 34:02\nVous avez froid ? Prends ma veste, tu trembles.\n")
  expect tab.texts(css(".drafts time")) == ["34:00"]
  tab.type("Who speaks at 34:00", "Felix → Nora")
  tab.click("Save")
  expect tab.texts(css("tbody tr:nth-child(8) td"))[3..5] == [
    "none picked",
    "Two forms It has signs of tu and vous. Pick its form, or mark it as on purpose.",
  ]
  expect figures(tab) == "16, 12, 4, 0"
  for (form, finding) in [("vous", "Wrong form The guide says tu."), ("tu", "Agrees")] {
    tab.click("Edit E2 34:00")
    tab.type("Form used", form)
    tab.click("Save")
    expect tab.texts(css("tbody tr:nth-child(8) td"))[3..5] == [form, finding]
  }
}
