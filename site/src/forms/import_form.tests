import test_tabs { BrowserTab, css, open_tab }

with test_tabs

const episode_three = """
  1
  00:01:24,000 --> 00:01:26,000
  Tu as encore de la suie sur le nez.

  2
  00:02:00,000 --> 00:02:02,000
  Il va pleuvoir.

  3
  00:02:10,000 --> 00:02:12,000
  Tu as raison, Madame Brandt.

  4
  00:16:00,000 --> 00:16:03,000
  <i>Vous jouez comme Anton.</i>

  5
  00:17:00,000 --> 00:17:03,000
  Où est Clara ?
  """

fn choose_file(tab: BrowserTab, contents: [u8]) {
  tab.add_file("e3.srt", "text/plain", contents)
  tab.type(css("input[type=file]"), "e3.srt")
}

test "a file's new lines that address someone are checked, and logged once" {
  tab = open_tab("/?show=subtitles")
  tab.click("Check a file")
  choose_file(tab, episode_three)
  tab.type("Episode of the file", "Episode 3: Masks")
  expect tab.texts(css(".drafts time")) == ["02:10", "16:00", "17:00"]
  tab.type("Who speaks at 02:10", "Nora → Mrs Brandt")
  tab.type("Who speaks at 16:00", "The Countess → Mr Lark")
  tab.type("Who speaks at 17:00", "The Countess → Inspector Roux")
  expect tab.texts(css(".finding")) == [
    "Wrong form The guide says vous, Madame Brandt.",
    "Spoiler The audience doesn't know the name Anton yet.",
    "It has no one form, and no name for this listener, so it's left out.",
  ]
  expect tab.texts(css(".summary")) == [
    "Of 5 subtitles, 3 can be logged for a form or a name. Say who speaks to whom, and Save logs the 2 that you've done.",
  ]
  tab.click("Save")
  expect tab.texts(css(".stats dd")) == ["17", "12", "5", "0"]

  tab.click("Check a file")
  tab.type("Episode of the file", "Episode 3: Masks")
  choose_file(tab, episode_three)
  expect tab.texts(css(".drafts time")) == ["17:00"]
}

test "a file that can't be used says why" {
  tab = open_tab("/?show=subtitles")
  tab.click("Check a file")
  choose_file(tab, [0x74, 0xe9, 0x0a])
  expect tab.is_visible("e3.srt isn't UTF-8 text. Save it as that, and try again.")
  choose_file(tab, "Dear translator")
  expect tab.is_visible("e3.srt has no subtitles in SRT or WebVTT form.")
  tab.click("Save")
  expect tab.is_visible("Choose a file, and say who speaks at least one of its lines.")
}

const anton_spoiler = "Spoiler The audience doesn't know the name Anton yet."

test "a spoiler that addresses nobody shows before anyone has said who speaks" {
  tab = open_tab("/?show=subtitles")
  tab.click("Check a file")
  tab.type("Episode of the file", "Episode 2: Room Nineteen")
  choose_file(tab, "02:00 --> 02:02\nAnton est vivant.\n\n02:10 --> 02:12\nIl va pleuvoir.\n")
  expect tab.texts(css(".finding")) == [anton_spoiler]
  expect tab.texts(css(".summary"))[0].ends_with("The file has 1 spoiler.")
  tab.type("Who speaks at 02:00", "Mrs Brandt → Nora")
  expect tab.texts(css(".finding"))
    == [anton_spoiler, "It has no one form, and no name for this listener, so it's left out."]
  tab.click("Save")
  expect tab.is_visible("Choose a file, and say who speaks at least one of its lines.")
  tab.type("Episode of the file", "Episode 4: The Heir")
  expect tab.count(css(".finding")) == 0
  expect tab.texts(css(".summary"))[0].ends_with("The file has 0 spoilers.")
}
