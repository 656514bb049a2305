import test_tabs { css, open_tab }

with test_tabs

const cues = css(".another-look .cue")

test "a change to the story is announced, and its subtitles wait until they're seen" {
  tab = open_tab("/?show=scenes")
  tab.click("Edit The station platform")
  tab.type("In the story, it happens", "Just before The masked ball (E3)")
  tab.click("Save")
  expect tab.is_visible("2 subtitles need another look.")
  tab.click("Review")
  tab.reload()
  expect tab.texts(cues) == ["E2 33:58", "E4 09:30"]
  expect tab.texts(css(".shift"))
    == ["Guide was vous Félix now vous mon trésor", "Guide was vous now tu"]
  expect tab.texts(css(".outcome .badge")) == ["Wrong name", "Agrees"]
  tab.click("Mark E4 09:30 as seen")
  expect tab.texts(cues) == ["E2 33:58"] and tab.texts(css(".waiting")) == ["1 for another look"]
  tab.click("Edit the subtitle at E2 33:58")
  tab.type("Text in French", "Vous avez le vertige ?")
  tab.click("Save")
  expect tab.count(cues) == 0 and tab.count(css(".waiting")) == 0
}

test "subtitles that wait in another language aren't hidden" {
  tab = open_tab("/?show=cast")
  tab.click("Edit Mr Lark")
  tab.click("Remove row 1")
  tab.click("Save")
  tab.click("Review")
  expect tab.texts(cues) == ["E3 32:06"]
  tab.click("Mark all as seen")
  tab.click("1 in German needs another look")
  expect tab.texts(cues) == ["E3 32:20"]
}
