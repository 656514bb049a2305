import test_tabs { BrowserTab, css, open_tab }
import ../page_steps {
  agrees, begin_subtitle, figures, go_to, logged_row, respell, retype, to_look_at, verdict_on,
}

with test_tabs

const outcomes = css(".outcome .badge")

test "a change to the story is announced, and its subtitles wait until they're seen" {
  tab = open_tab("/")
  retype(
    tab,
    "Scenes",
    "The station platform",
    "In the story, it happens",
    "Just before The masked ball (E3)",
  )
  expect tab.is_visible("2 subtitles need another look.")
  tab.click("Review")
  tab.reload()
  expect tab.texts(to_look_at) == ["E2 33:58", "E4 09:30"]
  expect tab.texts(css(".shift"))
    == ["Guide was vous Félix now vous mon trésor", "Guide was vous now tu"]
  expect tab.texts(outcomes) == ["Wrong name", "Agrees"]
  tab.click("Mark E4 09:30 as seen")
  expect tab.texts(to_look_at) == ["E2 33:58"]
    and tab.texts(css(".waiting")) == ["1 for another look"]
  tab.click("Edit the subtitle at E2 33:58")
  tab.type("Text in French", "Vous avez le vertige ?")
  tab.click("Save")
  expect tab.count(to_look_at) == 0 and tab.count(css(".waiting")) == 0
}

test "subtitles that wait in another language aren't hidden" {
  tab = open_tab("/?show=cast")
  tab.click("Edit Mr Lark")
  tab.click("Remove row 1")
  tab.click("Save")
  tab.click("Review")
  expect tab.texts(to_look_at) == ["E3 32:06"]
  tab.click("Mark all as seen")
  tab.click("1 in German needs another look")
  expect tab.texts(to_look_at) == ["E3 32:20"]
}

// The cells of the table's row for "Vous avez le vertige, Félix ?" that say what it uses and how
// it's judged.
fn vertigo_row(tab: BrowserTab) -> List<Text> { logged_row(tab, "E2 33:58")[1..] }

test "a respelled name lists its subtitle, which no longer agrees" {
  tab = open_tab("/")
  respell(tab, "Félix", "Firmin")
  go_to(tab, "Subtitles")
  expect tab.texts(to_look_at) == ["E2 33:58"]
  expect tab.texts(css(".shift")) == ["Guide was vous Félix now vous Firmin"]
  expect tab.texts(outcomes) == ["Wrong name"]
  expect vertigo_row(tab) == ["vous Félix", "Wrong name The guide says vous, Firmin."]
  expect figures(tab) == "15, 11, 4, 0"
  tab.type("Language", "German")
  expect tab.count(to_look_at) == 0
  tab.type("Language", "French")
  tab.click("Undo")
  expect tab.count(to_look_at) == 0 and figures(tab) == "15, 12, 3, 0"
}

test "an old spelling stays wrong when it's seen or saved, until the text is corrected" {
  tab = open_tab("/")
  respell(tab, "Félix", "Firmin")
  go_to(tab, "Subtitles")
  tab.click("Mark E2 33:58 as seen")
  tab.reload()
  expect tab.count(to_look_at) == 0 and vertigo_row(tab)[1].starts_with("Wrong name")
  tab.click("Edit E2 33:58")
  expect tab.texts(css(".verdict")) == ["Wrong name The guide says vous, Firmin."]
  tab.click("Save")
  expect vertigo_row(tab)[1].starts_with("Wrong name")
  tab.click("Edit E2 33:58")
  tab.type("Text in French", "Vous avez le vertige, Firmin ?")
  tab.click("Save")
  expect vertigo_row(tab) == ["vous Firmin", "Agrees"]
}

test "a form's new word lists the subtitles of its own language" {
  tab = open_tab("/")
  retype(tab, "Series", "German", "Word 2", "Ihr")
  tab.visit("/?show=subtitles")
  expect tab.count(to_look_at) == 0
  tab.type("Language", "German")
  expect tab.texts(to_look_at) == ["E2 33:41", "E3 32:20"]
  expect tab.texts(css(".shift"))[0] == "Guide was Sie Nora now Ihr Nora"
  expect tab.texts(outcomes) == ["Wrong form", "Wrong form"]
  expect figures(tab) == "4, 2, 2, 0"
}

test "only a language's own spelling counts, and a name that was picked by hand still agrees" {
  tab = open_tab("/")
  retype(tab, "Cast", "the name Mademoiselle Keller", "What Nora can be called", "Miss Kellner")
  expect tab.count(css(".waiting")) == 0
  begin_subtitle(tab, 2, "34:10", ("Nora", "Felix"))
  tab.type("Form used", "vous")
  tab.type("Name used", "Félix")
  tab.click("Save")
  respell(tab, "Félix", "Firmin")
  go_to(tab, "Subtitles")
  expect tab.texts(to_look_at) == ["E2 33:58", "E2 34:10"]
  expect tab.texts(outcomes) == ["Wrong name", "Agrees"]
}

test "an old spelling that's left in an edited text still counts, and can be on purpose" {
  tab = open_tab("/")
  respell(tab, "Félix", "Firmin")
  go_to(tab, "Subtitles")
  tab.click("Edit E2 33:58")
  tab.type("Text in French", "Le vertige, Firmin ?")
  expect verdict_on(tab, "Le vertige, Félix ?") == "Wrong name The guide says Firmin."
  tab.click("It breaks the pattern on purpose")
  tab.click("Save")
  expect vertigo_row(tab) == ["Félix", "On purpose The guide says Firmin."]
  tab.click("Edit E2 33:58")
  tab.type("Text in French", "Vous avez le vertige ?")
  tab.click("Save")
  expect vertigo_row(tab) == ["vous", "Agrees"]
}

test "saving a subtitle that was open while another tab respelled its name doesn't make it agree" {
  (translator, editor) = (open_tab("/?show=subtitles"), open_tab("/"))
  translator.click("Edit E2 33:58")
  respell(editor, "Félix", "Firmin")
  expect translator.texts(css(".verdict")) == ["Wrong name The guide says vous, Firmin."]
  translator.click("Save")
  expect figures(editor) == "15, 11, 4, 0"
}

// A series in the form that was saved before subtitles kept any wording. The first one's name has
// been respelled, and the guide's form for the second has changed.
const saved_without_wording = `{"title":"Old","languages":[{"id":1,"name":"French","forms":[{"id":1,"word":"tu","tone":"familiar","signs":[]},{"id":2,"word":"vous","tone":"formal","signs":[]}]}],"people":[{"id":1,"label":"Ann","about":"","insights":[],"unmasked":"known"},{"id":2,"label":"Bob","about":"","insights":[],"unmasked":"known"}],"groups":[],"names":[{"id":1,"owner":{"person":2},"text":"Bob","revealed":"known","spellings":[[1,"Robert"]]}],"episodes":[{"id":1,"title":""}],"scenes":[{"id":1,"title":"Hall","episode":1,"starts":0,"cast":[1,2]}],"rules":[{"id":1,"language":1,"speaker":"anyone","listener":{"person":2},"since":"start","form":2,"name":1,"why":""}],"lines":[{"id":1,"language":1,"episode":1,"at":1,"speaker":1,"listener":2,"text":"Bob !","used":{"name":1},"is_deliberate":false,"seen":{"name":1}},{"id":2,"language":1,"episode":1,"at":2,"speaker":1,"listener":2,"text":"Viens-tu ?","used":{"form":1},"is_deliberate":false,"seen":{"form":1}},{"id":3,"language":1,"episode":1,"at":3,"speaker":1,"listener":2,"text":"Robert !","used":{"name":1},"is_deliberate":false,"seen":{"name":1}}]}`

test "a series that was saved without wording opens as it was, and notices the next respelling" {
  tab = open_tab("/?show=subtitles")
  tab.store(:local, "series", saved_without_wording)
  tab.reload()
  expect tab.texts(to_look_at) == ["E1 00:02"]
    and tab.texts(css(".shift")) == ["Guide was tu now vous"]
  expect figures(tab) == "3, 2, 1, 0"
  respell(tab, "Robert", "Robin")
  go_to(tab, "Subtitles")
  expect tab.texts(to_look_at) == ["E1 00:01", "E1 00:02", "E1 00:03"]
  expect tab.texts(outcomes) == ["Agrees", "Wrong form", "Wrong name"]
}

test "an old spelling doesn't agree just because the new one is a part of it" {
  tab = open_tab("/")
  respell(tab, "Mademoiselle Keller", "Mademoiselle")
  go_to(tab, "Subtitles")
  expect tab.texts(to_look_at) == ["E1 01:35"] and tab.texts(outcomes) == ["Wrong name"]
}

test "the old answer is set apart from the new" {
  tab = open_tab("/")
  respell(tab, "Félix", "Firmin")
  go_to(tab, "Subtitles")
  expect tab.texts(css(".shift > *")) == ["Guide was vous Félix", "now vous Firmin"]
  (was, now) = (tab.bounding_box(css(".was .name")), tab.bounding_box(css(".now small")))
  expect now.x - (was.x + was.width) >= 20.0
}
