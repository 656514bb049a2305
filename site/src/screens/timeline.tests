import test_tabs { css, open_tab }

with test_tabs

const first_lane = css(".lanes > h2:first-of-type + .lane .band")

test "a lane shows each turning point of one speaker, in the chosen language" {
  tab = open_tab("/?show=timeline")
  expect tab.texts(css(".who"))[1..3] == ["Nora → Felix", "Felix → Nora"]
  expect tab.texts(first_lane) == ["tu", "vous", "tu"]
  tab.type("Language", "German")
  expect tab.texts(first_lane) == ["du"]
}

test "a new turning point changes one speaker, in one language" {
  tab = open_tab("/?show=timeline")
  tab.click("Add turning point")
  tab.type("Name", "Félix")
  tab.type("Speaker", "Inspector Roux")
  tab.type("Listener", "Mrs Brandt")
  tab.type("From", "The linen room (E2)")
  tab.click("Save")
  expect tab.is_visible("Choose a form, a name or both.")
  tab.type("Form", "tu")
  tab.click("Save")
  tab.click("Look up")
  tab.click("Inspector Roux → Mrs Brandt: tu")
  expect tab.texts(css(".said")) == ["tu Madame Brandt", "vous Inspecteur"]
  tab.type("Language", "German")
  expect tab.texts(css(".said")) == ["Sie Frau Brandt", "Sie Herr Inspektor"]
}
