import test_tabs { css, open_tab }

with test_tabs

test "a guide marks what has changed since two people were last on screen" {
  tab = open_tab("/?show=guides")
  expect tab.texts(css(".sheet h3"))
    == ["The front desk", "Breakfast in the salon", "The empty safe"]
  expect tab.count(css(".sheet li")) == 18 and tab.count(css(".changed")) == 0
  tab.click("Episode 4")
  expect tab.texts(css(".revelation")) == ["This episode reveals that Felix can be called Anton."]
  expect tab.texts(css(".sheet section:nth-of-type(-n+2) li")) == [
    "Nora → Felix vous Félix Last time: tu, Félix She finds out that he read her letter.",
    "Felix → Nora tu Nora",
    "Nora → Felix vous Félix",
    "Felix → Nora vous Mademoiselle Keller Last time: tu, Nora",
  ]
}

test "no guide before the last has the secret name, on the screen or in its file" {
  tab = open_tab("/?show=guides")
  for language in ["French", "German"] {
    tab.type("Language", language)
    for number in 1..=4 {
      tab.click("Episode {number}")
      tab.click("Download")
      file = tab.downloads().last() else panic("nothing was downloaded")
      expect file.name == "Hotel Meridian E{number} {language}.txt"
      expect file.text().contains("Anton") == (number == 4)
      expect tab.screen().contains("Anton") == (number == 4)
    }
  }
}

test "the present isn't compared with a flashback" {
  tab = open_tab("/?show=guides")
  tab.click("Episode 4")
  expect tab.texts(css(".sheet section:last-of-type li"))[..2]
    == ["Nora → Felix tu Félix Last time: vous, Félix She forgives him.", "Felix → Nora tu Nora"]
}
