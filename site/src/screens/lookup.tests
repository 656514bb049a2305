import test_tabs { css, open_tab }

with test_tabs

test "the first screen shows a switch that hasn't been returned" {
  tab = open_tab("/")
  expect tab.texts(css(".frame h2")) == ["On the roof"]
  expect tab.texts(css(".answer h3")) == ["Felix calls Nora", "Nora calls Felix"]
  expect tab.texts(css(".said")) == ["tu Nora", "vous Félix"]
  expect tab.texts(css(".reason")) == [
    "Both: Felix → Nora, from On the roof (E2). It slips out. She lets it pass.",
    "Form: Anyone → Anyone, from the start. It's 1926, in a grand hotel.",
    "Name: Anyone → Felix, from The station platform (E4).",
  ]
}

test "a flashback in the last episode goes back to how they spoke then" {
  tab = open_tab("/")
  tab.click("The quarrel")
  expect tab.texts(css(".said")) == ["vous Félix", "tu Nora"]
  tab.click("Next scene")
  expect tab.texts(css(".frame hgroup p")) == ["Episode 4 · 09:00 Flashback"]
  expect tab.texts(css(".said")) == ["vous Félix", "vous Mademoiselle Keller"]
}

test "a secret name shows only from the episode that reveals it" {
  tab = open_tab("/")
  tab.click("The nursery, 1904")
  expect tab.texts(css(".said")) == ["tu mon trésor", "tu Mère"]
  expect tab.is_visible("Another name is held back until episode 4.")
  expect not tab.screen().contains("Anton")
  tab.click("The locket")
  expect tab.texts(css(".said"))[0] == "tu Anton"
}

test "each row of the matrix speaks to each column, and a cell picks that pair" {
  tab = open_tab("/")
  expect tab.texts(css(".matrix tbody tr:nth-child(5) td"))
    == ["tu", "tu", "vous", "vous", "", "vous", "vous"]
  expect tab.texts(css(".matrix .present")) == ["Nora", "Felix", "Nora", "Felix"]
  tab.click("Clara → The Countess: vous")
  expect tab.texts(css(".said")) == ["vous Mère", "tu Clara"]
  tab.type("First person", "The Countess")
  expect tab.texts(css(".answer h3")) == ["The Countess calls Clara", "Clara calls The Countess"]
}

test "a pair's story runs in story order, and leads to each scene" {
  tab = open_tab("/")
  expect tab.texts(css(".pair-story tbody tr:nth-child(2) td")).join(" ")
    == "vous vous vous vous vous vous vous vous tu tu tu vous vous tu"
  tab.click("Go to The front desk (E1)")
  expect tab.texts(css(".said")) == ["vous Mademoiselle Keller", "vous Félix"]
  expect tab.is_disabled("Previous scene")
}
