import test_tabs { css, open_tab, role }
import ../page_steps { retype, verdict_on }

with test_tabs

test "a new character is saved, and can be undone and redone" {
  tab = open_tab("/?show=cast")
  tab.click("Add character")
  tab.type("Working name", "  The Cook ")
  tab.click("Save")
  expect tab.texts(css(".people h3")).last() == "The Cook"
  tab.click("Undo")
  expect tab.count(css(".people h3")) == 7 and tab.is_disabled("Undo")
  tab.press("ctrl+shift+z")
  tab.reload()
  expect tab.texts(css(".people h3")).last() == "The Cook"
}

test "a blank or repeated name is refused, and the form stays" {
  tab = open_tab("/?show=cast")
  tab.click("Add character")
  tab.click("Save")
  expect tab.texts(css("form [role=alert]")) == ["It needs a name."]
  tab.type("Working name", "nora")
  tab.click("Save")
  expect tab.texts(css("form [role=alert]")) == ["That name is already taken."]
  tab.click("Cancel")
  expect tab.count(css(".people h3")) == 7 and tab.is_disabled("Undo")
}

test "Escape asks before it throws away a half-filled form" {
  tab = open_tab("/?show=cast")
  tab.click("Edit Nora")
  tab.press("escape")
  expect tab.count(css("dialog.editor")) == 0
  tab.click("Edit Nora")
  tab.type("Working name", "Eleonora")
  tab.press("escape")
  tab.click("Keep editing")
  expect tab.value("Working name") == "Eleonora"
  tab.press("escape")
  tab.click("Discard")
  expect tab.count(css("dialog.editor")) == 0 and tab.texts(css(".people h3"))[0] == "Nora"
}

test "removing a character says what goes with them" {
  tab = open_tab("/?show=cast")
  tab.click("Edit Clara")
  tab.click("Remove")
  expect tab.is_visible("That also removes 1 disguise, 3 names, 10 turning points and 5 subtitles.")
  tab.click("Remove it all")
  expect tab.texts(css(".people h3"))
    == ["Nora", "Felix", "The Countess", "Mrs Brandt", "Inspector Roux"]
}

test "once the Countess sees through Mr Lark, she speaks to her daughter" {
  tab = open_tab("/")
  tab.click("The masked ball")
  expect tab.texts(css(".said")) == ["vous Monsieur Lark", "vous Madame la Comtesse"]
  tab.click("Cast")
  tab.click("Edit Mr Lark")
  tab.click("Add someone who knows")
  tab.type("Who knows 2", "The Countess")
  tab.type("Knows from 2", "The masked ball (E3)")
  tab.click("Save")
  expect tab.texts(css(".secret")) == [
    "Really Clara, as the audience learns in episode 3. Nora knows from Behind the curtain (E3). The Countess knows from The masked ball (E3).",
  ]
  tab.click("Look up")
  expect tab.texts(css(".said")) == ["tu Clara", "vous Mère"]
}

test "two tabs with open forms keep each other's work, and neither can undo the other's" {
  (first, second) = (open_tab("/?show=cast"), open_tab("/?show=cast"))
  for (tab, name) in [(first, "Cook"), (second, "Gardener")] {
    tab.click("Add character")
    tab.type("Working name", name)
  }

  first.click("Save")
  second.click("Save")
  expect first.texts(css(".people h3"))[7..] == ["Cook", "Gardener"]
  expect first.is_disabled("Undo")
  second.click("Undo")
  expect first.texts(css(".people h3"))[7..] == ["Cook"]
}

test "someone who joins a group gets its rules from that scene on" {
  tab = open_tab("/?show=cast")
  tab.click("Edit The family")
  tab.click("Add a member")
  tab.type("Member 5", "Inspector Roux")
  tab.type("Joins 5", "The masked ball (E3)")
  tab.type("Leaves 5", "The empty safe (E1)")
  tab.click("Save")
  expect tab.is_visible("Someone would leave a group before they had been in it.")
  tab.type("Leaves 5", "The quarrel (E4)")
  tab.click("Remove row 2")
  tab.click("Save")
  expect tab.texts(css(".groups .card:nth-child(2) li")) == [
    "The Countess",
    "Felix until The station platform (E4)",
    "Felix from The locket (E4)",
    "Inspector Roux from The masked ball (E3) until The quarrel (E4)",
  ]
  tab.click("Look up")
  expect tab.is_visible("Inspector Roux → The Countess: vous")
  tab.click("The masked ball")
  expect tab.is_visible("Inspector Roux → The Countess: tu")
}

test "a name has its own spelling in each language, or else the original" {
  tab = open_tab("/?show=cast")
  tab.click("Add a name for Felix")
  tab.type("What Felix can be called", "the Count")
  tab.type("In German", "Herr Graf")
  tab.type("In French", " ")
  tab.type("The audience learns it", "Episode 3: Masks")
  tab.click("Save")
  names = css(".people .card:nth-child(2) .names button")
  expect tab.texts(names) == ["mon trésor", "Félix", "Anton until E4", "the Count until E3", "Name"]
  tab.type("Language", "German")
  expect tab.texts(names)
    == ["mein Schatz", "Felix", "Anton until E4", "Herr Graf until E3", "Name"]
}

test "a name that's in use stays, and revealing it sooner puts it in the flashback" {
  tab = open_tab("/?show=cast")
  tab.click("Edit the name Anton")
  tab.click("Remove")
  expect tab.texts(css("form [role=alert]")) == [
    "This name can't be removed yet. A turning point or a subtitle would be left without its name.",
  ]
  tab.type("The audience learns it", "Episode 2: Room Nineteen")
  tab.click("Save")
  tab.click("Look up")
  tab.click("The nursery, 1904")
  expect tab.texts(css(".said"))[0] == "tu Anton"
}

test "a disguise is a separate person until the audience is told, even with someone who knows" {
  tab = open_tab("/")
  retype(tab, "Cast", "Mr Lark", "The audience learns who it is", "Episode 4: The Heir")
  tab.click("Look up")
  tab.click("Behind the curtain")
  expect tab.texts(css(".said")) == ["vous Monsieur Lark", "vous Mademoiselle Keller"]
  expect tab.texts(css(".caution")) == ["Nora knows who Mr Lark is.", "Nora knows who Mr Lark is."]
  tab.visit("/?show=subtitles")
  tab.type("Language", "German")
  tab.click("Edit E3 32:20")
  expect verdict_on(tab, "Sie können mir vertrauen, Komtesse.", language: "German")
    == "Spoiler The audience doesn't know who Mr Lark is yet."
}

test "a form that was open all along doesn't quietly undo another tab's secret" {
  (first, second) = (open_tab("/?show=cast"), open_tab("/?show=cast"))
  for tab in [first, second] { tab.click("Edit the name Nora") }
  second.type("The audience learns it", "Episode 4: The Heir")
  second.click("Save")
  first.type("In German", "Norchen")
  first.click("Save")
  expect second.texts(css(".people .card:first-child .names button"))[1] == "Nora until E4"
}
