// Where a secret name is harmless, and where it's still a spoiler.
import test_tabs { BrowserTab, css, open_tab }
import ../page_steps {
  agrees, anton_spoiler, begin_subtitle, check_file, check_summary, figures, log_subtitle,
  logged_row, logged_verdict, retype, to_look_at, verdict_on,
}

with test_tabs

fn list_as_harmless(tab: BrowserTab, name: Str, phrases: Str) {
  retype(tab, "Cast", "the name {name}", "Harmless in French", phrases)
}

test "a secret name doesn't count within a longer name that the audience knows" {
  tab = open_tab("/?show=cast")
  tab.click("Add a name for Inspector Roux")
  tab.type("What Inspector Roux can be called", "Anton Roux")
  tab.click("Save")
  tab.reload()
  begin_subtitle(tab, 2, "34:00", ("Nora", "Felix"))
  expect verdict_on(tab, "Vous connaissez Anton Roux ?") == agrees
  tab.click("Save")
  expect tab.texts(css("tr:has(.danger) .cue")) == ["E1 12:48", "E2 15:12", "E4 09:30"]
  expect tab.texts(css(".remark"))[1] == "The audience doesn't know the name Anton yet."
}

test "a spoiler's sentence names every secret in it" {
  tab = open_tab("/")
  call_felix_son(tab)
  begin_subtitle(tab, 2, "22:00", ("Nora", "The Countess"))
  expect verdict_on(tab, "Vous avez vu mon fils Anton ?")
    == "Spoiler The audience doesn't know the names Anton and mon fils yet."
  tab.type("Listener", "Mr Lark")
  expect verdict_on(tab, "Clara, vous avez vu Anton ?")
    == "Spoiler The audience doesn't know the name Anton or who Mr Lark is yet."
  tab.click("Cancel")
  check_file(tab, 2, ["02:00 Anton est mon fils."])
  expect tab.texts(css(".finding"))
    == ["Spoiler The audience doesn't know the names Anton and mon fils yet."]
}

test "a secret name doesn't count within a phrase that's listed as harmless in that language" {
  set_time_limit(120s)
  tab = open_tab("/")
  list_as_harmless(tab, "Anton", " Saint-Anton \n\nAnton Tchekhov")
  tab.reload()
  begin_subtitle(tab, 2, "34:00", ("Nora", "Felix"))
  expect verdict_on(tab, "Vous venez de Saint-Anton, Anton ?") == anton_spoiler
  expect verdict_on(tab, "Vous lisez Anton Tchekhov ?") == agrees
  expect verdict_on(tab, "Vous venez de Saint-Anton ?") == agrees
  tab.type("Name used", "Anton")
  expect tab.texts(css(".verdict")) == [anton_spoiler]
  tab.type("Name used", "None")
  tab.click("Save")
  expect tab.texts(css("tbody tr:nth-child(8) td"))[2..5]
    == ["Vous venez de Saint-Anton ?", "vous", "Agrees"]
  tab.reload()
  check_file(tab, 2, ["02:00 Il vient de Saint-Anton."])
  expect check_summary(tab).starts_with("0 new,")
  tab.click("Cancel")

  list_as_harmless(tab, "Anton", "Anton")
  expect tab.texts(css("form [role=alert]"))
    == ["A harmless phrase can't be just the name, as its language spells it."]
  tab.click("Cancel")
  tab.type("Language", "German")
  tab.reload()
  begin_subtitle(tab, 2, "34:00", ("Nora", "Felix"))
  expect verdict_on(tab, "Kommen Sie aus Saint-Anton?", language: "German") == anton_spoiler
}

fn call_felix_son(tab: BrowserTab) {
  tab.click("Cast")
  tab.click("Add a name for Felix")
  tab.type("What Felix can be called", "son")
  tab.type("In French", "mon fils")
  tab.type("The audience learns it", "Episode 4: The Heir")
  tab.click("Save")
  tab.reload()
}

test "an original that's also a word of the language can be listed as harmless" {
  set_time_limit(120s)
  tab = open_tab("/")
  call_felix_son(tab)
  begin_subtitle(tab, 2, "02:00", ("Inspector Roux", "Nora"))
  expect verdict_on(tab, "Vous avez vu son visage ?")
    == "Spoiler The audience doesn't know the name son yet."
  tab.click("Save")
  expect figures(tab) == "16, 12, 4, 0"

  list_as_harmless(tab, "mon fils", "son")
  tab.reload()
  check_file(tab, 2, ["02:00 Il a perdu son chapeau."])
  expect check_summary(tab).ends_with("The file has 0 spoilers.")
  tab.click("Cancel")
  expect figures(tab) == "16, 13, 3, 0"
  begin_subtitle(tab, 2, "02:00", ("Inspector Roux", "Nora"))
  expect verdict_on(tab, "Vous avez vu mon fils Anton ?")
    == "Spoiler The audience doesn't know the names Anton and mon fils yet."
}

test "a name that the audience knows isn't taken as used within a harmless phrase either" {
  set_time_limit(120s)
  tab = open_tab("/")
  list_as_harmless(tab, "Anton", "Saint-Anton")
  tab.reload()
  begin_subtitle(tab, 4, "01:00", ("Nora", "Felix"))
  expect verdict_on(tab, "Vous venez de Saint-Anton, Anton ?")
    == "Wrong name The guide says vous, Félix."
  expect verdict_on(tab, "Vous venez de Saint-Anton ?") == agrees
  tab.click("Save")
  expect logged_row(tab, "E4 01:00")[1..] == ["vous", "Agrees"]
  tab.click("Undo")

  check_file(tab, 4, ["01:00 Vous venez de Saint-Anton ?"])
  tab.type("Who speaks at 01:00", "Nora → Felix")
  tab.click("Save")
  expect logged_row(tab, "E4 01:00")[1..] == ["vous", "Agrees"]
}

test "a Spoiler that addresses nobody is No rule once its phrase is listed as harmless" {
  set_time_limit(120s)
  tab = open_tab("/")
  log_subtitle(tab, 2, "34:00", ("Felix", "Nora"), "Il vient de Saint-Anton.")
  expect logged_verdict(tab, "E2 34:00") == "Spoiler" and figures(tab) == "16, 12, 4, 0"
  list_as_harmless(tab, "Anton", "Saint-Anton")
  expect figures(tab) == "16, 12, 3, 1" and tab.count(to_look_at) == 0
  expect logged_row(tab, "E2 34:00")[2] == "No rule It's logged with no form and no name."
}
