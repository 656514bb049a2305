import ./helpers {
  add_rule, ann, bob, bobby, episode_one, french, prince, since, small_series, tu, vous,
}

test "a guide gives each scene in the order that it airs, and keeps a secret out of its notes" {
  var series = small_series()
  add_rule(edit series, :anyone, :anyone, :start, form: vous)
  add_rule(edit series, :person(ann), :person(bob), since(1), name: bobby)
  add_rule(edit series, :person(ann), :person(bob), since(4), form: tu, name: prince)
  series.rules[1].why = "They're old friends."
  series.rules[2].why = "She has married her Prince."
  expect text(series, guide.guide(series, french, episode_one)).lines() == [
    "Test: forms of address in French",
    "Episode 1",
    "",
    "00:10  Time 1",
    "  Ann → Bob: vous, Bobby",
    "      They're old friends.",
    "  Bob → Ann: vous",
    "",
    "10:00  Time 4 [Flash-forward]",
    "  Ann → Bob: tu, Bobby (last time: vous, Bobby)",
    "      Another name is held back until episode 2.",
    "  Bob → Ann: vous",
  ]
}
