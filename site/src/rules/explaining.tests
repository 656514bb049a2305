import ./helpers {
  add_rule, ann, bob, bobby, cat, crew, episode_three, exchange_at, monk, prince, since,
  small_series, tu, vous,
}
import ./series { Group, GroupId, Reveal }

test "two rules that tie and disagree are pointed out, until a closer one settles it" {
  var series = small_series()
  add_rule(edit series, :group(crew), :anyone, :start, form: tu)
  add_rule(edit series, :anyone, :group(crew), :start, form: vous)
  add_rule(edit series, :person(ann), :person(bob), since(2), form: tu)
  tied = explain(series, exchange_at(1, ann, bob))
  expect tied.address.form == vous
  expect tied.cautions == [
    "The rules for Anyone → Crew and Crew → Anyone disagree on the form. A rule for these two would settle it.",
  ]
  expect explain(series, exchange_at(2, ann, bob)).cautions.is_empty()
}

test "two rules that tie and disagree on the name are pointed out" {
  var series = small_series()
  add_rule(edit series, :group(crew), :person(bob), :start, name: prince)
  series.groups.push(Group { ..series.groups[0], id: GroupId(90), label: "Band" })
  add_rule(edit series, :group(GroupId(90)), :person(bob), :start, name: bobby)
  expect explain(series, exchange_at(2, ann, bob)).cautions == [
    "The rules for Band → Bob and Crew → Bob disagree on the name. A rule for these two would settle it.",
  ]
}

test "a wearer's secret name is said to be held back only once the disguise is unmasked" {
  var series = small_series()
  add_rule(edit series, :person(ann), :person(bob), :start, name: prince)
  expect explain(series, exchange_at(4, ann, monk), is_for_guide: true).cautions
    == ["Another name is held back until episode 2.", "Ann knows who Monk is."]
  for unmasked in [Reveal.episode(episode_three), :not_yet] {
    series.people[3].unmasked = unmasked
    expect explain(series, exchange_at(4, ann, monk), is_for_guide: true).cautions.is_empty()
    expect explain(series, exchange_at(4, ann, monk)).cautions == ["Ann knows who Monk is."]
  }
}

test "a name that's held back is mentioned, but not given" {
  var series = small_series()
  add_rule(edit series, :person(ann), :person(bob), :start, name: prince)
  expect explain(series, exchange_at(1, ann, bob)).cautions
    == ["Another name is held back until episode 2."]
  expect explain(series, exchange_at(2, ann, bob)).cautions.is_empty()
}

test "seeing through a disguise is mentioned in both directions" {
  series = small_series()
  expect explain(series, exchange_at(2, ann, monk)).cautions == ["Ann knows who Monk is."]
  expect explain(series, exchange_at(2, monk, ann)).cautions == ["Ann knows who Monk is."]
  expect explain(series, exchange_at(2, cat, monk)).cautions.is_empty()
}
