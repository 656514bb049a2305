import ./helpers {
  add_rule, ann, cat, crew, episode_one, french, line_at, monk, small_series, tu, vous,
}
import ./guide_text
import ./series { Line }

test "a group's working name is quoted just when a note about two rules shows it" {
  var series = small_series()
  series.groups[0].label = "The Prince's crew"
  series.people[3].unmasked = :not_yet
  add_rule(edit series, :group(crew), :anyone, :start, form: tu)
  expect giveaways(series, guide.guide(series, french, episode_one)).is_empty()

  add_rule(edit series, :anyone, :group(crew), :start, form: vous)
  expect giveaways(series, guide.guide(series, french, episode_one)) == ["The Prince's crew"]

  // Under a disguise, the note doesn't say whose the rules are.
  series.groups[0].members[1].who = monk
  for edit scene in series.scenes { scene.cast = [ann, monk] }
  written = guide.guide(series, french, episode_one)
  expect guide_text.text(series, written).contains("Two rules disagree")
  expect giveaways(series, written).is_empty()
}

test "the working name of someone in no scene is quoted just when they have a subtitle to fix" {
  var series = small_series()
  series.people[2].label = "The Prince's cat"
  add_rule(edit series, :anyone, :anyone, :start, form: vous)
  for (speaker, listener) in [(cat, ann), (ann, cat)] {
    for (form, quoted) in [(vous, 0), (tu, 1)] {
      series.lines = [Line { ..line_at(series, 1, form: form), speaker, listener }]
      expect giveaways(series, guide.guide(series, french, episode_one))
        == List.filled(quoted, "The Prince's cat")
    }
  }
}
