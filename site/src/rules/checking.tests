import ./helpers {
  add_rule, ann, bob, bobby, brother, cat, line_at, prince, since, small_series, tu, vous,
}
import ./series { NameId }

// Ann says vous to Bob until time 2, and from then on tu and "Bobby".
fn with_switch() -> Series {
  var series = small_series()
  add_rule(edit series, :anyone, :anyone, :start, form: vous)
  add_rule(edit series, :person(ann), :person(bob), since(2), form: tu, name: bobby)
  series
}

test "a subtitle is judged by the scene that its timecode falls in" {
  series = with_switch()
  expect verdict(series, line_at(series, 1, form: vous)) == :agrees
  expect verdict(series, line_at(series, 1, form: tu)) == :wrong_form
  expect verdict(series, line_at(series, 3, form: tu, name: bobby)) == :agrees
  expect verdict(series, line_at(series, 3, form: tu, name: brother)) == :wrong_name
  expect verdict(series, line_at(series, 0, form: tu)) == :wrong_form
  expect verdict(series, line_at(series, 1, form: vous, name: bobby)) == :no_rule
  expect verdict(series, Line { ..line_at(series, 1, form: vous), at: 9 }) == :no_scene
}

test "a slip can be on purpose, but a spoiler can't" {
  series = with_switch()
  expect verdict(series, Line { ..line_at(series, 1, form: tu), is_deliberate: true })
    == :deliberate
  expect verdict(series, Line { ..line_at(series, 4, name: prince), is_deliberate: true })
    == :spoiler
}

test "a secret name in the text is a spoiler, unless someone else is known by it" {
  var series = with_switch()
  line = Line { ..line_at(series, 1, form: vous), text: "Vous connaissez le Prince ?" }
  expect verdict(series, line) == :spoiler
  expect verdict(series, Line { ..line_at(series, 0, form: vous), text: line.text }) == :agrees

  series.names.push(Name { id: NameId(90), owner: :person(cat), text: "Prince" })
  expect verdict(series, line) == :agrees
}

test "moving a turning point affects the subtitles between its old and new places" {
  var before = with_switch()
  before.lines = List.filled_by(5, time => line_at(before, time, form: tu))
  before.lines.push(Line { ..line_at(before, 2, form: vous), speaker: bob, listener: ann })
  var after = copy before
  after.rules[1].since = since(4)
  expect affected_lines(before, after) == before.lines[2..4]
  expect affected_lines(after, before) == before.lines[2..4]
}

test "a change of name doesn't affect a subtitle that has no name in it" {
  var before = with_switch()
  before.lines = [line_at(before, 2, form: tu), line_at(before, 3, form: tu, name: bobby)]
  var after = copy before
  after.rules[1].name = prince
  expect affected_lines(before, after) == before.lines[1..]
}
