import ./helpers { bobby, brother, cat, line_at, prince, tu, vous, with_switch }
import ./series { Name, NameId }

test "a subtitle is judged by the scene that its timecode falls in" {
  series = with_switch()
  expect verdict(series, line_at(series, 1, form: vous)) == :agrees
  expect verdict(series, line_at(series, 1, form: tu)) == :wrong_form
  expect verdict(series, line_at(series, 3, form: tu, name: bobby)) == :agrees
  expect verdict(series, line_at(series, 3, form: tu, name: brother)) == :wrong_name
  expect verdict(series, line_at(series, 0, form: tu)) == :wrong_form
  expect verdict(series, line_at(series, 1, form: vous, name: bobby)) == :no_rule
  expect verdict(series, Line { ..line_at(series, 1, form: vous), at: 9 }) == :no_scene
}

test "a slip can be on purpose, but a spoiler can't" {
  series = with_switch()
  expect verdict(series, Line { ..line_at(series, 1, form: tu), is_deliberate: true })
    == :deliberate
  expect verdict(series, Line { ..line_at(series, 4, name: prince), is_deliberate: true })
    == :spoiler
}

test "a secret name in the text is a spoiler, unless someone else is known by it" {
  var series = with_switch()
  line = Line { ..line_at(series, 1, form: vous), text: "Vous connaissez le Prince ?" }
  expect verdict(series, line) == :spoiler
  expect verdict(series, Line { ..line_at(series, 0, form: vous), text: line.text }) == :agrees

  series.names.push(Name { id: NameId(90), owner: :person(cat), text: "Prince" })
  expect verdict(series, line) == :agrees
}

test "two forms come after a spoiler, a missing scene and a wrong name, and before no rule" {
  series = with_switch()
  for (line, wanted) in [
    (line_at(series, 1, name: prince), Verdict.spoiler),
    (Line { ..line_at(series, 1), at: 9 }, Verdict.no_scene),
    (line_at(series, 3, name: brother), Verdict.wrong_name),
    (line_at(series, 3, name: bobby), Verdict.two_forms),
    (line_at(series, 1, name: bobby), Verdict.two_forms),
    (line_at(series, 3, form: tu), Verdict.agrees),
  ] {
    expect verdict(series, Line { ..line, text: "Vous et toi." }) == wanted
  }
}
