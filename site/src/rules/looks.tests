import ./helpers { ann, bob, bobby, line_at, prince, since, tu, vous, with_switch }

test "moving a turning point affects the subtitles between its old and new places" {
  var before = with_switch()
  before.lines = List.filled_by(5, time => line_at(before, time, form: tu))
  before.lines.push(Line { ..line_at(before, 2, form: vous), speaker: bob, listener: ann })
  var after = copy before
  after.rules[1].since = since(4)
  expect affected_lines(before, after) == before.lines[2..4]
  expect affected_lines(after, before) == before.lines[2..4]
}

test "a change of name doesn't affect a subtitle that has no name in it" {
  var before = with_switch()
  before.lines = [line_at(before, 2, form: tu), line_at(before, 3, form: tu, name: bobby)]
  var after = copy before
  after.rules[1].name = prince
  expect affected_lines(before, after) == before.lines[1..]
}
