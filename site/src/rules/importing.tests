import ./helpers { episode_one, episode_two, line_at, small_series, tu }

test "a cue is passed over only if the same words are logged at the same point of its episode" {
  var series = small_series()
  series.lines.push(Line { ..line_at(series, 1, form: tu), text: "Et toi ?" })
  found = [
    Cue { at: 15, text: "Et toi ?" },
    Cue { at: 16, text: "Et toi ?" },
    Cue { at: 15, text: "Et vous ?" },
  ]
  expect worth_logging(series, series.languages[0], episode_one, found) == found[1..]
  expect worth_logging(series, series.languages[0], episode_two, found) == found
}
