import ./helpers { episode_one, episode_two, french, line_at, prince, small_series, tu }

test "a cue is passed over only if the same words are logged at the same point of its episode" {
  var series = small_series()
  series.lines.push(Line { ..line_at(series, 1, form: tu), text: "Et toi ?" })
  found = [
    Cue { at: 15, text: "Et toi ?" },
    Cue { at: 16, text: "Et toi ?" },
    Cue { at: 15, text: "Et vous ?" },
  ]
  expect worth_logging(series, series.languages[0], episode_one, found) == found[1..]
  expect worth_logging(series, series.languages[0], episode_two, found) == found
}

test "a secret name that was typed with a no-break space is still found in a file" {
  var series = small_series()
  series.names[1].text = "Prince\u{a0}Igor"
  found = cues.read("00:15 --> 00:16\nVoici le Prince\u{a0}Igor.")
  expect worth_logging(series, series.languages[0], episode_one, found) == found
  expect checking.name_let_slip(series, french, episode_one, found[0].text)?.id == prince
}
