import ./helpers {
  ann, bob, cat, episode_one, episode_two, french, german, line_at, monk, small_series,
}
import ./series { Line }

// Ann, Cat and the monk are in the scene at 15 seconds into the first episode.
fn crowded() -> Series {
  var series = small_series()
  series.scenes[1].cast = [ann, cat, monk]
  series
}

fn left(series: Series, voice: Text?, at: Int = 15, is_alone: Bool = true) -> List<Pair> {
  guess(series, french, episode_one, Cue { at, text: "Toi !", voice }, is_alone).pairs
}

test "a voice tag keeps its speaker's pairs, and a disguise answers to its wearer's name" {
  series = crowded()
  expect left(series, none).size == 6 and left(series, none, at: 9).is_empty()
  expect left(series, "cAT") == [(cat, ann), (cat, monk)]
  expect left(series, "Monk") == [(monk, ann), (monk, cat)]
  expect left(series, "BOB") == left(series, "Monk")
  expect left(series, "Waiter").is_empty() and left(series, "Ann Marie").is_empty()
  expect left(small_series(), "Monk").is_empty()
}

test "other languages keep their pairs at that second, if the file has only one subtitle there" {
  var series = crowded()
  line = Line { ..line_at(series, 1), language: german, listener: cat }
  series.lines = [
    line,
    Line { ..line, language: french, listener: monk },
    Line { ..line, episode: episode_two, listener: monk },
  ]
  expect guess(series, french, episode_one, Cue { at: 15, text: "Toi !" }, true)
    == Guess { pairs: [(ann, cat)], languages: [german] }
  expect left(series, none, at: 16).size == 6 and left(series, none, is_alone: false).size == 6
  expect left(series, "Ann") == [(ann, cat)] and left(series, "Cat").is_empty()
  series.lines.push(Line { ..line, speaker: cat, listener: ann })
  expect left(series, none) == [(ann, cat), (cat, ann)]
  series.lines = [Line { ..line, listener: bob }]
  expect left(series, none).is_empty()
}
