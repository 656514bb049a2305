import ./helpers {
  add_rule, ann, bob, bobby, episode_one, episode_two, french, line_at, prince, small_series, tu,
  vous,
}

// Ann and Bob say vous, and their scene starts ten seconds into the first episode.
fn with_lines(logged: [(Timecode, Text)]) -> Series {
  var series = small_series()
  add_rule(edit series, :anyone, :anyone, :start, form: vous)
  lines = List.filled_by(logged.size, place => {
    (at, text) = logged[place]
    Line { ..line_at(series, 1, form: tu), id: LineId(place), at, text }
  })

  edits.applied(series, :put_lines(lines))
}

fn checked(series: Series, found: [Cue], first_id: Int = 100) -> Check {
  check(series, series.languages[0], episode_one, found, first_id)
}

// Answers the first row, saves, and expects that the same file then changes nothing.
fn saved(series: Series, found: [Cue], answer: Answer? = none, is_ticked: Bool = false) -> Series {
  var first = checked(series, found, first_id: 100 + 10 * series.left_out.size)
  if answer is not none {
    first.rows[0] = row(series, series.languages[0], episode_one, first.rows[0].draft, answer)
  }

  after = edits.applied(series, :revise(first.revision(is_ticked)))
  expect checked(after, found, first_id: 900).revision(is_ticked).is_empty()
  after
}

test "a cue is unchanged only if the same words are logged at the same point of its episode" {
  series = with_lines([(15, "Et toi ?")])
  found = [
    Cue { at: 15, text: "Et toi ?" },
    Cue { at: 15, text: "Et vous ?" },
    Cue { at: 16, text: "Et toi ?" },
  ]
  expect checked(series, found).rows.map(it => (it.draft.cue, it.draft.status))
    == [(found[0], Status.unchanged), (found[1], Status.new), (found[2], Status.new)]
  expect check(series, series.languages[0], episode_two, found, 100).rows.map(it => it.draft.status)
    == [Status.new, :new, :new]
}

test "words that were typed with other spaces, accents or a dash are still the same words" {
  series = with_lines([(15, "- Tu  re\u{302}ves\u{a0}?")])
  expect saved(series, [Cue { at: 15, text: "Tu rêves ?" }]) == series
}

test "a secret name that was typed with a no-break space is still found in a file" {
  var series = small_series()
  series.names[1].text = "Prince\u{a0}Igor"
  found = cues.read("00:15 --> 00:16\nVoici le Prince\u{a0}Igor.")
  expect checked(series, found).rows.map(it => it.verdict) == [Verdict.spoiler]
  expect checking.name_let_slip(series, french, episode_one, found[0].text)?.id == prince
}

test "a new pair keeps a form that was picked by hand, and drops the old listener's name" {
  var series = with_lines([(15, "Viens, Bobby.")])
  series.lines[0].used.name = bobby
  after = saved(series, [Cue { at: 15, text: "Viens, Bobby." }], answer: :pair((bob, ann)))
  expect after.lines.map(it => (it.speaker, it.used)) == [(bob, Address { form: tu })]
}

test "one with nothing to check for its pair is left out, though its voice tag would log it" {
  found = [Cue { at: 15, text: "Bobby !", voice: "Ann" }]
  expect saved(with_lines([]), found).lines.size == 1
  after = saved(with_lines([]), found, answer: :pair((bob, ann)))
  expect after.lines.is_empty() and after.left_out.size == 1
}

test "of two with the same second and words, the one that's filled in isn't logged again" {
  found = [Cue { at: 15, text: "Toi !" }, Cue { at: 15, text: "Toi !", voice: "Bob" }]
  expect saved(with_lines([]), found).lines.map(it => it.speaker) == [bob]
}

test "removing the missing doesn't leave one that's left out to be reworded the next time" {
  shared = [Cue { at: 15, text: "Vous tous !" }, Cue { at: 15, text: "Toi !", voice: "Bob" }]
  series = saved(with_lines([]), shared.reversed())
  var first = checked(series, shared, first_id: 500)
  first.rows[1] = row(series, series.languages[0], episode_one, first.rows[1].draft, :leave_out)
  before = edits.applied(series, :revise(first.revision(false)))
  merged = [Cue { at: 15, text: "Vous tous, et toi !" }]
  expect before.left_out.size == 1 and saved(before, merged) == before
  after = saved(before, merged, is_ticked: true)
  expect after.lines.is_empty() and after.left_out.is_empty()
}
