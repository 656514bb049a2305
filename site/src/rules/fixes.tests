import ./edits
import ./helpers {
  add_rule, ann, bob, bobby, cat, episode_one, french, german, line_at, monk, prince, small_series,
  tu, vous,
}
import ./looks
import ./series { Address, Name, NameId, Person, Reveal }

// Everyone says vous, and the monk is still a secret. He's on screen as well as Bob.
fn formal_series() -> Series {
  var series = small_series()
  series.people[3].unmasked = :not_yet
  series.scenes[1].cast.push(monk)
  add_rule(edit series, :anyone, :anyone, :start, form: vous)
  series
}

// The notes of a guide's one entry, when this is the only subtitle.
fn notes_for(take series: Series, line: Line) -> List<Text> {
  series.lines = [line]
  [only] = to_fix(series, french, episode_one) else panic("it has one entry")
  only.notes
}

const says_vous = "The guide says vous."

test "the list has what Subtitles counts as To fix, in the order that it has them" {
  var series = formal_series()
  wrong = line_at(series, 1, form: tu)
  lines = [
    Line { ..wrong, at: 700 },
    Line { ..wrong, speaker: bob, listener: ann },
    Line { ..wrong, used: Address {}, text: "Toi ou vous ?" },
    Line { ..wrong, at: 9, used: Address { name: prince } },
    wrong,
    Line { ..wrong, at: 9 },
    Line { ..wrong, is_deliberate: true },
    Line { ..wrong, language: german, used: Address { name: prince } },
    line_at(series, 1, form: vous),
    line_at(series, 1, name: bobby),
    line_at(series, 2, form: tu),
  ]
  series.lines = List.filled_by(lines.size, at => Line { ..lines[at], id: LineId(99 - at) })
  listed = to_fix(series, french, episode_one).map(fix => fix.id)
  expect listed == [96, 98, 97, 95, 99].map(id => LineId(id))
  expect listed == looks.in_airing_order(series, series.lines, french)
    .map(line => line.id)
    .filter(id => listed.has(id))
}

test "the notes are the words, if it has any, and the sentence that's meant for a translator" {
  series = formal_series()
  line = line_at(series, 1, form: tu)
  expect notes_for(series, line) == [says_vous]
  expect notes_for(series, Line { ..line, text: "Tu mens." }) == ["“Tu mens.”", says_vous]
  expect notes_for(series, Line { ..line, used: Address {}, text: "Toi ou vous ?" })
    == ["“Toi ou vous ?”", "It has signs of tu and vous."]
}

test "words that would be left out of a reason are left out, though they're no Spoiler" {
  var series = formal_series()
  series.names[1].harmless[french] = ["Prince Street"]
  series.names[1].spellings[german] = "Prinz"
  for (speaker, listener, text, is_quoted) in [
    (ann, cat, "Tu es un prince.", false),
    (ann, cat, "Tu connais Prince Street ?", false),
    (ann, cat, "Tu connais Prinz ?", false),
    (monk, cat, "Tu connais Bobby ?", false),
    (cat, bob, "Tu es le Monk ?", false),
    (ann, cat, "Tu sais que le Monk est Bob ?", false),
    (ann, cat, "Tu connais Bob ?", true),
    (ann, monk, "Tu es le Monk ?", true),
    (ann, cat, "Tu es une princesse.", true),
  ] {
    notes = notes_for(series, Line { ..line_at(series, 1, form: tu), speaker, listener, text })
    expect notes == if is_quoted { ["“{text}”", says_vous] } else { [says_vous] }
  }
}

test "a Spoiler isn't quoted, and has its sentence only if that names no secret" {
  series = formal_series()
  line = line_at(series, 1, form: vous)
  expect notes_for(series, Line { ..line, text: "Vous, le Prince ?" }).is_empty()
  expect notes_for(series, Line { ..line_at(series, 1, name: prince), text: "Mon Princelet !" })
    .is_empty()

  unmasking = Line { ..line_at(series, 1, name: bobby), listener: monk, text: "Merci, Bobby." }
  expect notes_for(series, unmasking) == ["The audience doesn't know who Monk is yet."]
  expect notes_for(series, Line { ..unmasking, text: "Bobby, mon Prince !" }).is_empty()
}

test "a Spoiler doesn't tell its secret in a former spelling" {
  var series = formal_series()
  series.lines = [Line { ..line_at(series, 1, name: prince), text: "Merci, Prince." }]
  series = edits.applied(series, :put_name(Name { ..series.names[1], text: "Highness" }))
  expect to_fix(series, french, episode_one).map(fix => fix.notes) == [[]]
}

test "the guide's answer stays, though a secret is spelled like it" {
  var series = formal_series()
  series.names.push(Name { id: NameId(90), owner: :person(cat), text: "Prince" })
  add_rule(edit series, :anyone, :person(cat), :start, name: NameId(90))
  line = Line { ..line_at(series, 1, form: tu, name: NameId(90)), listener: cat }
  expect notes_for(series, line) == ["The guide says vous, Prince."]
}

test "a pair is left out just while it stands for another self in the scene, and that's a secret" {
  var series = formal_series()
  nun = PersonId(90)
  series.people.push(Person { id: nun, label: "Nun", wearer: bob })
  for (monk_is, nun_is, cast, logged, is_shown) in [
    (Reveal.not_yet, Reveal.known, [ann, monk], bob, false),
    (Reveal.not_yet, Reveal.known, [ann, bob], monk, false),
    (Reveal.not_yet, Reveal.known, [ann, nun], monk, false),
    (Reveal.not_yet, Reveal.known, [ann, monk], nun, false),
    (Reveal.not_yet, Reveal.known, [ann, nun], bob, true),
    (Reveal.not_yet, Reveal.not_yet, [ann, cat], monk, true),
    (Reveal.not_yet, Reveal.not_yet, [bob, monk], bob, true),
    (Reveal.episode(episode_one), Reveal.not_yet, [ann, monk], bob, true),
  ] {
    (series.people[3].unmasked, series.people[4].unmasked) = (monk_is, nun_is)
    series.scenes[1].cast = cast
    for (speaker, listener) in [(ann, logged), (logged, ann)] {
      series.lines = [Line { ..line_at(series, 1, form: tu), speaker, listener }]
      [only] = to_fix(series, french, episode_one) else panic("it has one entry")
      expect (only.pair is not none) == is_shown and only.notes.is_empty() != is_shown
    }
  }
}
