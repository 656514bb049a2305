// Random edits to a small series, after which the page's answers are compared with a plain model.
// The model plays the story from its beginning, and shares none of the code that it checks.
import ./edits { Edit }
import ./guide
import ./guide_text
import ./helpers {
  add_rule, ann, bob, bobby, brother, cat, crew, episode_two, french, german, line_at, monk, prince,
  scene_at, since, small_series, tu, vous,
}
import ./looks
import ./series { Address, EpisodeId, Line, LineId, Party, Person, RuleId, Since }
import ./series_file
import ./verdicts { Verdict }

type Time = Int where 0 <= it <= 4
type Who = Int where 0 <= it <= 3
type Side = Int where 0 <= it <= 5
type Said = Int where 0 <= it <= 5

type Step =
  | rule(speaker: Side, listener: Side, from: Time?, said: Said)
  | move_rule(which: Who, to: Time)
  | move_scene(which: Time, before: Time)
  | air_last(which: Who)
  | keep_monk_secret
  | log(time: Time, speaker: Who, listener: Who, said: Said)

const people = [ann, bob, cat, monk]

const sides: List<Party> = [
  :anyone,
  :group(crew),
  :person(bob),
  :person(ann),
  :person(cat),
  :person(monk),
]

const sayings = [
  Address { form: tu },
  Address { form: vous },
  Address { name: prince },
  Address { form: tu, name: bobby },
  Address { form: vous, name: prince },
  Address { name: brother },
]

fn edit_for(series: Series, step: Step) -> Edit? {
  match step {
    :rule(speaker, listener, from, said) => :put_rule(Rule {
      id: RuleId(series.rules.size),
      language: french,
      speaker: sides[speaker],
      listener: sides[listener],
      since: from.map(time => since(time)) else :start,
      form: sayings[said].form,
      name: sayings[said].name,
    })
    :move_rule(which, to) => :put_rule(Rule { ..try series.rules.get(which), since: since(to) })
    :move_scene(which, before) => :put_scene(series.scenes[which], :before(scene_at(before)))
    :keep_monk_secret => :put_person(Person { ..series.people[3], unmasked: :episode(episode_two) })
    :air_last(which) => :put_episode(try series.episodes.get(which), none)
    :log(time, speaker, listener, said) => :put_lines([
      Line {
        ..line_at(series, time),
        id: LineId(series.lines.size),
        speaker: people[speaker],
        listener: people[listener],
        used: sayings[said],
      },
    ])
  }
}

// A step that's refused is skipped, as it would be on the page.
fn after_step(series: Series, step: Step) -> Series {
  edits.applied(series, edit_for(series, step) else return series) catch _ { series }
}

fn after_steps(steps: [Step]) -> Series {
  var series = small_series()
  for step in steps { series = after_step(series, step) }
  series
}

fn has_episode_two_aired(series: Series, episode: EpisodeId) -> Bool {
  for aired in series.episodes {
    if aired.id == episode_two { return true }
    if aired.id == episode { break }
  }

  false
}

// The parties that someone counts as, closest first.
fn model_parties(person: PersonId, past: [Since]) -> List<Party> {
  is_crew = person == ann
    or person == bob
    or (person == cat and past.has(since(2)) and not past.has(since(4)))
  if is_crew { [:person(person), :group(crew), :anyone] } else { [:person(person), :anyone] }
}

// The kinds of rule, from the weakest to the strongest, as README.md lists them.
table model_level(speaker: Party, listener: Party) -> Int {
  :anyone    | :anyone    => 0
  :anyone    | :group(_)  => 1
  :group(_)  | :anyone    => 1
  :group(_)  | :group(_)  => 2
  :anyone    | :person(_) => 3
  :person(_) | :anyone    => 3
  :group(_)  | :person(_) => 4
  :person(_) | :group(_)  => 4
  :person(_) | :person(_) => 5
}

fn model_advice(series: Series, time: Size, speaker: PersonId, listener: PersonId) -> Address {
  var past: List<Since> = [:start]
  for scene in series.scenes[..time + 1] { past.push(:scene(scene.id)) }
  is_out = has_episode_two_aired(series, series.scenes[time].episode)
  is_unmasked = (series.people[3].unmasked == :known or is_out)
    and past.has(since(2))
    and (speaker == ann or listener == ann)
  from = if is_unmasked and speaker == monk { bob } else { speaker }
  to = if is_unmasked and listener == monk { bob } else { listener }
  var allowed: List<NameId> = if to == monk { [brother] } else if to == bob { [bobby] } else { [] }

  if to == bob and is_out { allowed.push(prince) }

  var said = Address {}
  for level in 0..=5 {
    for moment in past {
      for rule in series.rules {
        if rule.since != moment or model_level(rule.speaker, rule.listener) != level { continue }
        if not model_parties(from, past).has(rule.speaker) { continue }
        if rule.form is not none and model_parties(to, past).has(rule.listener) {
          said.form = rule.form
        }

        if rule.name is some(name)
            and allowed.has(name)
            and model_parties(to, past).has(rule.listener) {
          said.name = name
        }
      }
    }
  }

  said
}

fn model_expected(series: Series, line: Line) -> Address {
  time = series.scenes.find_where(
    scene => scene.episode == line.episode and scene.starts + 5 == line.at
  ) else panic("each line is five seconds into a scene")
  var said = model_advice(series, time, line.speaker, line.listener)
  if line.used.form is none { said.form = none }
  if line.used.name is none { said.name = none }
  said
}

test "the advice agrees with the model" (steps: List<Step>) {
  series = after_steps(steps)
  for time in 0..5 {
    for speaker in people {
      for listener in people {
        exchange = Exchange { language: french, time, speaker, listener }
        expect advice(series, exchange) == model_advice(series, time, speaker, listener)
      }
    }
  }
}

test "just the subtitles whose answer has changed since they were logged need another look" (
  steps: List<Step>,
) {
  var series = small_series(), when_logged = List<Address>()
  for step in steps {
    series = after_step(series, step)
    for line in series.lines[when_logged.size..] { when_logged.push(model_expected(series, line)) }
    expect looks.awaiting_a_look(series)
      == series.lines.filter(line => model_expected(series, line) != when_logged[Int(line.id)])
  }
}

type Choice = Int where 0 <= it <= 2

// What can happen to the words of the guide and of Ann's subtitles, besides any other step.
type Revision =
  | step(Step)
  | respell(name: Choice, place: Choice, spelling: Choice)
  | reword(is_formal: Bool, word: Choice)
  | see(Time)
  | save(Time, is_deliberate: Bool)
  | retype(Time, is_blank: Bool)

// A form's word and a name's spelling in French, each of which is empty if there's none.
fn model_words(series: Series, said: Address) -> (Text, Text) {
  var form_word = "", spelling = ""
  for form in series.languages[0].forms {
    if said.form == form.id { form_word = form.word }
  }

  for name in series.names {
    if said.name == name.id { spelling = name.spellings.get(french) else name.text }
  }

  (form_word, spelling)
}

fn typed_out(series: Series, line: Line) -> Line {
  (word, spelling) = model_words(series, line.used)
  Line { ..line, text: "{word} {spelling}" }
}

fn edit_of(series: Series, revision: Revision) -> Edit? {
  match revision {
    :step(:log(..)) => none
    :step(step) => edit_for(series, step)
    :respell(which, place, spelling) => {
      var name = series.names[which]
      text = "{["Bobby", "Prince", "Brother"][which]}{["", "o", "a"][spelling]}"
      if place == 0 { name.text = text } else { name.spellings[[french, german][place - 1]] = text }
      :put_name(name)
    }
    :reword(is_formal, word) => {
      var language = series.languages[0]
      language.forms[if is_formal { 1 } else { 0 }].word = ["tu", "vous", "thou"][word]
      :put_language(language)
    }
    :see(at) => :mark_seen([series.lines[at].id])
    :save(at, is_deliberate) => :put_lines([Line { ..series.lines[at], is_deliberate }])
    :retype(at, true) => :put_lines([Line { ..series.lines[at], text: "" }])
    :retype(at, false) => :put_lines([typed_out(series, series.lines[at])])
  }
}

fn model_answer(series: Series, line: Line) -> (Address, (Text, Text)) {
  said = model_expected(series, line)
  (said, model_words(series, said))
}

// A text here is blank, or else it's just the words that the subtitle used when it was typed.
fn model_verdict(series: Series, line: Line) -> Verdict {
  wanted = model_expected(series, line)
  (word, spelling) = model_words(series, wanted)
  is_blank = line.text.is_empty()
  has_form = line.used.form == wanted.form and (is_blank or line.text.starts_with("{word} "))
  has_name = line.used.name == wanted.name and (is_blank or line.text.ends_with(" {spelling}"))
  is_wrong_form = wanted.form is not none and not has_form
  is_wrong_name = wanted.name is not none and not has_name
  if line.used == wanted and not is_wrong_form and not is_wrong_name { return :agrees }
  if line.is_deliberate { return :deliberate }
  if is_wrong_form { :wrong_form } else if is_wrong_name { :wrong_name } else { :no_rule }
}

test "subtitles are listed and judged by the guide's words, whatever changes those" (
  revisions: List<Revision>,
) {
  var series = small_series()
  add_rule(edit series, :anyone, :person(bob), since(1), form: vous, name: bobby)
  add_rule(edit series, :person(ann), :person(bob), since(3), form: tu)
  lines = [
    line_at(series, 0, form: vous, name: bobby),
    line_at(series, 1, form: vous, name: bobby),
    line_at(series, 2, name: bobby),
    line_at(series, 3, form: tu),
    line_at(series, 4, form: vous, name: bobby),
  ]
  series = edits.applied(series, :put_lines(lines.map(line => typed_out(series, line))))
  var last_seen = series.lines.map(line => model_answer(series, line))
  for revision in revisions {
    change = edit_of(series, revision) else continue
    series = edits.applied(series, change) catch _ { continue }
    series = series_file.read(series_file.write(series))
    if revision is :see(at) | :save(at, _) | :retype(at, _) {
      last_seen[at] = model_answer(series, series.lines[at])
    }

    waiting = looks.awaiting_a_look(series)
    for place, line in series.lines {
      expect waiting.has(line) == (model_answer(series, line) != last_seen[place])
      expect verdicts.verdict(series, line) == model_verdict(series, line)
    }
  }
}

test "a guide has every scene and pair of its episode, and no secret" (steps: List<Step>) {
  series = after_steps(steps)
  for episode in series.episodes {
    written = guide.guide(series, french, episode.id)
    expect written.scenes.size == series.scenes.count(scene => scene.episode == episode.id)
    expect written.scenes.all(scene => scene.entries.size == 2)
    expect has_episode_two_aired(series, episode.id)
      or not guide_text.text(series, written).contains("Prince")
  }
}

test "a series reads back from its file" (steps: List<Step>) {
  series = after_steps(steps)
  expect series_file.read(series_file.write(series)) == series
}
