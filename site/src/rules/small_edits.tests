// Edits to the small series of helpers.tests. They have so few choices that rules often meet, and a
// list of them that fails is shrunk. The models are tried on these and on random_edits.tests.
import ./edits { Edit }
import ./helpers {
  add_rule, ann, bob, bobby, brother, cat, crew, episode_two, french, german, line_at, monk, prince,
  scene_at, since, small_series, tu, vous,
}
import ./random_edits { words_for }
import ./series { Address, Line, LineId, Party, Person, Rule, RuleId, Series }

pub type Time = Int where 0 <= it <= 4
pub type Who = Int where 0 <= it <= 3
pub type Side = Int where 0 <= it <= 5
pub type Said = Int where 0 <= it <= 5

pub type Step =
  | rule(speaker: Side, listener: Side, from: Time?, said: Said)
  | move_rule(which: Who, to: Time)
  | move_scene(which: Time, before: Time)
  | air_last(which: Who)
  | keep_monk_secret
  | log(time: Time, speaker: Who, listener: Who, said: Said)

const people = [ann, bob, cat, monk]

const sides: List<Party> = [
  :anyone,
  :group(crew),
  :person(bob),
  :person(ann),
  :person(cat),
  :person(monk),
]

const sayings = [
  Address { form: tu },
  Address { form: vous },
  Address { name: prince },
  Address { form: tu, name: bobby },
  Address { form: vous, name: prince },
  Address { name: brother },
]

fn edit_for(series: Series, step: Step) -> Edit? {
  match step {
    :rule(speaker, listener, from, said) => :put_rule(Rule {
      id: RuleId(series.rules.size),
      language: french,
      speaker: sides[speaker],
      listener: sides[listener],
      since: from.map(time => since(time)) else :start,
      form: sayings[said].form,
      name: sayings[said].name,
    })
    :move_rule(which, to) => :put_rule(Rule { ..try series.rules.get(which), since: since(to) })
    :move_scene(which, before) => :put_scene(series.scenes[which], :before(scene_at(before)))
    :keep_monk_secret => :put_person(Person { ..series.people[3], unmasked: :episode(episode_two) })
    :air_last(which) => :put_episode(try series.episodes.get(which), none)
    :log(time, speaker, listener, said) => :put_lines([
      Line {
        ..line_at(series, time),
        id: LineId(series.lines.size),
        speaker: people[speaker],
        listener: people[listener],
        used: sayings[said],
      },
    ])
  }
}

// A step that's refused is skipped, as it would be on the page.
pub fn after_step(series: Series, step: Step) -> Series {
  edits.applied(series, edit_for(series, step) else return series) catch _ { series }
}

pub fn after_steps(steps: [Step]) -> Series {
  var series = small_series()
  for step in steps { series = after_step(series, step) }
  series
}

pub type Choice = Int where 0 <= it <= 2

// What can happen to the words of the guide and of Ann's subtitles, besides any other step.
pub type WordStep =
  | step(Step)
  | respell(name: Choice, place: Choice, spelling: Choice)
  | reword(is_formal: Bool, word: Choice)
  | see(Time)
  | save(Time, is_deliberate: Bool)
  | retype(Time, is_blank: Bool)

fn typed_out(series: Series, line: Line) -> Line {
  word = words_for(series, french, Address { form: line.used.form }).join("")
  spelling = words_for(series, french, Address { name: line.used.name }).join("")
  Line { ..line, text: "{word} {spelling}" }
}

// Ann has a subtitle at each time, in the words of the guide.
pub fn with_subtitles() -> Series {
  var series = small_series()
  add_rule(edit series, :anyone, :person(bob), since(1), form: vous, name: bobby)
  add_rule(edit series, :person(ann), :person(bob), since(3), form: tu)
  lines = [
    line_at(series, 0, form: vous, name: bobby),
    line_at(series, 1, form: vous, name: bobby),
    line_at(series, 2, name: bobby),
    line_at(series, 3, form: tu),
    line_at(series, 4, form: vous, name: bobby),
  ]
  edits.applied(series, :put_lines(lines.map(line => typed_out(series, line))))
}

pub fn edit_of(series: Series, word_step: WordStep) -> Edit? {
  match word_step {
    :step(:log(..)) => none
    :step(step) => edit_for(series, step)
    :respell(which, place, spelling) => {
      var name = series.names[which]
      text = "{["Bobby", "Prince", "Brother"][which]}{["", "o", "a"][spelling]}"
      if place == 0 { name.text = text } else { name.spellings[[french, german][place - 1]] = text }
      :put_name(name)
    }
    :reword(is_formal, word) => {
      var language = series.languages[0]
      language.forms[if is_formal { 1 } else { 0 }].word = ["tu", "vous", "thou"][word]
      :put_language(language)
    }
    :see(at) => :mark_seen([series.lines[at].id])
    :save(at, is_deliberate) => :put_lines([Line { ..series.lines[at], is_deliberate }])
    :retype(at, true) => :put_lines([Line { ..series.lines[at], text: "" }])
    :retype(at, false) => :put_lines([typed_out(series, series.lines[at])])
  }
}
