// A plain model of a subtitle's verdict, and of which subtitles need another look. It takes the
// guide's answers from advice_model.tests, and shares none of the code that it checks.
import random
import ./address { Exchange }
import ./advice_model {
  character_of, has_been_told, is_secret_disguise, model_advice, model_entries,
}
import ./cues { Cue }
import ./edits
import ./file_check
import ./helpers { small_series }
import ./looks
import ./random_edits { empty_series, random_edit, random_series, words_for }
import ./series { Address, Line, LineId, Series }
import ./series_file
import ./small_edits { Step, WordStep, after_step, edit_of, with_subtitles }
import ./verdicts { Verdict }

// It's none if no scene has started yet.
fn model_expected(series: Series, line: Line) -> Address? {
  scene = try series.scenes
    .filter(it => it.episode == line.episode and it.starts <= line.at)
    .max_by(it => it.starts)
  time = try series.scenes.find(scene)
  var said = model_advice(series, Exchange {
    language: line.language,
    time,
    speaker: line.speaker,
    listener: line.listener,
  })

  if line.used.form is none { said.form = none }
  if line.used.name is none { said.name = none }
  said
}

pub fn model_answer(series: Series, line: Line) -> (Address, List<Text>) {
  said = model_expected(series, line) else Address {}
  (said, words_for(series, line.language, said))
}

// A text here is blank, or else it has the words that the subtitle used when it was typed.
fn has_words_for(series: Series, line: Line, part: Address) -> Bool {
  said = line.text.words().list()
  line.text.is_empty() or words_for(series, line.language, part).all(it => said.has(it))
}

pub fn shows_two_forms(series: Series, line: Line) -> Bool {
  forms = series.languages.filter(it => it.id == line.language).flat_map(it => it.forms)
  forms.count(form => line.text.contains(form.word)) >= 2
}

// The only harmless phrase that a text here can have is a name's original, in capitals.
pub fn shows_a_secret(series: Series, line: Line) -> Bool {
  aired = series.episodes[..(series.episodes.find_where(it => it.id == line.episode) else -1) + 1]
  series.names.any(name => {
    is_told = name.revealed == :known or aired.any(it => name.revealed == :episode(it.id))
    harmless = name.harmless.get(line.language) else []
    spellings = words_for(series, line.language, Address { name: name.id }) + [name.text]
    not is_told
      and spellings.any(it => line.text.contains(it) and not harmless.has(it.upper_ascii()))
  })
}

pub fn model_verdict(series: Series, line: Line) -> Verdict {
  if shows_a_secret(series, line) { return :spoiler }
  for name in series.names.filter(it => it.id == line.used.name) {
    is_wearers = name.owner == :person(character_of(series, line.listener))
    if not has_been_told(series, name.revealed, line.episode) { return :spoiler }
    if is_wearers and is_secret_disguise(series, line.listener, line.episode) { return :spoiler }
  }

  wanted = model_expected(series, line) else return :no_scene
  has_form =
    line.used.form == wanted.form and has_words_for(series, line, Address { form: wanted.form })
  has_name =
    line.used.name == wanted.name and has_words_for(series, line, Address { name: wanted.name })
  is_mixed = line.used.form is none and shows_two_forms(series, line)
  if line.used == Address {} and not is_mixed { return :no_rule }
  if has_form and has_name and not is_mixed { return :agrees }
  if line.is_deliberate { return :deliberate }
  if wanted.form is not none and not has_form { return :wrong_form }
  if wanted.name is not none and not has_name { return :wrong_name }
  if is_mixed { :two_forms } else { :no_rule }
}

test "after any edit, the subtitles are listed and judged as the model says" (seed: u32) {
  set_time_limit(120s)
  var rng = random.new(seed), series = empty_series()
  var last_seen = Map<LineId, (Address, List<Text>)>()
  for step in 0..300 {
    change = random_edit(edit rng, series)
    series = edits.applied(series, change) catch _ { continue }
    if step % 25 == 0 { series = series_file.read(series_file.write(series)) }
    looked_at: List<LineId> = match change {
      :put_lines(lines) => lines.map(it => it.id)
      :revise(revision) => revision.saved.map(it => it.id)
      :mark_seen(ids) => ids
      else => []
    }

    waiting = looks.awaiting_a_look(series)
    for line in series.lines {
      if looked_at.has(line.id) { last_seen[line.id] = model_answer(series, line) }
      expect waiting.has(line) == (last_seen.get(line.id) != model_answer(series, line))
      expect verdicts.verdict(series, line) == model_verdict(series, line)
    }
  }
}

test "just the subtitles whose answer has changed since they were logged need another look" (
  steps: List<Step>,
) {
  var series = small_series(), when_logged = List<Address?>()
  for step in steps {
    series = after_step(series, step)
    for line in series.lines[when_logged.size..] { when_logged.push(model_expected(series, line)) }
    expect looks.awaiting_a_look(series)
      == series.lines.filter(line => model_expected(series, line) != when_logged[Int(line.id)])
  }
}

test "subtitles are listed and judged by the guide's words, whatever changes those" (
  steps: List<WordStep>,
) {
  var series = with_subtitles()
  var last_seen = series.lines.map(line => model_answer(series, line))
  for step in steps {
    change = edit_of(series, step) else continue
    series = edits.applied(series, change) catch _ { continue }
    series = series_file.read(series_file.write(series))
    if step is :see(at) | :save(at, _) | :retype(at, _) {
      last_seen[at] = model_answer(series, series.lines[at])
    }

    waiting = looks.awaiting_a_look(series)
    for place, line in series.lines {
      expect waiting.has(line) == (model_answer(series, line) != last_seen[place])
      expect verdicts.verdict(series, line) == model_verdict(series, line)
    }
  }
}

test "a subtitle in the guide's own words agrees, though names share their spellings" (seed: u32) {
  var series = random_series(seed)
  for edit name in series.names {
    (name.text, name.spellings) = ("Name{Int(name.id) % 2}", Map())
  }

  language = series.languages[0]
  for episode in series.episodes {
    for exchange in model_entries(series, language.id, episode.id) {
      said = words_for(series, language.id, model_advice(series, exchange))
      if said.is_empty() { continue }
      cue = Cue { at: series.scenes[exchange.time].starts, text: said.join(", ") }
      pair = (exchange.speaker, exchange.listener)
      line = file_check.line_from(series, language, episode.id, cue, pair, LineId(99))
      expect verdicts.can_be_logged(series, line) and verdicts.verdict(series, line) == :agrees
    }
  }
}
