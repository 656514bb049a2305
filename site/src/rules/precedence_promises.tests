// The answers, the subtitles and the guides of series that random edits build, beside a plain model
// that plays the story from its beginning. It shares none of the code that it checks.
import random
import ./cues { Cue }
import ./edits
import ./file_check
import ./giveaways { giveaways }
import ./guide
import ./guide_text
import ./looks
import ./random_edits { empty_series, gossip, random_edit, words_for }
import ./remarks
import ./series { Address, FormId, Insight, Line, LineId, Name, NameId, Person, Since }
import ./series_file
import ./verdicts { Verdict }

fn person_in(series: Series, id: PersonId) -> Person {
  series.people.first_where(it => it.id == id) else panic("nothing is left dangling")
}

fn character_of(series: Series, id: PersonId) -> PersonId { person_in(series, id).wearer else id }

fn has_been_told(series: Series, revelation: Reveal, now: EpisodeId) -> Bool {
  var told: List<Reveal> = [:known]
  for episode in series.episodes {
    told.push(:episode(episode.id))
    if episode.id == now { break }
  }

  told.has(revelation)
}

fn is_secret_disguise(series: Series, id: PersonId, now: EpisodeId) -> Bool {
  not has_been_told(series, person_in(series, id).unmasked, now)
}

fn story_up_to(series: Series, time: Size) -> List<Since> {
  var past: List<Since> = [:start]
  for scene in series.scenes[..time + 1] { past.push(:scene(scene.id)) }
  past
}

fn seems_to_be(series: Series, time: Size, id: PersonId, viewer: PersonId) -> PersonId {
  if is_secret_disguise(series, id, series.scenes[time].episode) { return id }
  past = story_up_to(series, time)
  knowing = person_in(series, id).insights.filter(it => past.has(it.since)).map(it => it.who)
  if knowing.has(character_of(series, viewer)) { character_of(series, id) } else { id }
}

fn parties_of(series: Series, past: [Since], id: PersonId) -> List<Party> {
  var parties: List<Party> = [:person(id), :anyone]
  for group in series.groups {
    for member in group.members {
      has_left = member.until is some(end) and past.has(:scene(end))
      if member.who == id and past.has(member.since) and not has_left {
        parties.push(:group(group.id))
      }
    }
  }

  parties
}

// From the weakest kind of rule to the strongest, by how many people and groups it names.
const levels: List<(Int, Int)> = [(0, 0), (0, 1), (0, 2), (1, 0), (1, 1), (2, 0)]

fn level_of(rule: Rule) -> (Int, Int) {
  sides = [rule.speaker, rule.listener]
  (sides.count(it => it is :person(_)), sides.count(it => it is :group(_)))
}

// The forms and the names of the rules that tie for the lead, in the order that they were recorded.
data Leaders { forms: List<FormId> = [], names: List<NameId> = [] }

fn leaders(series: Series, exchange: Exchange, keeps_secrets: Bool = true) -> Leaders {
  (time, speaker, listener) = (exchange.time, exchange.speaker, exchange.listener)
  (past, now) = (story_up_to(series, time), series.scenes[time].episode)
  from = parties_of(series, past, seems_to_be(series, time, speaker, listener))
  to = parties_of(series, past, seems_to_be(series, time, listener, speaker))
  known = series.names.filter(
    it => to.has(it.owner) and (not keeps_secrets or has_been_told(series, it.revealed, now))
  )
  own = series.rules.filter(it => it.language == exchange.language and from.has(it.speaker))

  var found = Leaders {}
  for level in levels {
    for moment in past {
      tied = own.filter(it => level_of(it) == level and it.since == moment)
      forms = tied.filter(it => to.has(it.listener)).filter_map(it => it.form)
      names = tied
        .filter(it => to.has(it.listener) and known.any(name => name.id == it.name))
        .filter_map(it => it.name)
      if not forms.is_empty() { found.forms = forms }
      if not names.is_empty() { found.names = names }
    }
  }

  found
}

fn model_advice(series: Series, exchange: Exchange) -> Address {
  found = leaders(series, exchange)
  Address { form: found.forms.last(), name: found.names.last() }
}

fn random_series(seed: Int) -> Series {
  var rng = random.new(seed), series = empty_series()
  for _ in 0..300 {
    series = edits.applied(series, random_edit(edit rng, series)) catch _ { continue }
  }

  series
}

test "any two people get the model's answer, in every scene and language" (seed: u32) {
  series = random_series(seed)
  for language in series.languages {
    for time in 0..series.scenes.size {
      for speaker in series.people {
        for listener in series.people {
          exchange = Exchange {
            language: language.id,
            time,
            speaker: speaker.id,
            listener: listener.id,
          }

          expect advice(series, exchange) == model_advice(series, exchange)
        }
      }
    }
  }
}

// It's none if no scene has started yet.
fn model_expected(series: Series, line: Line) -> Address? {
  scene = try series.scenes
    .filter(it => it.episode == line.episode and it.starts <= line.at)
    .max_by(it => it.starts)
  time = try series.scenes.find(scene)
  var said = model_advice(series, Exchange {
    language: line.language,
    time,
    speaker: line.speaker,
    listener: line.listener,
  })

  if line.used.form is none { said.form = none }
  if line.used.name is none { said.name = none }
  said
}

fn model_answer(series: Series, line: Line) -> (Address, List<Text>) {
  said = model_expected(series, line) else Address {}
  (said, words_for(series, line.language, said))
}

// A text here is blank, or else it has the words that the subtitle used when it was typed.
fn has_words_for(series: Series, line: Line, part: Address) -> Bool {
  line.text.is_empty() or words_for(series, line.language, part).all(it => line.text.contains(it))
}

fn model_verdict(series: Series, line: Line) -> Verdict {
  if random_edits.shows_a_secret(series, line) { return :spoiler }
  for name in series.names.filter(it => it.id == line.used.name) {
    is_wearers = name.owner == :person(character_of(series, line.listener))
    if not has_been_told(series, name.revealed, line.episode) { return :spoiler }
    if is_wearers and is_secret_disguise(series, line.listener, line.episode) { return :spoiler }
  }

  wanted = model_expected(series, line) else return :no_scene
  has_form =
    line.used.form == wanted.form and has_words_for(series, line, Address { form: wanted.form })
  has_name =
    line.used.name == wanted.name and has_words_for(series, line, Address { name: wanted.name })
  is_mixed = line.used.form is none and random_edits.shows_two_forms(series, line)
  if line.used == Address {} and not is_mixed { return :no_rule }
  if has_form and has_name and not is_mixed { return :agrees }
  if line.is_deliberate { return :deliberate }
  if wanted.form is not none and not has_form { return :wrong_form }
  if wanted.name is not none and not has_name { return :wrong_name }
  if is_mixed { :two_forms } else { :no_rule }
}

test "after any edit, the subtitles are listed and judged as the model says" (seed: u32) {
  set_time_limit(120s)
  var rng = random.new(seed), series = empty_series()
  var last_seen = Map<LineId, (Address, List<Text>)>()
  for step in 0..300 {
    change = random_edit(edit rng, series)
    series = edits.applied(series, change) catch _ { continue }
    if step % 25 == 0 { series = series_file.read(series_file.write(series)) }
    looked_at: List<LineId> = match change {
      :put_lines(lines) => lines.map(it => it.id)
      :revise(revision) => revision.saved.map(it => it.id)
      :mark_seen(ids) => ids
      else => []
    }

    waiting = looks.awaiting_a_look(series)
    for line in series.lines {
      if looked_at.has(line.id) { last_seen[line.id] = model_answer(series, line) }
      expect waiting.has(line) == (last_seen.get(line.id) != model_answer(series, line))
      expect verdicts.verdict(series, line) == model_verdict(series, line)
    }
  }
}

fn spellings_of(series: Series, is_wanted: fn(Name) -> Bool) -> List<Text> {
  series.names.filter(it => is_wanted(it)).flat_map(it => it.spellings.values() + [it.text])
}

fn names_person(series: Series, text: Str, id: PersonId) -> Bool {
  own = spellings_of(series, it => it.owner == :person(id)) + [person_in(series, id).label]
  own.any(word => text.lower_ascii().contains(word.lower_ascii()))
}

// Read along with those `beside` it, the text has a secret disguise and its wearer in another
// guise.
fn links_a_wearer(series: Series, text: Str, beside: [PersonId], now: EpisodeId) -> Bool {
  about =
    series.people.map(it => it.id).filter(id => beside.has(id) or names_person(series, text, id))
  about.any(disguise => {
    is_secret_disguise(series, disguise, now)
      and about.count(id => character_of(series, id) == character_of(series, disguise)) > 1
  })
}

fn has_a_secret(series: Series, text: Str, beside: [PersonId], now: EpisodeId) -> Bool {
  secrets = spellings_of(series, it => not has_been_told(series, it.revealed, now))
  secrets.any(secret => text.contains(secret)) or links_a_wearer(series, text, beside, now)
}

// Each two people of each scene, as the scenes air.
fn model_entries(series: Series, language: LanguageId, episode: EpisodeId) -> List<Exchange> {
  var found = List<Exchange>()
  for scene in series.scenes.filter(it => it.episode == episode).sorted_by(it => it.starts) {
    time = series.scenes.find(scene) else panic("it came from that list")
    for at, one in scene.cast {
      for other in scene.cast[at + 1..] {
        if character_of(series, one) == character_of(series, other) { continue }
        found.push(Exchange { language, time, speaker: one, listener: other })
        found.push(Exchange { language, time, speaker: other, listener: one })
      }
    }
  }

  found
}

// What's said of the name that they'd use if every name had been revealed.
fn model_held_back(series: Series, exchange: Exchange) -> Text? {
  id = try leaders(series, exchange, keeps_secrets: false).names.last()
  if model_advice(series, exchange).name == id { return none }
  name = try series.names.first_where(it => it.id == id)
  for place, episode in series.episodes {
    if has_been_told(series, name.revealed, episode.id) {
      return "Another name is held back until episode {place + 1}."
    }
  }

  "Another name is held back, as no episode reveals it yet."
}

test "a guide's file has the model's answers and warnings, and none of its secrets" (seed: u32) {
  set_time_limit(120s)
  series = random_series(seed)
  language = series.languages[0].id
  for episode in series.episodes {
    text = guide_text.text(series, guide.guide(series, language, episode.id))
    secrets = spellings_of(series, it => not has_been_told(series, it.revealed, episode.id))
    expect secrets.all(secret => not text.contains(secret))

    new_names = series.names.filter(it => it.revealed == :episode(episode.id))
    expect text.lines().filter_map(it => it.cut_text(" can be called ").1).join(" ")
      == new_names.map(it => "{words_for(series, language, Address { name: it.id })[0]}.").join(" ")

    // Each block is the line of a scene's entry, with its notes. The list to fix has its own test.
    var blocks = List<List<Text>>()
    for line in text.cut_text("\nTo fix\n").0.lines() {
      if line.starts_with("      ") {
        blocks[blocks.size - 1].push(line.trim())
      } else if line.starts_with("  ") {
        blocks.push([line.trim()])
      }
    }

    wanted = model_entries(series, language, episode.id)
    expect blocks.size == wanted.size
    for at, exchange in wanted {
      (heading, notes) = (blocks[at][0], blocks[at][1..])
      said = words_for(series, language, model_advice(series, exchange))
      (speaker, listener) =
        (person_in(series, exchange.speaker), person_in(series, exchange.listener))
      expect heading.cut_text(" (last time: ").0
        == "{speaker.label} → {listener.label}: {if said.is_empty() { "no rule" } else { said.join(", ") }}"

      tied = leaders(series, exchange)
      expect notes.any(it => it.contains("disagree on the form")) == (Set.of(tied.forms).size > 1)
      expect notes.any(it => it.contains("disagree on the name")) == (Set.of(tied.names).size > 1)

      expect notes.first_where(it => it.contains("held back")) == model_held_back(series, exchange)

      for line in blocks[at] {
        expect not links_a_wearer(series, line, [speaker.id, listener.id], episode.id)
      }
    }
  }
}

// A subtitle's lines in a guide's file, or none if it isn't to fix.
fn model_fix(series: Series, line: Line) -> List<Text> {
  verdict = model_verdict(series, line)
  if verdict is not :spoiler | :wrong_form | :wrong_name | :two_forms { return [] }
  (speaker, listener) = (person_in(series, line.speaker), person_in(series, line.listener))
  time = "{(line.at / 60).zero_pad(2)}:{(line.at % 60).zero_pad(2)}"
  pair = [speaker.id, listener.id]
  started = series.scenes.filter(it => it.episode == line.episode and it.starts <= line.at)
  cast = started.max_by(it => it.starts)?.cast else []
  for absent in pair.filter(id => not cast.has(id)) {
    for present in cast.filter(id => character_of(series, id) == character_of(series, absent)) {
      if [absent, present].any(id => is_secret_disguise(series, id, line.episode)) {
        return ["  {time}  {verdict.label}"]
      }
    }
  }

  var lines: List<Text> = ["  {time}  {speaker.label} → {listener.label}: {verdict.label}"]
  if verdict == :spoiler {
    sentence = remarks.remark(series, line)
    if not has_a_secret(series, sentence, pair, line.episode) { lines.push("      {sentence}") }
    return lines
  }

  if line.text != "" and not has_a_secret(series, line.text, pair, line.episode) {
    lines.push("      “{line.text}”")
  }

  if verdict == :two_forms {
    lines.push("      {remarks.remark(series, line).cut_text(" Pick its form").0}")
  } else {
    lines.push("      The guide says {model_answer(series, line).1.join(", ")}.")
  }

  lines
}

test "a guide's file ends with the model's subtitles to fix, and none of its secrets" (seed: u32) {
  set_time_limit(120s)
  var rng = random.new(seed), series = random_series(seed)

  // Copies share their seconds, and gossip about someone.
  for line in copy series.lines {
    text = if line.text == "" { "" } else { "{line.text} Person{rng.below(7)}" }
    id = LineId(Int(line.id) + 100)
    series.lines.insert(rng.below(series.lines.size), Line { ..line, id, text })
  }

  for language in series.languages {
    for episode in series.episodes {
      own = series.lines.filter(it => it.language == language.id and it.episode == episode.id)
      var wanted = ""
      for second in 0..=70 {
        for line in own.filter(it => it.at == second) {
          for shown in model_fix(series, line) { wanted.add("{shown}\n") }
        }
      }

      bare = Series { ..series, lines: [] }
      scenes = guide_text.text(bare, guide.guide(bare, language.id, episode.id))
      text = guide_text.text(series, guide.guide(series, language.id, episode.id))
      expect text == if wanted == "" { scenes } else { "{scenes}\nTo fix\n{wanted}" }
      secrets = spellings_of(series, it => not has_been_told(series, it.revealed, episode.id))
      expect secrets.all(secret => not text.contains(secret))
    }
  }
}

test "a guide has a scene's number in place of its title just when that has a secret" (seed: u32) {
  series = random_series(seed)
  for episode in series.episodes {
    text = guide_text.text(series, guide.guide(series, series.languages[0].id, episode.id))
    headings = text.lines().filter(line => line.starts_with("00:")).map(it => it.cut_text(" [").0)
    scenes = series.scenes.filter(it => it.episode == episode.id).sorted_by(it => it.starts)
    expect headings.size == scenes.size
    for at, scene in scenes {
      is_held_back = has_a_secret(series, scene.title, scene.cast, episode.id)
      expect headings[at]
        == "00:{scene.starts}  {if is_held_back { "Scene {at + 1}" } else { scene.title }}"
    }
  }
}

test "the editor is warned of just the working names and titles that leak in a guide" (seed: u32) {
  set_time_limit(120s)
  var rng = random.new(seed), series = random_series(seed)

  // The brackets tell each of these from any other text in a guide.
  series.title = "[{gossip(edit rng)}]"
  for edit episode in series.episodes {
    episode.title = "[Part{Int(episode.id)} {gossip(edit rng)}]"
  }

  for edit group in series.groups { group.label = "[{group.label} {gossip(edit rng)}]" }
  for edit person in series.people { person.label = "[{person.label} Name{rng.below(12)}a]" }

  labels = series.people.map(it => it.label) + series.groups.map(it => it.label)
  typed = labels + series.episodes.map(it => it.title) + [series.title]
  for episode in series.episodes {
    written = guide.guide(series, series.languages[0].id, episode.id)
    text = guide_text.text(series, written)
    leaking = typed.filter(it => text.contains(it) and has_a_secret(series, it, [], episode.id))
    expect giveaways(series, written).sorted() == leaking.sorted()
  }
}

test "until a disguise is unmasked, who has seen through it changes nothing in a guide" (
  seed: u32,
) {
  set_time_limit(120s)
  series = random_series(seed)
  language = series.languages[0].id
  characters = series.people.filter(it => it.wearer is none).map(it => it.id)
  for episode in series.episodes {
    text = guide_text.text(series, guide.guide(series, language, episode.id))
    for knowing in [[], characters] {
      var other = copy series
      for edit person in other.people {
        if not is_secret_disguise(series, person.id, episode.id) { continue }
        person.insights =
          knowing.filter(who => who != person.wearer).map(who => Insight { who, since: :start })
      }

      expect guide_text.text(other, guide.guide(other, language, episode.id)) == text
    }
  }
}

test "a subtitle in the guide's own words agrees, though names share their spellings" (seed: u32) {
  var series = random_series(seed)
  for edit name in series.names {
    (name.text, name.spellings) = ("Name{Int(name.id) % 2}", Map())
  }

  language = series.languages[0]
  for episode in series.episodes {
    for exchange in model_entries(series, language.id, episode.id) {
      said = words_for(series, language.id, model_advice(series, exchange))
      if said.is_empty() { continue }
      cue = Cue { at: series.scenes[exchange.time].starts, text: said.join(", ") }
      pair = (exchange.speaker, exchange.listener)
      line = file_check.line_from(series, language, episode.id, cue, pair, LineId(99))
      expect verdicts.can_be_logged(series, line) and verdicts.verdict(series, line) == :agrees
    }
  }
}
