// A plain model of a guide's file: its entries, its warnings, its list to fix and the secrets that
// it keeps. It takes the answers from advice_model.tests and the verdicts from verdict_model.tests.
import random
import ./address { Exchange }
import ./advice_model {
  character_of, has_been_told, is_secret_disguise, leaders, model_advice, model_entries, person_in,
}
import ./giveaways { giveaways }
import ./guide
import ./guide_text
import ./helpers { episode_two, french }
import ./random_edits { gossip, random_series, words_for }
import ./remarks
import ./series { Address, EpisodeId, Insight, Line, LineId, Name, PersonId, Series }
import ./small_edits { Step, after_steps }
import ./verdict_model { model_answer, model_verdict }

fn spellings_of(series: Series, is_wanted: fn(Name) -> Bool) -> List<Text> {
  series.names.filter(it => is_wanted(it)).flat_map(it => it.spellings.values() + [it.text])
}

fn names_person(series: Series, text: Str, id: PersonId) -> Bool {
  own = spellings_of(series, it => it.owner == :person(id)) + [person_in(series, id).label]
  own.any(word => text.lower_ascii().contains(word.lower_ascii()))
}

// Read along with those `beside` it, the text has a secret disguise and its wearer in another
// guise.
fn links_a_wearer(series: Series, text: Str, beside: [PersonId], now: EpisodeId) -> Bool {
  about =
    series.people.map(it => it.id).filter(id => beside.has(id) or names_person(series, text, id))
  about.any(disguise => {
    is_secret_disguise(series, disguise, now)
      and about.count(id => character_of(series, id) == character_of(series, disguise)) > 1
  })
}

fn has_a_secret(series: Series, text: Str, beside: [PersonId], now: EpisodeId) -> Bool {
  secrets = spellings_of(series, it => not has_been_told(series, it.revealed, now))
  secrets.any(secret => text.contains(secret)) or links_a_wearer(series, text, beside, now)
}

// What's said of the name that they'd use if every name had been revealed.
fn model_held_back(series: Series, exchange: Exchange) -> Text? {
  id = try leaders(series, exchange, keeps_secrets: false).names.last()
  if model_advice(series, exchange).name == id { return none }
  name = try series.names.first_where(it => it.id == id)
  for place, episode in series.episodes {
    if has_been_told(series, name.revealed, episode.id) {
      return "Another name is held back until episode {place + 1}."
    }
  }

  "Another name is held back, as no episode reveals it yet."
}

test "a guide's file has the model's answers and warnings, and none of its secrets" (seed: u32) {
  set_time_limit(120s)
  series = random_series(seed)
  language = series.languages[0].id
  for episode in series.episodes {
    text = guide_text.text(series, guide.guide(series, language, episode.id))
    secrets = spellings_of(series, it => not has_been_told(series, it.revealed, episode.id))
    expect secrets.all(secret => not text.contains(secret))

    new_names = series.names.filter(it => it.revealed == :episode(episode.id))
    expect text.lines().filter_map(it => it.cut_text(" can be called ").1).join(" ")
      == new_names.map(it => "{words_for(series, language, Address { name: it.id })[0]}.").join(" ")

    // Each block is the line of a scene's entry, with its notes. The list to fix has its own test.
    var blocks = List<List<Text>>()
    for line in text.cut_text("\nTo fix\n").0.lines() {
      if line.starts_with("      ") {
        blocks[blocks.size - 1].push(line.trim())
      } else if line.starts_with("  ") {
        blocks.push([line.trim()])
      }
    }

    wanted = model_entries(series, language, episode.id)
    expect blocks.size == wanted.size
    for at, exchange in wanted {
      (heading, notes) = (blocks[at][0], blocks[at][1..])
      said = words_for(series, language, model_advice(series, exchange))
      (speaker, listener) =
        (person_in(series, exchange.speaker), person_in(series, exchange.listener))
      expect heading.cut_text(" (last time: ").0
        == "{speaker.label} → {listener.label}: {if said.is_empty() { "no rule" } else { said.join(", ") }}"

      tied = leaders(series, exchange)
      expect notes.any(it => it.contains("disagree on the form")) == (Set.of(tied.forms).size > 1)
      expect notes.any(it => it.contains("disagree on the name")) == (Set.of(tied.names).size > 1)

      expect notes.first_where(it => it.contains("held back")) == model_held_back(series, exchange)

      for line in blocks[at] {
        expect not links_a_wearer(series, line, [speaker.id, listener.id], episode.id)
      }
    }
  }
}

test "a guide has every scene and pair of its episode, and no secret" (steps: List<Step>) {
  series = after_steps(steps)
  for episode in series.episodes {
    written = guide.guide(series, french, episode.id)
    expect written.scenes.size == series.scenes.count(scene => scene.episode == episode.id)
    expect written.scenes.all(scene => scene.entries.size == 2)
    expect has_been_told(series, :episode(episode_two), episode.id)
      or not guide_text.text(series, written).contains("Prince")
  }
}

// A subtitle's lines in a guide's file, or none if it isn't to fix.
fn model_fix(series: Series, line: Line) -> List<Text> {
  verdict = model_verdict(series, line)
  if verdict is not :spoiler | :wrong_form | :wrong_name | :two_forms { return [] }
  (speaker, listener) = (person_in(series, line.speaker), person_in(series, line.listener))
  time = "{(line.at / 60).zero_pad(2)}:{(line.at % 60).zero_pad(2)}"
  pair = [speaker.id, listener.id]
  started = series.scenes.filter(it => it.episode == line.episode and it.starts <= line.at)
  cast = started.max_by(it => it.starts)?.cast else []
  for absent in pair.filter(id => not cast.has(id)) {
    for present in cast.filter(id => character_of(series, id) == character_of(series, absent)) {
      if [absent, present].any(id => is_secret_disguise(series, id, line.episode)) {
        return ["  {time}  {verdict.label}"]
      }
    }
  }

  var lines: List<Text> = ["  {time}  {speaker.label} → {listener.label}: {verdict.label}"]
  if verdict == :spoiler {
    sentence = remarks.remark(series, line)
    if not has_a_secret(series, sentence, pair, line.episode) { lines.push("      {sentence}") }
    return lines
  }

  if line.text != "" and not has_a_secret(series, line.text, pair, line.episode) {
    lines.push("      “{line.text}”")
  }

  if verdict == :two_forms {
    lines.push("      {remarks.remark(series, line).cut_text(" Pick its form").0}")
  } else {
    lines.push("      The guide says {model_answer(series, line).1.join(", ")}.")
  }

  lines
}

test "a guide's file ends with the model's subtitles to fix, and none of its secrets" (seed: u32) {
  set_time_limit(120s)
  var rng = random.new(seed), series = random_series(seed)

  // Copies share their seconds, and gossip about someone.
  for line in copy series.lines {
    text = if line.text == "" { "" } else { "{line.text} Person{rng.below(7)}" }
    id = LineId(Int(line.id) + 100)
    series.lines.insert(rng.below(series.lines.size), Line { ..line, id, text })
  }

  for language in series.languages {
    for episode in series.episodes {
      own = series.lines.filter(it => it.language == language.id and it.episode == episode.id)
      var wanted = ""
      for second in 0..=70 {
        for line in own.filter(it => it.at == second) {
          for shown in model_fix(series, line) { wanted.add("{shown}\n") }
        }
      }

      bare = Series { ..series, lines: [] }
      scenes = guide_text.text(bare, guide.guide(bare, language.id, episode.id))
      text = guide_text.text(series, guide.guide(series, language.id, episode.id))
      expect text == if wanted == "" { scenes } else { "{scenes}\nTo fix\n{wanted}" }
      secrets = spellings_of(series, it => not has_been_told(series, it.revealed, episode.id))
      expect secrets.all(secret => not text.contains(secret))
    }
  }
}

test "a guide has a scene's number in place of its title just when that has a secret" (seed: u32) {
  series = random_series(seed)
  for episode in series.episodes {
    text = guide_text.text(series, guide.guide(series, series.languages[0].id, episode.id))
    headings = text.lines().filter(line => line.starts_with("00:")).map(it => it.cut_text(" [").0)
    scenes = series.scenes.filter(it => it.episode == episode.id).sorted_by(it => it.starts)
    expect headings.size == scenes.size
    for at, scene in scenes {
      is_held_back = has_a_secret(series, scene.title, scene.cast, episode.id)
      expect headings[at]
        == "00:{scene.starts}  {if is_held_back { "Scene {at + 1}" } else { scene.title }}"
    }
  }
}

test "the editor is warned of just the working names and titles that leak in a guide" (seed: u32) {
  set_time_limit(120s)
  var rng = random.new(seed), series = random_series(seed)

  // The brackets tell each of these from any other text in a guide.
  series.title = "[{gossip(edit rng)}]"
  for edit episode in series.episodes {
    episode.title = "[Part{Int(episode.id)} {gossip(edit rng)}]"
  }

  for edit group in series.groups { group.label = "[{group.label} {gossip(edit rng)}]" }
  for edit person in series.people { person.label = "[{person.label} Name{rng.below(12)}a]" }

  labels = series.people.map(it => it.label) + series.groups.map(it => it.label)
  typed = labels + series.episodes.map(it => it.title) + [series.title]
  for episode in series.episodes {
    written = guide.guide(series, series.languages[0].id, episode.id)
    text = guide_text.text(series, written)
    leaking = typed.filter(it => text.contains(it) and has_a_secret(series, it, [], episode.id))
    expect giveaways(series, written).sorted() == leaking.sorted()
  }
}

test "until a disguise is unmasked, who has seen through it changes nothing in a guide" (
  seed: u32,
) {
  set_time_limit(120s)
  series = random_series(seed)
  language = series.languages[0].id
  characters = series.people.filter(it => it.wearer is none).map(it => it.id)
  for episode in series.episodes {
    text = guide_text.text(series, guide.guide(series, language, episode.id))
    for knowing in [[], characters] {
      var other = copy series
      for edit person in other.people {
        if not is_secret_disguise(series, person.id, episode.id) { continue }
        person.insights =
          knowing.filter(who => who != person.wearer).map(who => Insight { who, since: :start })
      }

      expect guide_text.text(other, guide.guide(other, language, episode.id)) == text
    }
  }
}
