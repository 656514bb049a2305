// A plain model of how any two people address each other, which plays the story from its beginning.
// It shares none of the code that it checks.
import ./address { Exchange, advice }
import ./random_edits { random_series }
import ./series {
  Address, EpisodeId, FormId, LanguageId, NameId, Party, Person, PersonId, Reveal, Rule, Series,
  Since,
}
import ./small_edits { Step, after_steps }

pub fn person_in(series: Series, id: PersonId) -> Person {
  series.people.first_where(it => it.id == id) else panic("nothing is left dangling")
}

pub fn character_of(series: Series, id: PersonId) -> PersonId {
  person_in(series, id).wearer else id
}

pub fn has_been_told(series: Series, revelation: Reveal, now: EpisodeId) -> Bool {
  var told: List<Reveal> = [:known]
  for episode in series.episodes {
    told.push(:episode(episode.id))
    if episode.id == now { break }
  }

  told.has(revelation)
}

pub fn is_secret_disguise(series: Series, id: PersonId, now: EpisodeId) -> Bool {
  not has_been_told(series, person_in(series, id).unmasked, now)
}

fn story_up_to(series: Series, time: Size) -> List<Since> {
  var past: List<Since> = [:start]
  for scene in series.scenes[..time + 1] { past.push(:scene(scene.id)) }
  past
}

fn seems_to_be(series: Series, time: Size, id: PersonId, viewer: PersonId) -> PersonId {
  if is_secret_disguise(series, id, series.scenes[time].episode) { return id }
  past = story_up_to(series, time)
  knowing = person_in(series, id).insights.filter(it => past.has(it.since)).map(it => it.who)
  if knowing.has(character_of(series, viewer)) { character_of(series, id) } else { id }
}

fn parties_of(series: Series, past: [Since], id: PersonId) -> List<Party> {
  var parties: List<Party> = [:person(id), :anyone]
  for group in series.groups {
    for member in group.members {
      has_left = member.until is some(end) and past.has(:scene(end))
      if member.who == id and past.has(member.since) and not has_left {
        parties.push(:group(group.id))
      }
    }
  }

  parties
}

// From the weakest kind of rule to the strongest, by how many people and groups it names.
const levels: List<(Int, Int)> = [(0, 0), (0, 1), (0, 2), (1, 0), (1, 1), (2, 0)]

fn level_of(rule: Rule) -> (Int, Int) {
  sides = [rule.speaker, rule.listener]
  (sides.count(it => it is :person(_)), sides.count(it => it is :group(_)))
}

// The forms and the names of the rules that tie for the lead, in the order that they were recorded.
pub data Leaders { forms: List<FormId> = [], names: List<NameId> = [] }

pub fn leaders(series: Series, exchange: Exchange, keeps_secrets: Bool = true) -> Leaders {
  (time, speaker, listener) = (exchange.time, exchange.speaker, exchange.listener)
  (past, now) = (story_up_to(series, time), series.scenes[time].episode)
  from = parties_of(series, past, seems_to_be(series, time, speaker, listener))
  to = parties_of(series, past, seems_to_be(series, time, listener, speaker))
  known = series.names.filter(
    it => to.has(it.owner) and (not keeps_secrets or has_been_told(series, it.revealed, now))
  )
  own = series.rules.filter(it => it.language == exchange.language and from.has(it.speaker))

  var found = Leaders {}
  for level in levels {
    for moment in past {
      tied = own.filter(it => level_of(it) == level and it.since == moment)
      forms = tied.filter(it => to.has(it.listener)).filter_map(it => it.form)
      names = tied
        .filter(it => to.has(it.listener) and known.any(name => name.id == it.name))
        .filter_map(it => it.name)
      if not forms.is_empty() { found.forms = forms }
      if not names.is_empty() { found.names = names }
    }
  }

  found
}

pub fn model_advice(series: Series, exchange: Exchange) -> Address {
  found = leaders(series, exchange)
  Address { form: found.forms.last(), name: found.names.last() }
}

// Each two people of each scene, as the scenes air.
pub fn model_entries(series: Series, language: LanguageId, episode: EpisodeId) -> List<Exchange> {
  var found = List<Exchange>()
  for scene in series.scenes.filter(it => it.episode == episode).sorted_by(it => it.starts) {
    time = series.scenes.find(scene) else panic("it came from that list")
    for at, one in scene.cast {
      for other in scene.cast[at + 1..] {
        if character_of(series, one) == character_of(series, other) { continue }
        found.push(Exchange { language, time, speaker: one, listener: other })
        found.push(Exchange { language, time, speaker: other, listener: one })
      }
    }
  }

  found
}

fn expect_the_models_answers(series: Series) {
  for language in series.languages {
    for time in 0..series.scenes.size {
      for speaker in series.people.map(it => it.id) {
        for listener in series.people.map(it => it.id) {
          exchange = Exchange { language: language.id, time, speaker, listener }
          expect advice(series, exchange) == model_advice(series, exchange)
        }
      }
    }
  }
}

test "any two people get the model's answer, in every scene and language" (seed: u32) {
  expect_the_models_answers(random_series(seed))
}

test "any two people get the model's answer, after any steps in the small series" (
  steps: List<Step>,
) {
  expect_the_models_answers(after_steps(steps))
}
