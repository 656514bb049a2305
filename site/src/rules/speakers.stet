// Works out who says a file's new subtitle to whom, from its scene, its voice tag and the other
// languages.
import ./cues { Cue }
import ./identity { Pair }
import ./series { EpisodeId, LanguageId, PersonId, Series }
import ./spotting

// The pairs that are left, and the other languages that had a say in that.
pub data Guess { pairs: List<Pair> = [], languages: List<LanguageId> = [] }

spec fn is_on_screen(series: Series, episode: EpisodeId, cue: Cue, pair: Pair) -> Bool {
  series.time_on_screen(episode, cue.at) is some(time)
    and series.scenes[time].cast.has(pair.0)
    and series.scenes[time].cast.has(pair.1)
    and identity.can_meet_spec(series, pair.0, pair.1)
}

spec fn answers_to_spec(series: Series, who: PersonId, name: Str) -> Bool {
  series.person(who) is some(person)
    and (spotting.are_alike(name, person.label)
      or (person.wearer is some(id)
        and series.person(id) is some(wearer)
        and spotting.are_alike(name, wearer.label)))
}

// They have nothing logged at that second, or one of them has this pair there.
spec fn fits_other_languages(
  series: Series,
  language: LanguageId,
  episode: EpisodeId,
  cue: Cue,
  pair: Pair,
) -> Bool {
  spec others =
    series.lines.filter(it => it.language != language and (it.episode, it.at) == (episode, cue.at))
  others.is_empty() or any line in others { line.speaker == pair.0 and line.listener == pair.1 }
}

// Who could be speaking to whom: any two in the cue's scene.
pub fn pairs_for(series: Series, episode: EpisodeId, cue: Cue) -> List<Pair> {
  time = series.time_on_screen(episode, cue.at) else return []
  identity.pairs(series, series.scenes[time].cast)
}

// `is_alone` is whether the file has no other subtitle at that second.
pub fn guess(
  series: Series,
  language: LanguageId,
  episode: EpisodeId,
  cue: Cue,
  is_alone: Bool,
) -> Guess {
  // The pairs that are left are just those of the scene that fit the voice tag and the other
  // languages.
  claim every pair: Pair {
    result.pairs.has(pair)
      == (is_on_screen(series, episode, cue, pair)
        and (cue.voice is not some(name) or answers_to_spec(series, pair.0, name))
        and (not is_alone or fits_other_languages(series, language, episode, cue, pair)))
  }

  elsewhere = series.lines.filter(line => {
    is_alone and line.at == cue.at and line.episode == episode and line.language != language
  })

  pairs = pairs_for(series, episode, cue).filter(pair => {
    (elsewhere.is_empty() or elsewhere.any(line => (line.speaker, line.listener) == pair))
      and (cue.voice is not some(name) or answers_to(series, pair.0, name))
  })

  agreeing = elsewhere.filter(line => pairs.has((line.speaker, line.listener)))
  languages = series.languages.map(it => it.id).filter(id => agreeing.any(it => it.language == id))
  Guess { pairs, languages }
}

// A disguise answers to its wearer's working name too.
fn answers_to(series: Series, who: PersonId, name: Str) -> Bool {
  is_called(series, who, name)
    or is_called(series, series.person(who)?.wearer else return false, name)
}

fn is_called(series: Series, who: PersonId, name: Str) -> Bool {
  series.person(who) is some(person) and spotting.are_alike(name, person.label)
}
