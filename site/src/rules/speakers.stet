// Works out who says a file's new subtitle to whom, from its scene, its voice tag and the other
// languages.
import ./cues { Cue }
import ./identity
import ./series { EpisodeId, LanguageId, PersonId, Series }
import ./spotting

pub type Pair = (PersonId, PersonId)

// The pairs that are left, and the other languages that had a say in that.
pub data Guess { pairs: List<Pair> = [], languages: List<LanguageId> = [] }

// Who could be speaking to whom: any two in the cue's scene.
pub fn pairs_for(series: Series, episode: EpisodeId, cue: Cue) -> List<Pair> {
  time = series.time_on_screen(episode, cue.at) else return []
  identity.pairs(series, series.scenes[time].cast)
}

// `is_alone` is whether the file has no other subtitle at that second.
pub fn guess(
  series: Series,
  language: LanguageId,
  episode: EpisodeId,
  cue: Cue,
  is_alone: Bool,
) -> Guess {
  elsewhere = series.lines.filter(line => {
    is_alone and line.at == cue.at and line.episode == episode and line.language != language
  })

  pairs = pairs_for(series, episode, cue).filter(pair => {
    (elsewhere.is_empty() or elsewhere.any(line => (line.speaker, line.listener) == pair))
      and (cue.voice is not some(name) or answers_to(series, pair.0, name))
  })

  agreeing = elsewhere.filter(line => pairs.has((line.speaker, line.listener)))
  languages = series.languages.map(it => it.id).filter(id => agreeing.any(it => it.language == id))
  Guess { pairs, languages }
}

// A disguise answers to its wearer's working name too.
fn answers_to(series: Series, who: PersonId, name: Str) -> Bool {
  is_called(series, who, name)
    or is_called(series, series.person(who)?.wearer else return false, name)
}

fn is_called(series: Series, who: PersonId, name: Str) -> Bool {
  series.person(who) is some(person) and spotting.are_alike(name, person.label)
}
