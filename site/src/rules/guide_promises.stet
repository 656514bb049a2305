// What `guide` claims of each of its scenes. Nothing here runs.
import ./address { Exchange, advice }
import ./chronology { Airing, airs_by }
import ./guide { Entry, SceneGuide }
import ./identity { can_meet_spec }
import ./precedence_promises { has_aired_spec, is_masked_spec }
import ./secrecy_promises { has_fit_notes }
import ./series { Address, EpisodeId, LanguageId, PersonId, Scene, Series }

// It's a scene of the episode, with an entry for each two people in it, both ways, and no others.
pub spec fn is_full(
  series: Series,
  language: LanguageId,
  episode: EpisodeId,
  part: SceneGuide,
) -> Bool {
  opaque

  (time, scene) = (part.airing.time, part.airing.scene)
  series.scenes.get(time) == scene
    and scene.episode == episode
    and (every speaker in scene.cast {
      every listener in scene.cast {
        not can_meet_spec(series, speaker, listener)
          or part.entries.any(it => it.exchange == Exchange { language, time, speaker, listener })
      }
    })
    and every entry in part.entries {
      entry.exchange.language == language
        and entry.exchange.time == time
        and are_on_screen(scene, entry.exchange)
        and can_meet_spec(series, entry.exchange.speaker, entry.exchange.listener)
        and is_right(series, scene, entry)
    }
}

// The entry gives the advice for its two people, and no part of it tells a secret.
pub spec fn is_right(series: Series, scene: Scene, entry: Entry) -> Bool {
  opaque

  entry.address == advice(series, entry.exchange)
    and is_spoiler_free(series, scene.episode, entry.exchange.listener, entry.address)
    and (entry.was is not some(was) or is_last_time(series, scene, entry, was))
    and has_fit_notes(series, scene, entry.exchange, entry.notes)
}

// It's a different answer for the same two people, from a scene of theirs that has aired by now.
// A sound series has every scene's episode.
spec fn is_last_time(series: Series, scene: Scene, entry: Entry, was: Address) -> Bool {
  was != entry.address
    and (series.episode_place(scene.episode) is none
      or is_spoiler_free(series, scene.episode, entry.exchange.listener, was))
    and any time, meeting in series.scenes {
      airs_by(series, meeting, scene)
        and are_on_screen(meeting, entry.exchange)
        and was == advice(series, Exchange { ..entry.exchange, time })
    }
}

pub spec fn looks_back(series: Series, aired: [Airing], part: SceneGuide) -> Bool {
  any at, airing in aired {
    airing == part.airing and part.entries.all(it => recalls(series, aired[..at], it))
  }
}

// "Last time" is the answer in the last of these scenes of the present that has both people. It's
// given just when it differs.
pub spec fn recalls(series: Series, earlier: [Airing], entry: Entry) -> Bool {
  meeting = earlier.last_where(
    it => it.tense == :present and are_on_screen(it.scene, entry.exchange)
  ) else return entry.was is none
  was = advice(series, Exchange { ..entry.exchange, time: meeting.time })
  entry.was == if was == entry.address { none } else { some(was) }
}

spec fn are_on_screen(scene: Scene, exchange: Exchange) -> Bool {
  scene.cast.has(exchange.speaker) and scene.cast.has(exchange.listener)
}

pub spec fn is_before(series: Series, airing: Airing, scene: Scene) -> Bool {
  series.scenes.get(airing.time) == airing.scene and airs_by(series, airing.scene, scene)
}

// The name has been revealed. If the listener is still masked, it's no other person's.
pub spec fn is_spoiler_free(
  series: Series,
  episode: EpisodeId,
  listener: PersonId,
  said: Address,
) -> Bool {
  said.name is not some(id)
    or (series.name(id) is some(name)
      and has_aired_spec(series, name.revealed, episode)
      and (not is_masked_spec(series, listener, episode)
        or name.owner is not :person(owner)
        or owner == listener))
}
