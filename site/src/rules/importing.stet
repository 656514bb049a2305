// Turns the cues of a subtitle file into subtitles to log, once someone has said who is speaking.
import ./cues { Cue }
import ./identity
import ./series { Address, EpisodeId, Language, Line, LineId, PersonId, Series }
import ./spotting

// The cues that address someone, and that haven't been logged already.
pub fn worth_logging(
  series: Series,
  language: Language,
  episode: EpisodeId,
  found: [Cue],
) -> List<Cue> {
  logged = series.lines.filter(line => line.language == language.id and line.episode == episode)
  found.filter(cue => {
    is_new = logged.all(line => line.at != cue.at or line.text != cue.text)
    is_new and spotting.address_in(cue.text, language, series.names) != Address {}
  })
}

// Who could be speaking to whom: any two in the cue's scene.
pub fn pairs_for(series: Series, episode: EpisodeId, cue: Cue) -> List<(PersonId, PersonId)> {
  time = series.time_on_screen(episode, cue.at) else return []
  identity.pairs(series, series.scenes[time].cast)
}

// It's none if the cue has no form, and no name of this listener's.
pub fn line_from(
  series: Series,
  language: Language,
  episode: EpisodeId,
  cue: Cue,
  pair: (PersonId, PersonId),
  id: LineId,
) -> Line? {
  (speaker, listener) = pair
  used = spotting.address_in(cue.text, language, identity.names_heard_by(series, listener))
  if used == Address {} { return none }
  Line { id, language: language.id, episode, at: cue.at, speaker, listener, text: cue.text, used }
}
