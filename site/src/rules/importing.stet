// Turns the cues of a subtitle file into subtitles to log, once someone has said who is speaking.
import ./checking
import ./cues { Cue }
import ./series { Address, EpisodeId, Language, Line, LineId, PersonId, Series }
import ./spotting

spec fn is_logged(series: Series, language: Language, episode: EpisodeId, cue: Cue) -> Bool {
  any line in series.lines {
    line.language == language.id
      and line.episode == episode
      and line.at == cue.at
      and line.text == cue.text
  }
}

spec fn gives_secret_away(
  series: Series,
  language: Language,
  episode: EpisodeId,
  cue: Cue,
) -> Bool {
  checking.name_let_slip(series, language.id, episode, cue.text) is not none
}

// The cues that address someone or give a secret away, and that haven't been logged already.
pub fn worth_logging(
  series: Series,
  language: Language,
  episode: EpisodeId,
  found: [Cue],
) -> List<Cue> {
  // A spoiler is never passed over. If it isn't here, it's in `logged_spoilers`.
  claim every cue in found {
    if gives_secret_away(series, language, episode, cue) {
      result.has(cue) != is_logged(series, language, episode, cue)
    }
  }

  // Nor is a new cue with two forms.
  claim every cue in found {
    if spotting.has_two_forms(cue.text, language) {
      result.has(cue) != is_logged(series, language, episode, cue)
    }
  }

  logged = lines_of(series, language, episode)
  found.filter(cue => {
    is_new = logged.all(line => not is_same(line, cue))
    is_new
      and (checking.address_in(series, language, episode, cue.text, series.names) != Address {}
        or spotting.forms_in(cue.text, language).size >= 2
        or checking.name_let_slip(series, language.id, episode, cue.text) is not none)
  })
}

// The spoilers among the cues that have been logged already, as they were logged.
pub fn logged_spoilers(
  series: Series,
  language: Language,
  episode: EpisodeId,
  found: [Cue],
) -> List<Line> {
  claim every cue in found {
    if gives_secret_away(series, language, episode, cue)
        and is_logged(series, language, episode, cue) {
      result.any(line => line.at == cue.at and line.text == cue.text)
    }
  }

  spoilers = lines_of(series, language, episode)
    .filter(line => checking.spoiled_name(series, line) is not none)
  found.filter_map(cue => spoilers.first_where(line => is_same(line, cue)))
}

fn lines_of(series: Series, language: Language, episode: EpisodeId) -> List<Line> {
  series.lines.filter(line => line.language == language.id and line.episode == episode)
}

fn is_same(line: Line, cue: Cue) -> Bool { line.at == cue.at and line.text == cue.text }

// It's none if the cue has no sign of a form, and no name of this listener's.
pub fn line_from(
  series: Series,
  language: Language,
  episode: EpisodeId,
  cue: Cue,
  pair: (PersonId, PersonId),
  id: LineId,
) -> Line? {
  (speaker, listener) = pair
  var line = Line {
    id,
    language: language.id,
    episode,
    at: cue.at,
    speaker,
    listener,
    text: cue.text,
    used: Address {},
  }

  line.used = checking.spotted(series, language, line)
  if checking.can_be_logged(series, line) { line } else { none }
}
