// The subtitles that a guide asks its translator to fix.
import ./checking { Verdict }
import ./guide { tells_a_secret }
import ./series { EpisodeId, LanguageId, Line, LineId, PersonId, Series }
import ./timecode { Timecode }

// It has the subtitle's words only in `notes`, and only if they're fit to show.
pub data Fix {
  key id: LineId,
  at: Timecode,
  speaker: PersonId,
  listener: PersonId,
  verdict: Verdict,
  notes: List<Text>,
}

pub fn to_fix(series: Series, language: LanguageId, episode: EpisodeId) -> List<Fix> {
  wrong = series.lines.filter(line => {
    line.language == language
      and line.episode == episode
      and checking.verdict(series, line).is_problem
  })

  wrong.sorted_by(line => line.at).map(line => fix_for(series, line))
}

fn fix_for(series: Series, line: Line) -> Fix {
  verdict = checking.verdict(series, line)
  pair = [line.speaker, line.listener]
  var notes = List<Text>()

  // A Spoiler's words may have its secret in a spelling that no search finds.
  quoted = "“{line.text}”"
  if not line.text.is_blank()
      and verdict != :spoiler
      and not tells_a_secret(series, line.episode, quoted, about: pair) {
    notes.push(quoted)
  }

  // Any other verdict's sentence has only the guide's own answer, or the language's forms.
  sentence = checking.remark(series, line, is_for_guide: true)
  if verdict != :spoiler or not tells_a_secret(series, line.episode, sentence, about: pair) {
    notes.push(sentence)
  }

  Fix { id: line.id, at: line.at, speaker: line.speaker, listener: line.listener, verdict, notes }
}
