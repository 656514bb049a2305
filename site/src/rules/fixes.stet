// The subtitles that a guide asks its translator to fix.
import ./address { is_masked }
import ./guide { tells_a_secret }
import ./identity { Pair }
import ./remarks
import ./secrecy_promises
import ./series { EpisodeId, LanguageId, Line, LineId, PersonId, Series }
import ./timecode { Timecode }
import ./verdicts { Verdict }

// It has the subtitle's words only in `notes`, and only if they're fit to show. It has no pair, and
// no notes, if its pair would unmask someone.
pub data Fix { key id: LineId, at: Timecode, pair: Pair?, verdict: Verdict, notes: List<Text> }

spec fn is_to_fix(series: Series, language: LanguageId, episode: EpisodeId, line: Line) -> Bool {
  (line.language, line.episode) == (language, episode)
    and verdicts.verdict(series, line) is :spoiler | :wrong_form | :wrong_name | :two_forms
}

// The entry is this subtitle's. Its notes are the words and then the sentence, where each is fit.
spec fn is_entry_for(series: Series, line: Line, fix: Fix) -> Bool {
  opaque

  pair = [line.speaker, line.listener]
  quoted = "“{line.text}”"
  sentence = remarks.remark(series, line, is_for_guide: true)
  has_pair = not secrecy_promises.is_there_as_another_spec(
    series, line.episode, line.at, line.speaker,
  ) and not secrecy_promises.is_there_as_another_spec(series, line.episode, line.at, line.listener)
  has_words = has_pair
    and not line.text.is_blank()
    and fix.verdict != :spoiler
    and secrecy_promises.is_fit(series, line.episode, quoted, pair)
  has_sentence = has_pair
    and (fix.verdict != :spoiler or secrecy_promises.is_fit(series, line.episode, sentence, pair))
  (fix.id, fix.at) == (line.id, line.at)
    and fix.pair == (if has_pair { some((line.speaker, line.listener)) } else { none })
    and fix.verdict == verdicts.verdict(series, line)
    and match (has_words, has_sentence) {
      (true, true) => fix.notes == [quoted, sentence]
      (true, false) => fix.notes == [quoted]
      (false, true) => fix.notes == [sentence]
      (false, false) => fix.notes.is_empty()
    }
}

// There's one entry for each subtitle to fix and no others, in order of time.
pub spec fn is_the_list(
  series: Series,
  language: LanguageId,
  episode: EpisodeId,
  listed: [Fix],
) -> Bool {
  opaque

  wanted = series.lines.filter(line => is_to_fix(series, language, episode, line))
  is_permutation(listed.map(fix => fix.id), wanted.map(line => line.id))
    and (every fix in listed {
      any line in wanted { is_entry_for(series, line, fix) }
    })
    and every at in 1..listed.size { listed[at - 1].at <= listed[at].at }
}

pub fn to_fix(series: Series, language: LanguageId, episode: EpisodeId) -> List<Fix> {
  claim is_the_list(series, language, episode, result)
  claim every fix in result {
    secrecy_promises.keeps_secrets(series, language, episode, fix)
  }

  wrong = series.lines.filter(line => {
    line.language == language
      and line.episode == episode
      and verdicts.verdict(series, line).is_problem
  })

  spec unsorted = wrong
  in_order = wrong.sorted_by(line => line.at)
  listed = in_order.map(line => fix_for(series, line))
  prove identical(unsorted, series.lines.filter(line => is_to_fix(series, language, episode, line)))
  prove identical(listed.map(fix => fix.id), in_order.map(line => line.id))
  proof permutation_map(in_order, unsorted, line => line.id)
  listed
}

fn fix_for(series: Series, line: Line) -> Fix {
  claim is_entry_for(series, line, result) and (result.id, result.at) == (line.id, line.at)
  claim not result.verdict.is_problem
    or secrecy_promises.keeps_secrets(series, line.language, line.episode, result)

  verdict = verdicts.verdict(series, line)
  pair = [line.speaker, line.listener]
  if is_there_as_another(series, line, line.speaker)
      or is_there_as_another(series, line, line.listener) {
    return Fix { id: line.id, at: line.at, pair: none, verdict, notes: [] }
  }

  var notes = List<Text>()

  // A Spoiler's words may have its secret in a spelling that no search finds.
  quoted = "“{line.text}”"
  if not line.text.is_blank()
      and verdict != :spoiler
      and not tells_a_secret(series, line.episode, quoted, about: pair) {
    notes.push(quoted)
  }

  // Any other verdict's sentence has only the guide's own answer, or the language's forms.
  sentence = remarks.remark(series, line, is_for_guide: true)
  if verdict != :spoiler or not tells_a_secret(series, line.episode, sentence, about: pair) {
    notes.push(sentence)
  }

  Fix { id: line.id, at: line.at, pair: (line.speaker, line.listener), verdict, notes }
}

// They aren't in the subtitle's scene, but another self of theirs is, and that link is a secret.
fn is_there_as_another(series: Series, line: Line, who: PersonId) -> Bool {
  claim result == secrecy_promises.is_there_as_another_spec(series, line.episode, line.at, who)

  time = series.time_on_screen(line.episode, line.at) else return false
  cast = series.scenes[time].cast
  not cast.has(who) and cast.any(other => {
    identity.real_self(series, other) == identity.real_self(series, who)
      and (is_masked(series, who, line.episode) or is_masked(series, other, line.episode))
  })
}
