// What the check of a file shows, and what saving it may do. Nothing here runs.
import ./cues { Cue }
import ./edits { applied }
import ./file_check { Check, Row }
import ./series { EpisodeId, Language, LanguageId, Line, LineId, Series }
import ./spoilers
import ./spotting
import ./verdicts

pub spec fn has_a_secret(
  series: Series,
  language: LanguageId,
  episode: EpisodeId,
  cue: Cue,
) -> Bool {
  spoilers.name_let_slip(series, language, episode, cue.text) is not none
}

pub spec fn is_never_skipped(
  series: Series,
  language: Language,
  episode: EpisodeId,
  cue: Cue,
) -> Bool {
  has_a_secret(series, language.id, episode, cue) or spotting.has_two_forms(cue.text, language)
}

// A secret makes the row a Spoiler, whatever its answer. A subtitle is logged only with the row's
// pair, at the file's time, and the row otherwise has the verdict that it will have then.
pub spec fn is_right(series: Series, language: Language, episode: EpisodeId, row: Row) -> Bool {
  opaque

  spec is_secret = has_a_secret(series, language.id, episode, row.draft.cue)
  (not is_secret or row.verdict == :spoiler) and match row.outcome {
    :kept(line) | :saved(line) => row.answer == :pair((line.speaker, line.listener))
      and line.at == row.draft.cue.at
      and (is_secret or row.verdict == verdicts.verdict(series, line))
    else => is_secret or row.verdict is none
  }
}

// Spoilers, the others to fix, those that need a pair, and the rest.
spec fn group_of(row: Row) -> Int {
  match (row.verdict, row.outcome) {
    (some(:spoiler), _) => 1
    (some(:wrong_form | :wrong_name | :two_forms), _) => 2
    (_, :needs_a_pair) => 3
    else => 4
  }
}

pub spec fn is_in_order(row: Row, next: Row) -> Bool {
  group_of(row) < group_of(next)
    or (group_of(row) == group_of(next) and row.draft.cue.at <= next.draft.cue.at)
}

// A row says that it goes, or it's listed under the box and that's ticked.
pub spec fn lists_for_removal(check: Check, is_ticked: Bool, id: LineId) -> Bool {
  check.rows.any(row => row.removes()?.id() == id)
    or (is_ticked
      and (check.missing.any(it => it.id == id) or check.stranded.any(it => it.id == id)))
}

// Saving a check removes no subtitle that it didn't list.
pub proof fn saving_removes_only_the_listed(
  before: Series,
  check: Check,
  is_ticked: Bool,
  line: Line,
) {
  require before.lines.has(line) and not lists_for_removal(check, is_ticked, line.id)
  claim if check.revision(is_ticked) returns revision
      and applied(before, :revise(revision)) returns after {
    after.lines.any(it => it.id == line.id)
  }
}
