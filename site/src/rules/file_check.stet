// Checks a subtitle file against what its episode has, and works out what saving it changes.
import unicode
import ./cues { Cue }
import ./edits { Revision }
import ./file_promises
import ./identity { Pair }
import ./matching { Mark }
import ./series { Address, EpisodeId, Language, LanguageId, Line, LineId, Omission, Series }
import ./speakers { Guess }
import ./spoilers { Reading }
import ./spotting
import ./timecode { Timecode }
import ./usage
import ./verdicts { Verdict }

// A subtitle that the series has from an earlier version.
pub type Known = logged(Line) | left_out(Omission)

pub table Status | label: Str {
  new            | "New"
  reworded       | "Reworded"
  retimed        | "Retimed"
  unchanged      | "Unchanged"
}

// A subtitle of the file. `id` is the one that it gets if it's logged or left out anew, and
// `repeat` counts those before it that are just like it.
pub data Draft {
  id: LineId,
  cue: Cue,
  repeat: Int,
  is_alone: Bool,
  guess: Guess,
  was: Known? = none,
  status: Status = :new,
}

pub type Answer = pair(Pair) | leave_out

// The editor's answers, each for an episode, a cue and its `repeat`.
pub type Answers = Map<(EpisodeId, Cue, Int), Answer>

// What saving does with a subtitle. One that's `kept` changes at most its time, and one that's
// `dropped` has been reworded to have nothing to check.
pub type Outcome = needs_a_pair | kept(Line) | saved(Line) | left_out | dropped

pub data Row { draft: Draft, answer: Answer?, outcome: Outcome, verdict: Verdict? }

// The `stranded` are left out, and go if the missing do. Each would otherwise be the only one left
// at its second, and the same file would then reword it.
pub data Check {
  language: LanguageId,
  episode: EpisodeId,
  rows: List<Row>,
  missing: List<Line>,
  stranded: List<Omission>,
}

// The check before the editor has answered anything. New ids count up from `first_id`.
pub fn check(
  series: Series,
  language: Language,
  episode: EpisodeId,
  found: [Cue],
  first_id: Int,
) -> Check {
  claim result.language == language.id and result.episode == episode

  // A secret is never passed over, whether its subtitle is new, unchanged or left out. Nor is a
  // subtitle with two forms.
  claim every cue in found {
    if file_promises.is_never_skipped(series, language, episode, cue) {
      result.rows.any(it => it.draft.cue == cue)
    }
  }

  // Each secret has a row of its own, even if two cues are just alike.
  claim result.rows.count(
    it => file_promises.has_a_secret(series, language.id, episode, it.draft.cue)
  ) == found.count(cue => file_promises.has_a_secret(series, language.id, episode, cue))
  claim result.rows.all(it => file_promises.is_right(series, language, episode, it))
  claim every at in 1..result.rows.size {
    file_promises.is_in_order(result.rows[at - 1], result.rows[at])
  }

  known = known_in(series, language.id, episode)
  drafts = matched(drafts_of(series, language.id, episode, found, first_id), known)
  prove drafts.count(it => file_promises.has_a_secret(series, language.id, episode, it.cue))
    == drafts
      .map(it => it.cue)
      .count(cue => file_promises.has_a_secret(series, language.id, episode, cue))
  prove drafts
      .map(it => it.cue)
      .count(cue => file_promises.has_a_secret(series, language.id, episode, cue))
    == found.count(cue => file_promises.has_a_secret(series, language.id, episode, cue))
  taken = Set.of(drafts.filter_map(draft => draft.was?.id()))
  left = known.filter(it => not taken.has(it.id())).sorted_by(it => it.at())
  Check {
    language: language.id,
    episode,
    rows: in_order(rows_for(series, language, episode, drafts)),
    missing: left.filter_map(it => if it is :logged(line) { line } else { none }),
    stranded: stranded(drafts, left),
  }
}

// The logged come first, so that none of them goes missing for one that's left out.
fn known_in(series: Series, language: LanguageId, episode: EpisodeId) -> List<Known> {
  lines = series.lines.filter(it => it.language == language and it.episode == episode)
  omissions = series.left_out.filter(it => it.language == language and it.episode == episode)
  lines.map(it => Known.logged(it)) + omissions.map(it => Known.left_out(it))
}

// These are in the order that they're matched. If two have the same second and words, one whose
// pair is filled in goes first, or checking the file again would log it a second time.
fn drafts_of(
  series: Series,
  language: LanguageId,
  episode: EpisodeId,
  found: [Cue],
  first_id: Int,
) -> List<Draft> {
  claim every cue in found { result.any(it => it.cue == cue) }
  claim is_permutation(result.map(it => it.cue), found)

  alone = matching.alone(found.map(cue => cue.at))
  drafts = List.filled_by(found.size, place => Draft {
    id: LineId(first_id + place),
    cue: found[place],
    repeat: if alone[place] { 0 } else { found[..place].count(it => it == found[place]) },
    is_alone: alone[place],
    guess: speakers.guess(series, language, episode, found[place], alone[place]),
  })

  drafts.sorted_by(draft => (draft.cue.at, draft.guess.pairs.size != 1))
}

fn matched(drafts: [Draft], known: [Known]) -> List<Draft> {
  claim result.map(it => it.cue) == drafts.map(it => it.cue)

  partners = matching.partners(
    drafts.map(it => mark(it.cue.at, it.cue.text)),
    known.map(it => mark(it.at(), it.text())),
  )

  List.filled_by(drafts.size, place => match partners[place] {
    some(partner) => drafts[place].matched_with(known[partner])
    none => drafts[place]
  })
}

fn rows_for(series: Series, language: Language, episode: EpisodeId, drafts: [Draft]) -> List<Row> {
  claim result.all(it => file_promises.is_right(series, language, episode, it))
  claim result.count(it => file_promises.has_a_secret(series, language.id, episode, it.draft.cue))
    == drafts.count(it => file_promises.has_a_secret(series, language.id, episode, it.cue))
  claim every draft in drafts {
    if file_promises.is_never_skipped(series, language, episode, draft.cue) {
      result.any(it => it.draft == draft)
    }
  }

  drafts
    .filter(it => it.was is not none or has_something(series, language, episode, it.cue.text))
    .map(draft => row(series, language, episode, draft, draft.first_answer()))
}

fn in_order(rows: [Row]) -> List<Row> {
  claim is_permutation(result, rows)
  claim every at in 1..result.size { file_promises.is_in_order(result[at - 1], result[at]) }

  rows.sorted_by(it => (it.rank(), it.draft.cue.at, Int(it.draft.id)))
}

// One that was typed in may be spaced differently, or have a dash, and still have the same words.
fn mark(at: Timecode, text: Str) -> Mark { Mark { at, words: unicode.nfc(cues.spoken(text)) } }

fn Draft.matched_with(self, was: Known) -> Draft {
  status: Status = if was.at() != @cue.at {
    :retimed
  } else if mark(was.at(), was.text()) == mark(@cue.at, @cue.text) {
    :unchanged
  } else {
    :reworded
  }

  Draft { ..self, was, status }
}

fn stranded(drafts: [Draft], left: [Known]) -> List<Omission> {
  open = Set.of(drafts.filter(it => it.is_alone and it.was is none).map(it => it.cue.at))
  omissions = left
    .filter_map(it => if it is :left_out(omission) { omission } else { none })
    .filter(it => open.has(it.at))
  omissions.filter(omission => omissions.count(it => it.at == omission.at) == 1)
}

// Whether the words address someone or give a secret away.
fn has_something(series: Series, language: Language, episode: EpisodeId, text: Str) -> Bool {
  reading = Reading { series, language: language.id, episode, text }
  not spotting.forms_in(text, language).is_empty()
    or usage.name_used(reading, series.names) is not none
    or spoilers.name_let_slip(series, language.id, episode, text) is not none
}

// It was left out, and its words haven't changed.
fn Draft.is_still_left_out(self) -> Bool { @was is some(:left_out(_)) and @status != :reworded }

pub fn Draft.first_answer(self) -> Answer? {
  if @was is some(:logged(line)) { return :pair((line.speaker, line.listener)) }
  if @is_still_left_out() { return :leave_out }
  if @guess.pairs is [only] { :pair(only) } else { none }
}

// Its pair is the only one that's left, and doesn't come from an earlier version.
pub fn Draft.is_filled_in(self) -> Bool {
  @was is not some(:logged(_)) and @first_answer() is some(:pair(_))
}

// The rows stay where they were.
pub fn Check.answered(self, series: Series, language: Language, answers: Answers) -> Check {
  claim identical(result, Check { ..self, rows: result.rows })
  claim result.rows.size == @rows.size and every at, it in result.rows {
    it.draft == @rows[at].draft
      and (file_promises.is_right(series, language, @episode, it)
        or not file_promises.is_right(series, language, @episode, @rows[at]))
  }

  rows = @rows.map(it => match answers.get((@episode, it.draft.cue, it.draft.repeat)) {
    some(answer) => row(series, language, @episode, it.draft, answer)
    none => it
  })

  Check { ..self, rows }
}

pub fn Check.spoiler_count(self) -> Int { @rows.count(it => it.verdict == :spoiler) }

fn row(
  series: Series,
  language: Language,
  episode: EpisodeId,
  draft: Draft,
  answer: Answer?,
) -> Row {
  claim result.draft == draft and file_promises.is_right(series, language, episode, result)

  outcome = outcome_of(series, language, episode, draft, answer)
  Row {
    draft,
    answer,
    outcome,
    verdict: verdict_on(series, language.id, episode, draft.cue, outcome),
  }
}

// One that has nothing to check for its pair is left out, so that the next check finds it settled.
fn outcome_of(
  series: Series,
  language: Language,
  episode: EpisodeId,
  draft: Draft,
  answer: Answer?,
) -> Outcome {
  if answer is some(:leave_out) { return :left_out }
  if answer is some(:pair(pair)) {
    if draft.was is some(:logged(was))
        and draft.status != :reworded
        and answer == draft.first_answer() {
      return :kept(Line { ..was, at: draft.cue.at })
    }

    line = line_for(series, language, episode, draft, pair)
    if verdicts.can_be_logged(series, line) { return :saved(line) }
  }

  if draft.status == :reworded and not has_something(series, language, episode, draft.cue.text) {
    return :dropped
  }

  if answer is none { :needs_a_pair } else { :left_out }
}

fn line_for(
  series: Series,
  language: Language,
  episode: EpisodeId,
  draft: Draft,
  pair: Pair,
) -> Line {
  some(:logged(was)) =
    draft.was else return line_from(series, language, episode, draft.cue, pair, draft.id)
  var line = Line { ..was, at: draft.cue.at, speaker: pair.0, listener: pair.1 }
  if draft.status != :reworded { return usage.follow_text(series, language, was, line) }
  (line.text, line.is_deliberate) = (draft.cue.text, false)
  line.used = usage.spotted_again(series, language, line)
  line
}

pub fn line_from(
  series: Series,
  language: Language,
  episode: EpisodeId,
  cue: Cue,
  pair: Pair,
  id: LineId,
) -> Line {
  (speaker, listener) = pair
  var line = Line {
    id,
    language: language.id,
    episode,
    at: cue.at,
    speaker,
    listener,
    text: cue.text,
    used: Address {},
  }

  line.used = usage.spotted(series, language, line)
  line
}

// A cue needs no speaker, and nothing to log, to give a secret away.
fn verdict_on(
  series: Series,
  language: LanguageId,
  episode: EpisodeId,
  cue: Cue,
  outcome: Outcome,
) -> Verdict? {
  if spoilers.name_let_slip(series, language, episode, cue.text) is not none { return :spoiler }
  verdicts.verdict(series, try outcome.line())
}

pub fn Outcome.line(self) -> Line? {
  if self is :kept(line) | :saved(line) { line } else { none }
}

fn Row.rank(self) -> Int {
  if @verdict == :spoiler { return 0 }
  if @verdict is some(verdict) and verdict.is_problem { return 1 }
  if @outcome == :needs_a_pair { 2 } else { 3 }
}

// The series goes on having it as it was, at most at another time.
fn Row.stays(self) -> Bool {
  @outcome is :kept(_) or (@outcome == :left_out and @draft.is_still_left_out())
}

// The earlier version that saving takes out of the series, and doesn't just save over.
pub fn Row.removes(self) -> Known? {
  claim result is none or result == @draft.was
  claim if @draft.was is some(:logged(_)) { (result is none) == (@outcome is :kept(_) | :saved(_)) }

  is_saved_over = @outcome is :saved(_) and @draft.was is some(:logged(_))
  if @stays() or is_saved_over { none } else { @draft.was }
}

pub fn Check.revision(self, removes_missing: Bool) -> Revision {
  claim result.language == @language and result.episode == @episode
  claim every id: LineId {
    result.removed.has(id) == file_promises.lists_for_removal(self, removes_missing, id)
  }

  rows = @rows.sorted_by(it => (it.draft.cue.at, Int(it.draft.id)))
  replaced = rows.filter_map(it => it.removes()?.id())
  gone = @missing.map(it => it.id) + @stranded.map(it => it.id)
  moves = rows
    .filter(it => it.stays() and it.draft.status == :retimed)
    .filter_map(it => (try it.draft.was?.id(), it.draft.cue.at))
  Revision {
    language: @language,
    episode: @episode,
    saved: rows.filter_map(it => if it.outcome is :saved(line) { line } else { none }),
    left_out: rows.filter(it => it.outcome == :left_out and not it.stays()).map(it => Omission {
      id: it.draft.id,
      language: @language,
      episode: @episode,
      at: it.draft.cue.at,
      text: it.draft.cue.text,
    }),
    retimed: Map.of(moves, move => move),
    removed: Set.of(if removes_missing { replaced + gone } else { replaced }),
  }
}

pub fn Known.id(self) -> LineId {
  match self {
    :logged(line) => line.id
    :left_out(omission) => omission.id
  }
}

pub fn Known.at(self) -> Timecode {
  match self {
    :logged(line) => line.at
    :left_out(omission) => omission.at
  }
}

pub fn Known.text(self) -> Text {
  match self {
    :logged(line) => line.text
    :left_out(omission) => omission.text
  }
}
