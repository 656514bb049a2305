// The lists in a file's check: its own subtitles, and the logged ones that it lacks.
import ../parts/choice { Choice, Option }
import ../parts/marks { VerdictMark }
import ../register
import ../rules/file_check { Answer, Draft, Row }
import ../rules/identity { Pair }
import ../rules/looks
import ../rules/remarks
import ../rules/series { EpisodeId, Line, Omission }
import ../rules/speakers
import ../rules/timecode
import ../rules/verdicts
import ../rules/words

pub view FileRows(episode: EpisodeId, rows: [Row], on.answer: (Draft, Answer?)) {
  <ul class="drafts">
    for row in rows key row.draft.id row_height 96 {
      <FileRow episode={episode} row={row} on.choose={on.answer((row.draft, value))}/>
    }
  </ul>
}

view FileRow(episode: EpisodeId, row: Row, on.choose: Answer?) {
  live cue = row.draft.cue
  live time = timecode.show(@cue.at)
  live in_scene = speakers.pairs_for(register.series, episode, @cue)

  <li>
    <span class="said"><time>{@time}</time>" {@cue.text}"</span>
    <Choice
      aria-label="Who speaks at {@time}{if row.draft.is_alone { "" } else { ": {@cue.text}" }}"
      options={answer_options(row, @in_scene)}
      chosen={row.answer}
      on.choose={on.choose(value)}
    />
    <small class="note">
      {note(row)}
      if @in_scene.is_empty() { " No scene with two people is on screen then." }
    </small>
    if row.verdict is some(verdict) {
      <small class="finding"><VerdictMark verdict={verdict}/>" {remark(episode, row)}"</small>
    }
    if row.outcome == :left_out and row.answer is some(:pair(_)) {
      <small class="finding">
        "It has no one form, and no name for this listener, so it's left out."
      </small>
    }
  </li>
}

// How the subtitle differs from the last version, where its pair came from, and what it loses.
fn note(row: Row) -> Text {
  draft = row.draft
  var sentences: List<Text> = [
    match (draft.status, draft.was) {
      (:reworded, some(was)) if not was.text().is_empty() => "Reworded. It was “{was.text()}”"
      (:retimed, some(was)) => "Retimed from {timecode.show(was.at())}."
      else => "{draft.status.label}."
    },
  ]

  if draft.is_filled_in() and row.answer == draft.first_answer() {
    var sources = draft.guess.languages.filter_map(id => register.series.language(id)?.name)
    if draft.cue.voice is not none { sources.insert(0, "its voice tag") }
    sentences.push("The pair came from {words.listed(sources)}.")
  }

  if row.outcome == :dropped { sentences.push("Nothing is left to check.") }
  if row.removes() is some(:logged(_)) { sentences.push("It will be removed.") }
  if row.outcome is :kept(line) and looks.needs_another_look(register.series, line) {
    sentences.push("It needs another look.")
  }

  sentences.join(" ")
}

fn remark(episode: EpisodeId, row: Row) -> Text {
  if row.outcome.line() is some(line) and verdicts.verdict(register.series, line) == row.verdict {
    return remarks.remark(register.series, line)
  }

  remarks.secret_remark(register.series, register.language.id, episode, row.draft.cue.text)
}

// The pairs that are left come first. Where no scene has two people, it could be any two.
fn answer_options(row: Row, in_scene: [Pair]) -> List<Option<Answer?>> {
  var pairs = row.draft.guess.pairs + in_scene.filter(it => not row.draft.guess.pairs.has(it))
  if pairs.is_empty() {
    pairs = identity.pairs(register.series, register.series.people.map(it => it.id))
  }

  for answer in [row.draft.first_answer(), row.answer] {
    if answer is some(:pair(pair)) { pairs.push_unique(pair) }
  }

  var found = List<Option<Answer?>>()
  if row.draft.first_answer() is none {
    found.push(Option {
      value: none,
      label: if row.outcome == :dropped { "No pair" } else { "Needs a pair" },
    })
  }

  for pair in pairs {
    found.push(Option { value: :pair(pair), label: words.pair(register.series, pair.0, pair.1) })
  }

  found.push(Option { value: :leave_out, label: "Leave out" })
  found
}

pub view MissingLines(lines: [Line], stranded: [Omission], is_ticked: Bool, on.tick: Bool) {
  <div class="missing">
    <label>
      <input type="checkbox" checked={is_ticked} on.change={on.tick(checked)}/>
      "Remove the {lines.size.with_noun("missing subtitle", "missing subtitles")}"
    </label>
    <ul aria-label="Missing from the file" tabindex="0">
      for line in lines row_height 32 {
        <li>
          <span><time>{timecode.show(line.at)}</time>" {line.text}"</span>
          <small>{words.pair(register.series, line.speaker, line.listener)}</small>
        </li>
      }
    </ul>
    for omission in stranded {
      <small>
        "That also forgets that “{omission.text}” was left out at {timecode.show(omission.at)}."
      </small>
    }
  </div>
}
