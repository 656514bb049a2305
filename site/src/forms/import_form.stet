// The form that reads a subtitle file, and logs the lines for which someone says who is speaking.
import uploads
import ../parts/choice { Choice, Option }
import ../parts/marks { VerdictMark }
import ../parts/options
import ../register
import ../rules/checking
import ../rules/cues { Cue }
import ../rules/importing
import ../rules/series { EpisodeId, Line, LineId, Name }
import ../rules/speakers { Pair }
import ../rules/timecode
import ../rules/words
import ./editor { Editor }

// A cue of the file, with the id that it gets if it's logged.
data Draft { key id: LineId, cue: Cue, pair: Pair? = none }

fn line_for(episode: EpisodeId, draft: Draft) -> Line? {
  importing.line_from(
    register.series,
    register.language,
    episode,
    draft.cue,
    try draft.pair,
    draft.id,
  )
}

// A cue needs no speaker, and nothing to log, to give a secret away.
fn secret_in(episode: EpisodeId, draft: Draft) -> Name? {
  if line_for(episode, draft) is some(line) { return checking.spoiled_name(register.series, line) }
  checking.name_let_slip(register.series, register.language.id, episode, draft.cue.text)
}

data Unusable { message: Text }

fn cues_in(name: Str, contents: Str?) -> List<Cue> {
  text = contents
    else fail Unusable { message: "{name} isn't UTF-8 text. Save it as that, and try again." }
  found = cues.read(text) catch bad {
    fail Unusable {
      message: "Line {bad.line_number} of {name} has a time that can't be read. Mend it, and try again.",
    }
  }

  if found.is_empty() {
    fail Unusable { message: "{name} has no subtitles in SRT or WebVTT form." }
  }

  found
}

pub view ImportForm(first_episode: EpisodeId, on.close) {
  var episode = first_episode
  var found = List<Cue>()
  var drafts = List<Draft>()

  // These outlast a change of file or of episode, which may be a slip.
  var given_pairs = Map<(EpisodeId, Cue), Pair?>()
  var logged_spoilers = List<Line>()
  var problem: Text? = none

  live lines = @drafts.filter_map(draft => line_for(@episode, draft))
  live spoiler_count =
    @logged_spoilers.size + @drafts.count(draft => secret_in(@episode, draft) is not none)

  fn start_over() {
    wanted = importing.worth_logging(register.series, register.language, @episode, @found)
    @drafts = wanted.map(cue => Draft {
      id: LineId(register.new_id()),
      cue,
      pair: @given_pairs.get((@episode, cue)) else none,
    })

    @logged_spoilers =
      importing.logged_spoilers(register.series, register.language, @episode, @found)
  }

  fn give_pair(at: Int, pair: Pair?) {
    @drafts[at].pair = pair
    @given_pairs[(@episode, @drafts[at].cue)] = pair
  }

  action read_file(file: File) {
    restart if running

    text = await Files.read_text(file)
    @problem = none
    @found = cues_in(Files.name(file), text) catch unusable {
      @problem = unusable.message
      []
    }

    start_over()
  }

  <Editor
    noun="file"
    heading="Check a subtitle file in {register.language.name}"
    change={:put_lines(@lines)}
    removal={none}
    is_changed={@given_pairs.any((_, pair) => pair is not none)}
    mistake={
      if @lines.is_empty() {
        "Choose a file, and say who speaks at least one of its lines."
      } else {
        none
      }
    }
    on.close={on.close()}
  >
    // Closing the file chooser sends a `cancel`, which the dialog would take for Escape.
    <div class="form-row" on.cancel={event.stop_propagation()}>
      <Choice
        aria-label="Episode of the file"
        options={options.episodes(register.series)}
        chosen={@episode}
        on.choose={
          @episode = value
          start_over()
        }
      />
      <uploads.FileButton
        accept=".srt,.vtt"
        multiple={false}
        on.files={for file in value { read_file(file) }}
      >
        "Choose an SRT or VTT file"
      </uploads.FileButton>
    </div>
    if @problem is some(message) { <p class="alert danger" role="alert">{message}</p> }
    if not @found.is_empty() {
      <p class="muted summary">
        "Of {@found.size.with_noun("subtitle", "subtitles")}, {@drafts.size} can be logged for a form or a name. Say who speaks to whom, and Save logs the {@lines.size} that you've done."
        " The file has {@spoiler_count.with_noun("spoiler", "spoilers")}."
      </p>
      if not @logged_spoilers.is_empty() {
        <ul class="logged">
          for at, line in @logged_spoilers key at {
            <li>
              <span><time>{timecode.show(line.at)}</time>" {line.text}"</span>
              <small>"Already logged."</small>
              <Finding line={line}/>
            </li>
          }
        </ul>
      }
      <ul class="drafts">
        for at, draft in @drafts row_height 64 {
          <DraftRow episode={@episode} draft={draft} on.choose={give_pair(at, value)}/>
        }
      </ul>
    }
  </Editor>
}

view DraftRow(episode: EpisodeId, draft: Draft, on.choose: Pair?) {
  live time = timecode.show(draft.cue.at)
  live pairs = speakers.pairs_for(register.series, episode, draft.cue)

  <li>
    <span><time>{@time}</time>" {draft.cue.text}"</span>
    if @pairs.is_empty() {
      <small>"No scene with two people is on screen then."</small>
    } else {
      <Choice
        aria-label="Who speaks at {@time}"
        options={pair_options(@pairs)}
        chosen={draft.pair}
        on.choose={on.choose(value)}
      />
    }
    if line_for(episode, draft) is some(line) {
      <Finding line={line}/>
    } else {
      if secret_in(episode, draft) is not none {
        <small class="finding">
          <VerdictMark verdict={:spoiler}/>
          " {checking.secret_remark(register.series, register.language.id, episode, draft.cue.text)}"
        </small>
      }
      if draft.pair is not none {
        <small class="finding">
          "It has no one form, and no name for this listener, so it's left out."
        </small>
      }
    }
  </li>
}

view Finding(line: Line) {
  <small class="finding">
    <VerdictMark verdict={checking.verdict(register.series, line)}/>
    " {checking.remark(register.series, line)}"
  </small>
}

fn pair_options(pairs: [Pair]) -> List<Option<Pair?>> {
  var found: List<Option<Pair?>> = [Option { value: none, label: "Leave out" }]
  for pair in pairs {
    found.push(Option { value: pair, label: words.pair(register.series, pair.0, pair.1) })
  }

  found
}
