// The form that checks a subtitle file against its episode, and saves what the file changes.
import uploads
import ../parts/choice { Choice }
import ../parts/options
import ../register
import ../rules/cues { Cue }
import ../rules/file_check { Answer, Check, Draft, Status }
import ../rules/series { EpisodeId, LineId }
import ./editor { Editor }
import ./file_check_rows { FileRows, MissingLines }

data Unusable { message: Text }

fn cues_in(name: Str, contents: Str?) -> List<Cue> {
  text = contents
    else fail Unusable { message: "{name} isn't UTF-8 text. Save it as that, and try again." }
  found = cues.read(text) catch bad {
    fail Unusable {
      message: "Line {bad.line_number} of {name} has a time that can't be read. Mend it, and try again.",
    }
  }

  if found.is_empty() {
    fail Unusable { message: "{name} has no subtitles in SRT or WebVTT form." }
  }

  found
}

pub view FileCheckForm(first_episode: EpisodeId, on.close) {
  var episode = first_episode
  var found = List<Cue>()
  var first_id = register.new_id()
  var problem: Text? = none

  // These outlast a change of file or of episode, which may be a slip.
  var answers = file_check.Answers()

  // The tick is for the subtitles that were listed at the time, and lapses if the list changes.
  var ticked: List<LineId>? = none

  live unanswered =
    file_check.check(register.series, register.language, @episode, @found, @first_id)
  live check = @unanswered.answered(register.series, register.language, @answers)
  live missing_ids = @unanswered.missing.map(it => it.id) + @unanswered.stranded.map(it => it.id)
  live removes_missing = @ticked == @missing_ids
  live revision = @check.revision(@removes_missing)

  fn give(draft: Draft, answer: Answer?) {
    asked = (@episode, draft.cue, draft.repeat)
    if answer is some(given) and answer != draft.first_answer() {
      @answers[asked] = given
    } else {
      _ = @answers.swap_remove(asked)
    }
  }

  action read_file(file: File) {
    restart if running

    text = await Files.read_text(file)
    @problem = none
    @found = cues_in(Files.name(file), text) catch unusable {
      @problem = unusable.message
      []
    }
  }

  <Editor
    noun="file"
    heading="Check a subtitle file in {register.language.name}"
    change={:revise(@revision)}
    removal={none}
    is_changed={not @answers.is_empty() or @removes_missing}
    mistake={if @found.is_empty() { "Choose a file first." } else { none }}
    on.close={on.close()}
  >
    // Closing the file chooser sends a `cancel`, which the dialog would take for Escape.
    <div class="form-row" on.cancel={event.stop_propagation()}>
      <Choice
        aria-label="Episode of the file"
        options={options.episodes(register.series)}
        chosen={@episode}
        on.choose={@episode = value}
      />
      <uploads.FileButton
        accept=".srt,.vtt"
        multiple={false}
        on.files={for file in value { read_file(file) }}
      >
        "Choose an SRT or VTT file"
      </uploads.FileButton>
    </div>
    if @problem is some(message) { <p class="alert danger" role="alert">{message}</p> }
    if not @found.is_empty() {
      <div class="file-check">
        <p class="summary">{summary(@check)}</p>
        <FileRows episode={@episode} rows={@check.rows} on.answer={give(value.0, value.1)}/>
        if not @check.missing.is_empty() {
          <MissingLines
            lines={@check.missing}
            stranded={@check.stranded}
            is_ticked={@removes_missing}
            on.tick={@ticked = if value { @missing_ids } else { none }}
          />
        }
        if @revision.is_empty() { <p class="muted settled">"Saving this changes nothing."</p> }
      </div>
    }
  </Editor>
}

fn summary(check: Check) -> Text {
  counts = Status.all.map(status => {
    "{check.rows.count(row => row.draft.status == status).with_commas()} {status.name}"
  })

  waiting = check.rows.count(row => row.outcome == :needs_a_pair).with_noun("needs", "need")
  spoilers = check.spoiler_count().with_noun("spoiler", "spoilers")
  "{counts.join(", ")} and {check.missing.size.with_commas()} missing. {waiting} a pair. The file has {spoilers}."
}
