// The form for a subtitle, which is checked against the guide as it's typed.
import unicode
import ../parts/choice { Choice, Option }
import ../parts/marks { VerdictMark }
import ../parts/options
import ../register
import ../rules/edits
import ../rules/identity
import ../rules/remarks
import ../rules/series { Line, Name, PersonId }
import ../rules/timecode
import ../rules/typing { Typing }
import ../rules/verdicts
import ./editor { Editor }

fn names_for(line: Line) -> List<Name> { identity.names_heard_by(register.series, line.listener) }

// Those who are in the scene come first.
fn people_in(time: Size?) -> List<Option<PersonId>> {
  everyone = options.people(register.series)
  scene = register.series.scenes[time else return everyone]
  everyone.sorted_by(option => not scene.cast.has(option.value)).map(option => Option {
    ..option,
    heading: if scene.cast.has(option.value) { "In this scene" } else { "Others" },
  })
}

pub view LineForm(line: Line, on.close) {
  var typing = Typing(line)
  var typed_time = timecode.show(line.at)

  live draft = @typing.line
  live at = timecode.read(@typed_time)
  live tidied = Line { ..@draft, text: unicode.trim(@draft.text), at: @at else line.at }
  live checked = edits.as_saved(register.series, @tidied)
  live is_complete = @at is not none
    and verdicts.can_be_logged(register.series, @tidied)
    and @tidied.speaker != @tidied.listener
  live verdict = verdicts.verdict(register.series, @checked)
  live time = register.series.time_on_screen(@tidied.episode, @tidied.at)

  fn update(next: Line) { @typing.follow(register.series, register.language, next) }

  <Editor
    noun="subtitle"
    change={:put_lines([@tidied])}
    removal={
      if register.series.lines.any(it => it.id == line.id) { :remove_line(line.id) } else { none }
    }
    is_changed={@tidied != line}
    mistake={
      if @at is none { "Write the time as minutes and seconds, such as 12:30." } else { none }
    }
    on.close={on.close()}
  >
    <div class="form-row">
      <label>
        "Episode"
        <Choice
          options={options.episodes(register.series)}
          chosen={@draft.episode}
          on.choose={update(Line { ..@draft, episode: value })}
        />
      </label>
      <label>
        "Time"
        <input aria-label="Time" value={edit @typed_time}/>
        if @at is not none and @time is some(time) {
          <small>{register.series.scenes[time].title}</small>
        }
      </label>
    </div>
    <div class="form-row">
      <label>
        "Speaker"
        <Choice
          options={people_in(@time)}
          chosen={@draft.speaker}
          on.choose={@typing.line.speaker = value}
        />
      </label>
      <label>
        "Listener"
        <Choice
          options={people_in(@time)}
          chosen={@draft.listener}
          on.choose={update(Line { ..@draft, listener: value })}
        />
      </label>
    </div>
    <label>
      "Text in {register.language.name}"
      <input autofocus value={@draft.text} on.input={update(Line { ..@draft, text: value })}/>
    </label>
    <div class="form-row">
      <label>
        "Form used"
        <Choice
          options={options.forms(register.language, "None")}
          chosen={@draft.used.form}
          on.choose={@typing.pick_form(value)}
        />
      </label>
      <label>
        "Name used"
        <Choice
          options={options.names(names_for(@draft), line.language, "None")}
          chosen={@draft.used.name}
          on.choose={@typing.pick_name(value)}
        />
      </label>
    </div>
    <label>
      <input type="checkbox" checked={edit @typing.line.is_deliberate}/>
      "It breaks the pattern on purpose"
    </label>
    <p class="alert verdict" role="status">
      if @is_complete or @verdict == :spoiler {
        <VerdictMark verdict={@verdict}/>
        " {remarks.remark(register.series, @checked)}"
      } else {
        "It's checked against the guide as you type."
      }
    </p>
  </Editor>
}
