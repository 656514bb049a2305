// The subtitles that have been logged in one language, each with its verdict.
import fields
import icons { Icon }
import extra/data_table { DataTable }
import ../forms/file_check_form { FileCheckForm }
import ../forms/line_form { LineForm }
import ../parts/another_look { AnotherLook }
import ../parts/buttons { AddButton, EditButton }
import ../parts/marks { VerdictMark, WordingMark }
import ../register
import ../rules/looks
import ../rules/old_spellings
import ../rules/remarks
import ../rules/series { Address, Line, LineId }
import ../rules/verdicts { Verdict }
import ../rules/words

// The table sorts, searches and filters by these fields. `place` is a line's position in `lines`.
data Row {
  place: Int,
  episode: Text,
  when: Text,
  pair: Text,
  text: Text,
  used: Text,
  verdict: Verdict,
}

Row is fields.Fields

live lines = looks.in_airing_order(register.series, register.series.lines, register.language.id)
live rows = List.filled_by(@lines.size, place => row_for(place, @lines[place]))

fn row_for(place: Int, line: Line) -> Row {
  Row {
    place,
    episode: words.episode(register.series, line.episode),
    when: words.episode_and_time(register.series, line),
    pair: words.pair(register.series, line.speaker, line.listener),
    text: line.text,
    used: if line.used == Address {} {
      "none picked"
    } else {
      words.phrase(old_spellings.used_wording(register.series, line))
    },
    verdict: verdicts.verdict(register.series, line),
  }
}

const columns = [
  data_table.column("place", "Time", cell_class: "cue", searchable: false, also_shows: ["when"]),
  data_table.column("episode", "Episode", filter: true, hidden: true),
  data_table.column("pair", "Who to whom"),
  data_table.column("text", "Subtitle", cell_class: "wrap"),
  data_table.column("used", "Uses", cell_class: "wrap"),
  data_table.column(
    "verdict",
    "Verdict",
    options: Verdict.all.map(it => data_table.FilterOption { value: it.name, label: it.label }),
    cell_class: "wrap",
  ),
  data_table.actions_column("Edit"),
]

// Logging goes through an episode in order, so a new subtitle starts from the last one logged.
fn new_line() -> Line? {
  (id, language) = (LineId(register.new_id()), register.language.id)
  if register.series.lines.last_where(line => line.language == language) is some(last) {
    return Line { ..last, id, text: "", used: Address {}, used_as: none, is_deliberate: false }
  }

  [speaker, listener, ..] = register.series.people else return none
  episode = try register.series.episodes.first()
  Line {
    id,
    language,
    episode: episode.id,
    at: 0,
    speaker: speaker.id,
    listener: listener.id,
    used: Address {},
  }
}

pub view Subtitles() {
  var editing: Line? = none
  var is_checking_a_file = false

  live can_log = register.series.people.size >= 2 and not register.series.episodes.is_empty()
  live table =
    data_table.table(@rows, row => "{Int(@lines[row.place].id)}", columns, default_sort: "place")

  <header>
    <hgroup>
      <h1>"Subtitles"</h1>
      <p>"What has been written in {register.language.name}, checked against the guide."</p>
    </hgroup>
    <div class="row">
      <button disabled={not @can_log} on.click={@is_checking_a_file = true}>
        <Icon name={icons.file_up}/>"Check a file"
      </button>
      <AddButton class="primary" disabled={not @can_log} on.click={@editing = new_line()}>
        "Log a subtitle"
      </AddButton>
    </div>
  </header>
  <AnotherLook/>
  <dl class="stats">
    <div><dt>"Logged"</dt><dd>{@rows.size.with_commas()}</dd></div>
    <div><dt>"Agree"</dt><dd>{@rows.count(row => row.verdict == :agrees).with_commas()}</dd></div>
    <div><dt>"To fix"</dt><dd>{@rows.count(row => row.verdict.is_problem).with_commas()}</dd></div>
    <div>
      <dt>"Can't be checked"</dt>
      <dd>{@rows.count(row => row.verdict is :no_scene | :no_rule).with_commas()}</dd>
    </div>
  </dl>
  <DataTable
    table={@table}
    label="Subtitles"
    empty={
      if @can_log {
        "Nothing has been logged in this language yet."
      } else {
        "Add two characters and an episode, and then subtitles can be logged."
      }
    }
  >
    view cell(row, field) {
      if @lines.get(row.place) is some(line) {
        match field {
          "place" => "{row.when}"
          "used" if line.used != Address {} => <WordingMark
            wording={old_spellings.used_wording(register.series, line)}
          />
          "verdict" => <Finding line={line} verdict={row.verdict}/>
          "actions" => <EditButton what={row.when} on.click={@editing = line}/>
          else => "{@table.cell_text(row, field)}"
        }
      }
    }
  </DataTable>
  if @is_checking_a_file and register.series.episodes.first() is some(first) {
    <FileCheckForm key="file" first_episode={first.id} on.close={@is_checking_a_file = false}/>
  }
  if @editing is some(line) {
    <LineForm key={line.id} line={line} on.close={@editing = none}/>
  }
}

view Finding(line: Line, verdict: Verdict) {
  <VerdictMark verdict={verdict}/>
  if verdict != :agrees {
    <small class="remark">{remarks.remark(register.series, line)}</small>
  }
}
