// A guide as plain text, to send to a translator.
import ./fixes { Fix }
import ./guide { Entry, Guide, SceneGuide }
import ./series { Name, LanguageId, Series }
import ./timecode
import ./words

pub fn heading(series: Series, written: Guide) -> Text {
  "{series.title}: forms of address in {series.language(written.language)?.name else ""}"
}

pub fn revelation(series: Series, language: LanguageId, name: Name) -> Text {
  "This episode reveals that {words.party(series, name.owner)} can be called {name.spelled_in(language)}."
}

pub fn text(series: Series, written: Guide) -> Text {
  var lines: List<Text> = [heading(series, written), words.episode(series, written.episode)]
  for name in guide.names_revealed(series, written.language, written.episode) {
    lines.push(revelation(series, written.language, name))
  }

  for scene in written.scenes {
    lines.push("\n{scene_heading(scene)}")
    for entry in scene.entries { lines.append(entry_lines(series, entry)) }
  }

  if not written.to_fix.is_empty() { lines.push("\nTo fix") }
  for fix in written.to_fix { lines.append(fix_lines(series, fix)) }

  lines.join("\n") + "\n"
}

fn scene_heading(scene: SceneGuide) -> Text {
  title = "{timecode.show(scene.airing.scene.starts)}  {scene.heading}"
  if scene.airing.tense == :present { title } else { "{title} [{scene.airing.tense.label}]" }
}

fn entry_lines(series: Series, entry: Entry) -> List<Text> {
  asked = entry.exchange
  var line = "  {words.pair(series, asked.speaker, asked.listener)}: {words.address(series, asked.language, entry.address)}"
  if entry.was is some(was) {
    line.add(" (last time: {words.address(series, asked.language, was)})")
  }

  with_notes(line, entry.notes)
}

// What stands between a subtitle's time and its verdict.
pub fn who_speaks(series: Series, fix: Fix) -> Text {
  (speaker, listener) = fix.pair else return ""
  "{words.pair(series, speaker, listener)}: "
}

fn fix_lines(series: Series, fix: Fix) -> List<Text> {
  with_notes("  {timecode.show(fix.at)}  {who_speaks(series, fix)}{fix.verdict.label}", fix.notes)
}

fn with_notes(line: Text, notes: [Text]) -> List<Text> {
  [line] + notes.map(note => "      {note}")
}
