// Reads SRT and WebVTT files, as far as it takes to get each subtitle's start, its words and its
// speaker.
import html
import unicode
import ./spotting
import ./timecode { Timecode }

// What one speaker says. `voice` is the name in their voice tag.
pub data Cue { at: Timecode, text: Text, voice: Text? = none }
pub data BadTime { line_number: Int }

// What a line of a file is.
type Kind =
  | times(start: Timecode)  // It begins a cue.
  | bad_times               // It's meant as a line of times, but can't be read as one.
  | label                   // It numbers or names the cue that begins on the next line.
  | words                   // It's part of a cue.
  | note                    // It's part of a WebVTT note.
  | outside                 // It's before the first cue, or between a note and the next cue.

// A cue is a line of times and the words up to the next one.
pub fn read(file: Str) -> List<Cue> fails BadTime {
  lines = file.lines()
  is_vtt = lines.first()?.starts_with("WEBVTT") else false
  var cues = List<Cue>(), kind = Kind.outside
  for place, line in lines {
    starts_a_vtt_block = is_vtt and place > 0 and lines[place - 1].is_blank()
    kind = kind_of(line, kind, lines.get(place + 1) else "", starts_a_vtt_block)
    match kind {
      :times(at) => cues.push(Cue { at, text: "" })
      :bad_times => fail BadTime { line_number: place + 1 }
      :words => cues[cues.size - 1].text.add(" \n{line}")
      :label | :note | :outside => {}
    }
  }

  cues.flat_map(by_speaker).filter(cue => not cue.text.is_blank())
}

// The first of these that fits decides.
fn kind_of(line: Str, previous: Kind, next_line: Str, starts_a_vtt_block: Bool) -> Kind {
  if time_before_arrow(line) is some(start) {
    return :times(timecode.read(start) else return :bad_times)
  }

  if starts_a_vtt_block and line.words().list().first() == "NOTE" { return :note }
  if previous == :note and not line.is_blank() { return :note }

  // One slip in a line of times leaves either its start whole, or its arrow and its end.
  if line.split('>').list().any(timecode.begins_with_a_whole_time) { return :bad_times }

  could_be_a_label = starts_a_vtt_block or line.trim().parse_digits(10) is not none
  if could_be_a_label and time_before_arrow(next_line) is not none { return :label }

  // Words that are passed over go unchecked, so a stray blank line doesn't end a cue.
  if previous is :times(_) | :words { :words } else { :outside }
}

// What's before a line's arrow, if that's like a time, whether or not it can be read.
fn time_before_arrow(line: Str) -> Str? {
  (start, some(_)) = line.cut_text("-->") else return none
  if timecode.is_like_a_time(start) { start } else { none }
}

// A new speaker begins at a voice tag with a different name, or at a line that starts with a dash.
fn by_speaker(whole: Cue) -> List<Cue> {
  var parts = List<Cue>(), voice: Text? = none, starts_a_line = true
  for (tagged, run) in runs(whole.text) {
    if tagged is not none { voice = tagged }
    for place, line in shown_lines(run) {
      if place > 0 { starts_a_line = true }
      is_blank = line.chars.all(is_unseen)
      if not is_blank {
        is_new = parts.last() is not some(last)
          or (starts_a_line and without_dash(line) != line)
          or (voice is some(name) and not spotting.are_alike(name, last.voice else ""))
        if is_new { parts.push(Cue { at: whole.at, text: "", voice }) }
        (voice, starts_a_line) = (none, false)
      }

      if edit parts.last() is some(part) {
        part.text.add(if place > 0 { " {line}" } else { line })
      }
    }
  }

  parts.map(part => Cue { ..part, text: spoken(part.text) })
}

// A subtitle's words, evenly spaced and without its opening dash.
pub fn spoken(text: Str) -> Text { evenly_spaced(without_dash(text)) }

fn evenly_spaced(text: Str) -> Text { unicode.words(text).join(" ") }

fn without_dash(text: Str) -> Str {
  (_, shown) = unicode.split_prefix_where(text, is_unseen)
  (dash, rest) = unicode.split_prefix_where(shown, c => c is '-' | '\u{2010}'..='\u{2015}' | '−')
  if dash.is_empty() { text } else { rest }
}

// A line may begin with a mark that sets its direction.
fn is_unseen(c: Char) -> Bool { c.is_space() or unicode.is_default_ignorable(c) }

// Cuts a text at its voice tags, and gives each run with the name in the tag that begins it.
fn runs(text: Str) -> List<(Text?, Text)> {
  var found = List<(Text?, Text)>(), voice: Text? = none, run = ""
  for place, piece in text.split_text("<") {
    if place > 0 and piece.cut('>') is (inside, some(after)) and voice_in(inside) is some(name) {
      found.push((voice, run))
      (voice, run) = (name, after)
    } else {
      run.add(if place > 0 { "<{piece}" } else { piece })
    }
  }

  found.push((voice, run))
  found
}

// The name in a tag such as <v.loud Nora>.
fn voice_in(inside: Str) -> Text? {
  tidied = evenly_spaced(inside)
  (tag, some(name)) = tidied.cut(' ') else return none
  if tag.cut('.').0.lower_ascii() == "v" { html.unescape(name) } else { none }
}

const bare_tags: List<Text> = ["b", "c", "i", "rt", "ruby", "s", "u"]
const tags_with_values: List<Text> = ["font", "lang", "span", "v"]

// Drops styling such as <i> and {\an8}. Any other bracket is part of the words.
fn shown_lines(text: Str) -> List<Text> {
  bare = without_markup(without_markup(text, "<", ">"), "\{", "}")
  bare.replace(`\N`, "\n").replace(`\n`, "\n").split('\n').list().map(line => html.unescape(line))
}

fn without_markup(text: Str, opening: Str, closing: Str) -> Text {
  var kept = ""
  for place, piece in text.split_text(opening) {
    if place == 0 {
      kept.add(piece)
    } else if piece.cut_text(closing) is (inside, some(after))
        and shown_for(inside) is some(shown) {
      kept.add(shown + after)
    } else {
      kept.add(opening + piece)
    }
  }

  kept
}

// What a viewer sees in place of these brackets, or none if they aren't markup.
fn shown_for(inside: Str) -> Str? {
  (tag, value) = unicode.trim_where(inside, c => c == '/' or c == ' ').cut(' ')
  name = tag.cut('.').0.lower_ascii()
  if name == "br" and value is none { return "\n" }
  is_tag = tags_with_values.has(name) or (bare_tags.has(name) and value is none)
  if is_tag or inside.starts_with(`\`) or timecode.is_like_a_time(inside) { "" } else { none }
}
