// Reads SRT and WebVTT files, as far as it takes to get each subtitle's start and its words.
import html
import unicode
import ./timecode { Timecode }

pub data Cue { at: Timecode, text: Text }
pub data BadTime { line_number: Int }

// A cue is a line of times and the lines up to the next one, apart from that one's label and
// WebVTT's notes. Words that are passed over go unchecked, so a stray blank line doesn't end a cue.
pub fn read(file: Str) -> List<Cue> fails BadTime {
  lines = file.lines()
  is_vtt = lines.first()?.starts_with("WEBVTT") else false
  var cues = List<Cue>(), is_in_cue = false
  for place, line in lines {
    if start_of(line) is some(start) {
      at = timecode.read(start) else fail BadTime { line_number: place + 1 }
      cues.push(Cue { at, text: "" })
      is_in_cue = true
      continue
    }

    starts_a_vtt_block = is_vtt and place > 0 and lines[place - 1].is_blank()
    if starts_a_vtt_block and line.words().list().first() == "NOTE" { is_in_cue = false }
    is_label = lines.get(place + 1) is some(next)
      and start_of(next) is not none
      and (starts_a_vtt_block or line.trim().parse_digits(10) is not none)
    if is_in_cue and not is_label and edit cues.last() is some(cue) { cue.text.add(" {line}") }
  }

  cues.map(cue => Cue { at: cue.at, text: plain(cue.text) }).filter(cue => not cue.text.is_blank())
}

// What's before the arrow in a line of times, whether or not it can be read.
fn start_of(line: Str) -> Str? {
  (start, some(_)) = line.cut_text("-->") else return none
  if is_like_a_time(start) { start } else { none }
}

fn is_like_a_time(text: Str) -> Bool {
  text.has(':') and text.chars.any(c => c.is_digit()) and not text.chars.any(unicode.is_letter)
}

const bare_tags: List<Text> = ["b", "c", "i", "rt", "ruby", "s", "u"]
const tags_with_values: List<Text> = ["font", "lang", "span", "v"]

// Drops styling such as <i> and {\an8}. Any other bracket is part of the words.
fn plain(text: Str) -> Text {
  bare = without_markup(without_markup(text, "<", ">"), "\{", "}")
  unicode.words(html.unescape(bare.replace(`\N`, " ").replace(`\n`, " "))).join(" ")
}

fn without_markup(text: Str, opening: Str, closing: Str) -> Text {
  var kept = ""
  for place, piece in text.split_text(opening) {
    if place == 0 {
      kept.add(piece)
    } else if piece.cut_text(closing) is (inside, some(after))
        and shown_for(inside) is some(shown) {
      kept.add(shown + after)
    } else {
      kept.add(opening + piece)
    }
  }

  kept
}

// What a viewer sees in place of these brackets, or none if they aren't markup.
fn shown_for(inside: Str) -> Str? {
  (tag, value) = unicode.trim_where(inside, c => c == '/' or c == ' ').cut(' ')
  name = tag.cut('.').0.lower_ascii()
  if name == "br" and value is none { return " " }
  is_tag = tags_with_values.has(name) or (bare_tags.has(name) and value is none)
  if is_tag or inside.starts_with(`\`) or is_like_a_time(inside) { "" } else { none }
}

test "an SRT file is read, whatever its line endings and styling" {
  file = "\u{feff}1\r\n00:01:35,900 --> 00:01:38,000\r\n\{\\an8}<i>Vous êtes</i>\r\ntrempée.\r\n\r\n2\r\n01:00:02,000 --> 01:00:03,000\r\n1 < 2\r\n"
  expect read(file) == [Cue { at: 95, text: "Vous êtes trempée." }, Cue { at: 3602, text: "1 < 2" }]
}

test "a WebVTT file is read, without its header, its notes or its empty cues" {
  file = "WEBVTT\n\nNOTE tu\n\nintro\n00:05.000 --> 00:06.000 line:0\n<v Nora>Toi &amp; moi\n\n00:07.000 --> 00:08.000\n\n"
  expect read(file) == [Cue { at: 5, text: "Toi & moi" }]
}

expect read("00:01 --> 00:02\n\u{200d}").is_empty()

test "any lines can be read, unless one has a bad time" (lines: List<Text>) {
  file = "00:01 --> 00:02\n{lines.join("\n")}"
  found = read(file) catch bad {
    expect file.lines()[bad.line_number - 1].contains("-->")
    return
  }

  expect found.all(cue => not cue.text.is_blank())
}
