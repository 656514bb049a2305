// Reads SRT and WebVTT files, as far as it takes to get each subtitle's start and its words.
import unicode
import ./timecode { Timecode }

pub data Cue { at: Timecode, text: Text }

// A cue is a line with "-->" in it and the lines up to the next blank one. Anything else, such as a
// cue's number or a header, is passed over.
pub fn read(file: Str) -> List<Cue> {
  var cues = List<Cue>(), is_in_cue = false
  for line in file.lines() {
    if start_of(line) is some(at) {
      cues.push(Cue { at, text: "" })
      is_in_cue = true
    } else if line.is_blank() {
      is_in_cue = false
    } else if is_in_cue and edit cues.last() is some(cue) {
      cue.text.add(" {line}")
    }
  }

  cues.map(cue => Cue { at: cue.at, text: plain(cue.text) }).filter(cue => not cue.text.is_empty())
}

fn start_of(line: Str) -> Timecode? {
  (start, some(_)) = line.cut_text("-->") else return none
  timecode.read(start)
}

// Drops styling such as <i> and {\an8}. A bracket that's never closed is part of the words.
fn plain(text: Str) -> Text {
  bare = without(without(text, '<', '>'), '{', '}').replace("&nbsp;", " ").replace("&amp;", "&")
  unicode.words(bare).join(" ")
}

fn without(text: Str, opening: u8, closing: u8) -> Text {
  var kept = "", rest = text
  while rest.cut(opening) is (before, some(inside)) and inside.cut(closing) is (_, some(after)) {
    kept.add(before)
    rest = after
  }

  kept + rest
}

test "an SRT file is read, whatever its line endings and styling" {
  file = "\u{feff}1\r\n00:01:35,900 --> 00:01:38,000\r\n\{\\an8}<i>Vous êtes</i>\r\ntrempée.\r\n\r\n2\r\n01:00:02,000 --> 01:00:03,000\r\n1 < 2\r\n"
  expect read(file) == [Cue { at: 95, text: "Vous êtes trempée." }, Cue { at: 3602, text: "1 < 2" }]
}

test "a WebVTT file is read, without its header, its notes or its empty cues" {
  file = "WEBVTT\n\nNOTE tu\n\nintro\n00:05.000 --> 00:06.000 line:0\n<v Nora>Toi &amp; moi\n\n00:07.000 --> 00:08.000\n\n"
  expect read(file) == [Cue { at: 5, text: "Toi & moi" }]
}

test "any lines can be read" (lines: List<Text>) {
  expect read("00:01 --> 00:02\n{lines.join("\n")}").all(cue => not cue.text.is_blank())
}
