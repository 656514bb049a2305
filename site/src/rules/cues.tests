// Writes files in the ways that subtitles are really written, and reads their words back.

test "an SRT file is read, whatever its line endings and styling" {
  file = "\u{feff}1\r\n00:01:35,900 --> 00:01:38,000\r\n\{\\an8}<i>Vous êtes</i>\r\ntrempée.\r\n\r\n2\r\n01:00:02,000 --> 01:00:03,000\r\n1 < 2\r\n"
  expect read(file) == [Cue { at: 95, text: "Vous êtes trempée." }, Cue { at: 3602, text: "1 < 2" }]
}

test "a WebVTT file is read, without its header, its notes or its empty cues" {
  file = "WEBVTT\n\nNOTE tu\n\nintro\n00:05.000 --> 00:06.000 line:0\n<v Nora>Toi &amp; moi\n\n00:07.000 --> 00:08.000\n\n"
  expect read(file) == [Cue { at: 5, text: "Toi & moi", voice: "Nora" }]
}

test "a cue that has nothing to see is dropped" {
  expect read("00:01 --> 00:02\n\u{200d}").is_empty()
}

test "any lines can be read, unless one has a bad time" (lines: List<Text>) {
  file = "00:01 --> 00:02\n{lines.join("\n")}"
  found = read(file) catch bad {
    refused = file.lines()[bad.line_number - 1]
    expect refused.contains("-->")
      or refused.split('>').list().any(timecode.begins_with_a_whole_time)
    return
  }

  expect found.all(cue => not cue.text.is_blank())
}

// What a file has, and what a viewer sees of it.
const pieces: List<(Text, Text)> = [
  ("Anton", "Anton"),
  ("<i>Anton</i>", "Anton"),
  (`<font color="#ff0">Anton</font>`, "Anton"),
  ("<c.loud>Anton</c><00:01.500>", "Anton"),
  (`{\an8}Anton`, "Anton"),
  ("C'est<br>Anton", "C'est Anton"),
  (`C'est\NAnton`, "C'est Anton"),
  ("F&eacute;lix&nbsp;&lt;3 &#233;t&#xe9;", "Félix <3 été"),
  ("<< Anton >>", "<< Anton >>"),
  ("<<c'est Anton>> <I saw Anton>", "<<c'est Anton>> <I saw Anton>"),
  ("<Anton><br />", "<Anton>"),
  ("<3 <b>Anton</b>", "<3 Anton"),
  (`{Anton}`, `{Anton}`),
  ("Par ici --> Anton", "Par ici --> Anton"),
  ("Chambre 19", "Chambre 19"),
]

const gaps: List<Text> = [" ", "\n", "\n\n", "\n \n"]
const voices: List<Text> = ["Nora", "NORA", "Mrs Brandt"]

type Piece = Int where 0 <= it <= 14
type Gap = Int where 0 <= it <= 3
type Voice = Int where 0 <= it <= 2
type Dash = hyphen | styled | long

// A piece may begin with a voice tag, a dash on a new line, or both in either order.
data Said { gap: Gap, voice: Voice?, dash: Dash?, is_tag_first: Bool, piece: Piece }
data Written { first: Said, rest: List<Said>, is_labeled: Bool, is_cramped: Bool }

table spelled(dash: Dash) -> Str {
  :hyphen => "- "
  :styled => "&lrm;<i>-</i>"
  :long   => "— "
}

fn typed(said: Said) -> Text {
  tag = said.voice.map(voice => "<v {voices[voice]}>") else ""
  dash = said.dash.map(it => spelled(it)) else return gaps[said.gap] + tag + pieces[said.piece].0
  "\n{if said.is_tag_first { tag + dash } else { dash + tag }}{pieces[said.piece].0}"
}

test "a file's every word is read, as its speaker's, and nothing else" (
  written: List<Written>,
  is_vtt: Bool,
  is_dos: Bool,
) {
  var file = if is_vtt { "WEBVTT\n\nNOTE Anton\nis a secret\n" } else { "" }
  var wanted = List<Cue>()
  for at, cue in written {
    if is_vtt { file.add("\nNOTE tu\n") }
    if is_vtt or not cue.is_cramped { file.add("\n") }
    if cue.is_labeled {
      file.add(if is_vtt { "cue-{at}\n" } else { "{at + 1}\n" })
    }

    file.add("{at}:00.000 --> {at}:02.000\n")
    for place, said in [cue.first] + cue.rest {
      file.add(if place == 0 { typed(said).trim() } else { typed(said) })
      (voice, seen) = (said.voice.map(it => voices[it]), pieces[said.piece].1)
      is_other = voice is some(name) and name.upper_ascii() != wanted.last()?.voice?.upper_ascii()
      if place == 0 or said.dash is not none or is_other {
        wanted.push(Cue { at: at * 60, text: seen, voice })
      } else {
        wanted[wanted.size - 1].text.add(" {seen}")
      }
    }

    file.add("\n")
  }

  expect read(if is_dos { file.replace("\n", "\r\n") } else { file }) == wanted
}

fn parts_of(text: Str) -> Text {
  found = read("00:01 --> 00:02\n{text}")
  found.map(cue => "{cue.voice else "?"}: {cue.text}").join(" | ")
}

test parts_of {
  "- Tu viens ?\n- Je te suis."                    => "?: Tu viens ? | ?: Je te suis."
  "Tu viens ?<br>–Je te suis."                     => "?: Tu viens ? | ?: Je te suis."
  "Tu viens\navec moi ?"                           => "?: Tu viens avec moi ?"
  "Viens-tu - ou pas ?"                            => "?: Viens-tu - ou pas ?"
  "<v Felix>Tu viens ?\n- Je te suis."             => "Felix: Tu viens ? | ?: Je te suis."
  "<v Felix>\n- Tu viens ?"                        => "Felix: Tu viens ?"
  "<v Felix>Tu viens ?</v> <v.loud Nora>Oui !</v>" => "Felix: Tu viens ? | Nora: Oui !"
  "<v Felix>Tu viens</v>\n<v FELIX>avec moi ?"     => "Felix: Tu viens avec moi ?"
  "<v F&eacute;lix>Tu <v>viens ?"                  => "Félix: Tu viens ?"
  "-\n- Oui."                                      => "?: Oui."
}

// What a slip of the hand may put in a line, in place of a character or before it.
const slips: List<Text> = [
  "", " ", "O", "l", "7", ":", ";", ".", ",", "-", "—", "=", "<", ">", "：",
]

fn with_one_slip(line: Str) -> List<Text> {
  var found = List<Text>()
  for at in 0..line.size {
    for slip in slips {
      found.extend(["{line[..at]}{slip}{line[at..]}", "{line[..at]}{slip}{line[at + 1..]}"])
    }
  }

  found
}

test "after any one slip in a line of times, every subtitle is read, or that line is refused" {
  for (top, times) in [
    ("1", "00:33:20,000 --> 00:33:22,000"),
    ("1", "00:33:20,000-->00:33:22,000"),
    ("WEBVTT\n\nNOTE on the roof\n", "33:20.000 --> 33:22.000 line:0"),
  ] {
    for mistyped in with_one_slip(times) {
      for (first, second) in [(mistyped[..], times), (times, mistyped[..])] {
        file = "{top}\n{first}\nAnton ?\n\n2\n{second}\nFélix ?\n"
        found = read(file) catch bad {
          expect file.lines()[bad.line_number - 1] == mistyped
          continue
        }

        expect found.map(cue => cue.text) == ["Anton ?", "Félix ?"]
      }
    }
  }
}

test "words are still words when they have times in them" {
  for words in [
    "10:00 -> 12:00",
    "Départ 12:30 --> 14:00",
    "1:23.456 au premier tour",
    "Il est 00:33:20,000",
    "12:30, 1.000 francs",
  ] {
    expect parts_of(words) == "?: {words}"
  }

  expect parts_of("<00:01.200>Tu <00:01.500>viens ?") == "?: Tu viens ?"
}

test "a WebVTT note may have any times in it" {
  file = "WEBVTT\n\nNOTE 00:03.000 -> 00:05.000\n00:03.000 was too soon\n\n00:05.000 --> 00:06.000\nToi !"
  expect read(file) == [Cue { at: 5, text: "Toi !" }]
}
