// Writes files in the ways that subtitles are really written, and reads their words back.

// What a file has, and what a viewer sees of it.
const pieces: List<(Text, Text)> = [
  ("Anton", "Anton"),
  ("<i>Anton</i>", "Anton"),
  (`<font color="#ff0">Anton</font>`, "Anton"),
  ("<v Nora><c.loud>Anton</c><00:01.500>", "Anton"),
  (`{\an8}Anton`, "Anton"),
  ("C'est<br>Anton", "C'est Anton"),
  (`C'est\NAnton`, "C'est Anton"),
  ("F&eacute;lix&nbsp;&lt;3 &#233;t&#xe9;", "Félix <3 été"),
  ("<< Anton >>", "<< Anton >>"),
  ("<<c'est Anton>> <I saw Anton>", "<<c'est Anton>> <I saw Anton>"),
  ("<Anton><br />", "<Anton>"),
  ("<3 <b>Anton</b>", "<3 Anton"),
  (`{Anton}`, `{Anton}`),
  ("Par ici --> Anton", "Par ici --> Anton"),
  ("Chambre 19", "Chambre 19"),
]

const gaps: List<Text> = [" ", "\n", "\n\n", "\n \n"]

type Piece = Int where 0 <= it <= 14
type Gap = Int where 0 <= it <= 3
data Written { first: Piece, rest: List<(Gap, Piece)>, is_labeled: Bool, is_cramped: Bool }

test "a file's every word is read, and nothing else" (
  written: List<Written>,
  is_vtt: Bool,
  is_dos: Bool,
) {
  var file = if is_vtt { "WEBVTT\n\nNOTE Anton\nis a secret\n" } else { "" }
  var wanted = List<Cue>()
  for at, cue in written {
    if is_vtt { file.add("\nNOTE tu\n") }
    if is_vtt or not cue.is_cramped { file.add("\n") }
    if cue.is_labeled {
      file.add(if is_vtt { "cue-{at}\n" } else { "{at + 1}\n" })
    }

    file.add("{at}:00.000 --> {at}:02.000\n{pieces[cue.first].0}")
    var seen = pieces[cue.first].1
    for (gap, piece) in cue.rest {
      file.add("{gaps[gap]}{pieces[piece].0}")
      seen.add(" {pieces[piece].1}")
    }

    file.add("\n")
    wanted.push(Cue { at: at * 60, text: seen })
  }

  expect read(if is_dos { file.replace("\n", "\r\n") } else { file }) == wanted
}
