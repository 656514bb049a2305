// How a pair's arrow is drawn, by a model of Unicode's algorithm for text that runs both ways.
import unicode

pub type Direction = left_to_right | right_to_left

fn own_direction(c: Char) -> Direction? {
  if c == '\u{200f}' or unicode.script(c) is :arabic | :hebrew | :thaana | :adlam {
    return :right_to_left
  }

  if c == '\u{200e}' or unicode.is_letter(c) { :left_to_right } else { none }
}

// An arrow takes the direction of the letters on both sides of it if they agree, and otherwise that
// of the text around it. It points right either way, so only one direction has it leave the
// speaker.
pub fn arrows_leave_the_speaker(line: Str, paragraph: Direction = :left_to_right) -> Bool {
  var around: List<Direction> = [paragraph], sides: List<Direction> = [paragraph]
  var arrows = List<(Int, Direction)>()
  for c in line.chars {
    match c {
      '→' => arrows.push((sides.size, around[around.size - 1]))
      '\u{202a}' | '\u{202b}' => {
        around.push(if c == '\u{202a}' { :left_to_right } else { :right_to_left })
        sides.push(around[around.size - 1])
      }
      '\u{202c}' => if around.size > 1 and around.pop() is some(ended) { sides.push(ended) }
      '0'..='9' => sides.push(sides[sides.size - 1])
      else => if own_direction(c) is some(direction) { sides.push(direction) }
    }
  }

  sides.push(paragraph)
  not arrows.is_empty() and arrows.all(((at, outer)) => {
    (if sides[at - 1] == sides[at] { sides[at] } else { outer }) == :left_to_right
  })
}

// What's left of a text without the marks that set its direction.
pub fn as_read(text: Str) -> Text {
  unicode.split_where(text, unicode.is_default_ignorable).join("")
}
