// A place in an episode, in whole seconds from its start.

// A timecode has two digits for its hours.
const last_second = 100 * 3600 - 1

pub type Timecode = Int where 0 <= it <= last_second

// Writes "04:05", or "1:04:05" from the first hour on.
pub fn show(at: Timecode) -> Text {
  clock = "{(at / 60 % 60).zero_pad(2)}:{(at % 60).zero_pad(2)}"
  if at < 3600 { clock } else { "{at / 3600}:{clock}" }
}

// Reads "4:05", "64:05" or "1:04:05". A fraction of a second, as in "00:04:05,120", is dropped.
pub fn read(text: Str) -> Timecode? {
  dotted = text.trim().replace(",", ".")
  (clock, fraction) = dotted.cut('.')
  if fraction is some(digits) and digits.parse_digits(10) is none { return none }

  match clock.split(':').list() {
    [minutes, seconds] => Timecode.of(try part(minutes, 6000) * 60 + try part(seconds, 60))
    [hours, minutes, seconds] => {
      Timecode.of(try part(hours, 100) * 3600 + try part(minutes, 60) * 60 + try part(seconds, 60))
    }
    else => none
  }
}

fn part(digits: Str, limit: Int) -> Int? {
  number = try digits.parse_digits(10)
  if number < limit { number } else { none }
}

expect show(245) == "04:05" and show(3845) == "1:04:05"
expect read(" 4:05 ") == 245 and read("64:05") == 3845 and read("01:04:05,999") == 3845

test "what isn't a time is refused" {
  for text in ["", "12", "4:60", "1:60:00", "-4:05", "4:05.x", "4:", "1:2:3:4", "100:00:00"] {
    expect read(text) is none
  }
}

test "a timecode reads back as it was shown" (at: Timecode) { expect read(show(at)) == at }
