// A place in an episode, in whole seconds from its start.
import unicode

// A timecode has two digits for its hours.
const last_second = 100 * 3600 - 1

pub type Timecode = Int where 0 <= it <= last_second

// Writes "04:05", or "1:04:05" from the first hour on.
pub fn show(at: Timecode) -> Text {
  clock = "{(at / 60 % 60).zero_pad(2)}:{(at % 60).zero_pad(2)}"
  if at < 3600 { clock } else { "{at / 3600}:{clock}" }
}

// Reads "4:05", "64:05" or "1:04:05". A fraction of a second, as in "00:04:05,120", is dropped.
pub fn read(text: Str) -> Timecode? {
  dotted = text.trim().replace(",", ".")
  (clock, fraction) = dotted.cut('.')
  if fraction is some(digits) and digits.parse_digits(10) is none { return none }

  match clock.split(':').list() {
    [minutes, seconds] => Timecode.of(try part(minutes, 6000) * 60 + try part(seconds, 60))
    [hours, minutes, seconds] => {
      Timecode.of(try part(hours, 100) * 3600 + try part(minutes, 60) * 60 + try part(seconds, 60))
    }
    else => none
  }
}

fn part(digits: Str, limit: Int) -> Int? {
  number = try digits.parse_digits(10)
  if number < limit { number } else { none }
}

// It has a colon, digits and no letters, though it may not be one that can be read.
pub fn is_like_a_time(text: Str) -> Bool {
  text.has(':') and text.chars.any(c => c.is_digit()) and not text.chars.any(unicode.is_letter)
}

// A whole time is to the thousandth of a second, with at least two digits for its minutes.
pub fn begins_with_a_whole_time(text: Str) -> Bool {
  (time, _) = unicode.split_prefix_where(text.trim(), c => c.is_digit() or c is ':' | ',' | '.')
  time.size >= "00:00,000".size and time[time.size - 4] is ',' | '.' and read(time) is not none
}

expect show(245) == "04:05" and show(3845) == "1:04:05"
expect read(" 4:05 ") == 245 and read("64:05") == 3845 and read("01:04:05,999") == 3845

test "what isn't a time is refused" {
  for text in ["", "12", "4:60", "1:60:00", "-4:05", "4:05.x", "4:", "1:2:3:4", "100:00:00"] {
    expect read(text) is none
  }
}

test "a timecode reads back as it was shown" (at: Timecode) { expect read(show(at)) == at }
