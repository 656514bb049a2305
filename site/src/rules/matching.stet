// Matches a file's subtitles one to one with those that the series has for its episode.
import ./timecode { Timecode }

// All that a match goes by.
pub data Mark { at: Timecode, words: Text }

// How many seconds a subtitle can move, and still be the same one.
const furthest_move = 5

// The two have the same words within five seconds, or the same second, at which the file has no
// other.
pub spec fn can_match(file: [Mark], ours: Mark, theirs: Mark) -> Bool {
  (ours.words == theirs.words and -5 <= ours.at - theirs.at <= 5)
    or (ours.at == theirs.at and file.count(it => it.at == ours.at) == 1)
}

// Each match is such a one, and none is used twice.
pub spec fn is_sound(file: [Mark], known: [Mark], found: [Size?]) -> Bool {
  found.size == file.size and every place, partner in found {
    if partner is some(it) {
      it < known.size
        and can_match(file, file[place], known[it])
        and every earlier in 0..place { found[earlier] != it }
    }
  }
}

spec fn is_tally(found: [Size?], is_taken: [Bool], size: Int) -> Bool {
  is_taken.size == size
    and (every at, is_used in is_taken { not is_used or found.has(at) })
    and every partner in found { partner is not some(it) or (it < size and is_taken[it]) }
}

// The subtitle has a match, or every one with its words that's less than `reach` away is taken.
spec fn is_served(ours: Mark, partner: Size?, known: [Mark], is_taken: [Bool], reach: Int) -> Bool {
  partner is not none or every at, theirs in known {
    ours.words != theirs.words or not (-reach < ours.at - theirs.at < reach) or is_taken[at]
  }
}

// The place in `known` of each subtitle's match. `file` is in order of time, and within a second,
// a tie goes to the one that's first in its list.
pub fn partners(file: [Mark], known: [Mark]) -> List<Size?> {
  claim result.size == file.size
  claim is_sound(file, known, result)

  // No two are both left over that have the same words within five seconds.
  claim every place, ours in file {
    result[place] is not none or every at, theirs in known {
      ours.words != theirs.words or (ours.at - theirs.at).abs() > 5 or result.has(at)
    }
  }

  places = List<Size>.filled_by(known.size, place => place)
  by_second = places.group_by(place => Int(known[place].at))
  prove every second, group in by_second {
    every it in group { it < known.size and known[it].at == second }
  }

  var found = List<Size?>.filled(file.size, none), is_taken = List.filled(known.size, false)

  // The unchanged have moved by nothing, and the retimed follow, nearest first.
  for moved in 0..furthest_move + 1 {
    for place, mark in file {
      invariant is_sound(file, known, found) and is_tally(found, is_taken, known.size)
      invariant every at, it in file {
        is_served(it, found[at], known, is_taken, if at < place { moved + 1 } else { moved })
      }

      if found[place] is not none { continue }
      near = (by_second.get(mark.at - moved) else []) + (by_second.get(mark.at + moved) else [])
      partner =
        near.first_where(it => not is_taken[it] and known[it].words == mark.words) else continue
      found[place] = partner
      is_taken[partner] = true
    }
  }

  // The reworded come last.
  for place, is_alone in alone(file.map(mark => mark.at)) {
    invariant is_sound(file, known, found) and is_tally(found, is_taken, known.size)

    if found[place] is not none or not is_alone { continue }
    [partner] = (by_second.get(file[place].at) else []).filter(it => not is_taken[it]) else continue
    found[place] = partner
    is_taken[partner] = true
  }

  found
}

// Whether each subtitle is the only one at its second.
pub fn alone(seconds: [Timecode]) -> List<Bool> {
  claim result.size == seconds.size
  claim every place, at in seconds { result[place] == (seconds.count(it => it == at) == 1) }

  by_second = seconds.group_by(at => at)
  seconds.map(at => by_second[at].size == 1)
}
