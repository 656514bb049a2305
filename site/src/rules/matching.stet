// Matches a file's subtitles one to one with those that the series has for its episode.
import ./timecode { Timecode }

// All that a match goes by.
pub data Mark { at: Timecode, words: Text }

// How many seconds a subtitle can move, and still be the same one.
const furthest_move = 5

// The place in `known` of each subtitle's match. `file` is in order of time, and within a second,
// a tie goes to the one that's first in its list.
pub fn partners(file: [Mark], known: [Mark]) -> List<Size?> {
  places = List<Size>.filled_by(known.size, place => place)
  by_second = places.group_by(place => Int(known[place].at))
  var found = List<Size?>.filled(file.size, none), is_taken = List.filled(known.size, false)

  // The unchanged have moved by nothing, and the retimed follow, nearest first.
  for moved in 0..=furthest_move {
    for place, mark in file {
      if found[place] is not none { continue }
      near = (by_second.get(mark.at - moved) else []) + (by_second.get(mark.at + moved) else [])
      partner =
        near.first_where(it => not is_taken[it] and known[it].words == mark.words) else continue
      found[place] = partner
      is_taken[partner] = true
    }
  }

  // The reworded come last.
  for place, is_alone in alone(file.map(mark => mark.at)) {
    if found[place] is not none or not is_alone { continue }
    [partner] = (by_second.get(file[place].at) else []).filter(it => not is_taken[it]) else continue
    found[place] = partner
    is_taken[partner] = true
  }

  found
}

// Whether each subtitle is the only one at its second.
pub fn alone(seconds: [Timecode]) -> List<Bool> {
  by_second = seconds.group_by(at => at)
  seconds.map(at => by_second[at].size == 1)
}
