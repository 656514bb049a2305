fn marks(written: [(Timecode, Text)]) -> List<Mark> {
  written.map(((at, words)) => Mark { at, words })
}

test "the same words match within five seconds, nearest first, and then the earlier" {
  expect partners(marks([(15, "a"), (36, "b")]), marks([(10, "a"), (30, "b")])) == [0, none]
  expect partners(marks([(7, "a"), (11, "a")]), marks([(10, "a")])) == [none, 0]
  expect partners(marks([(8, "a"), (12, "a")]), marks([(10, "a")])) == [0, none]
  expect partners(marks([(10, "a")]), marks([(12, "a"), (8, "a")])) == [1]
}

test "other words match only where one of each is left, and the file has no other" {
  expect partners(marks([(10, "b")]), marks([(10, "a")])) == [0]
  expect partners(marks([(11, "b")]), marks([(10, "a")])) == [none]
  expect partners(marks([(10, "c")]), marks([(10, "a"), (10, "b")])) == [none]
  expect partners(marks([(10, "a"), (10, "c")]), marks([(10, "a"), (10, "b")])) == [0, none]
  expect partners(marks([(10, "c"), (12, "a")]), marks([(10, "a"), (10, "b")])) == [1, 0]
}

// Lists every match of the same words, from the best to the worst, and takes those that are free.
fn model_partners(file: [Mark], known: [Mark]) -> List<Size?> {
  var offers = List<(Int, Int, Int, Size, Size)>()
  for ours, one in file {
    for theirs, other in known {
      distance = (Int(one.at) - other.at).abs()
      if one.words == other.words and distance <= 5 {
        offers.push((distance, other.at, one.at, theirs, ours))
      }
    }
  }

  var found = List<Size?>.filled(file.size, none)
  for (_, _, _, theirs, ours) in offers.sorted() {
    if found[ours] is none and not found.has(theirs) { found[ours] = theirs }
  }

  for ours, one in file {
    var left = List<Size>()
    for theirs, other in known {
      if other.at == one.at and not found.has(theirs) { left.push(theirs) }
    }

    if found[ours] is none and left.size == 1 and file.count(it => it.at == one.at) == 1 {
      found[ours] = left[0]
    }
  }

  found
}

type Second = Int where 0 <= it <= 14
type Word = oui | non | toi

fn drawn(written: [(Second, Word)]) -> List<Mark> {
  written.map(((at, word)) => Mark { at, words: word.name })
}

test "subtitles are matched as the model matches them" (
  written: List<(Second, Word)>,
  logged: List<(Second, Word)>,
) {
  (file, known) = (drawn(written).sorted_by(mark => mark.at), drawn(logged))
  expect partners(file, known) == model_partners(file, known)
}
