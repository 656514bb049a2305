// Lists the subtitles that need another look, since the guide's answer for them has changed
// (rule 12).
import ./series { LanguageId, Line, Series, Wording }
import ./verdicts { expected, expected_wording }
import ./words

// What the guide said when someone last looked at a subtitle, in the words that it had then.
pub fn seen_wording(series: Series, line: Line) -> Wording {
  line.seen_as else words.wording(series, line.language, line.seen)
}

pub fn needs_another_look(series: Series, line: Line) -> Bool {
  seen_wording(series, line) != expected_wording(series, line)
}

// The subtitles for which the guide says something different after a change, and no others.
pub fn affected_lines(before: Series, after: Series) -> List<Line> {
  claim every line in after.lines {
    result.has(line) == (expected(before, line) != expected(after, line))
  }

  claim every line in result { after.lines.has(line) }

  // One that had been looked at stays listed until someone looks again, or the change is taken
  // back.
  claim every line in result {
    needs_another_look(before, line) or needs_another_look(after, line)
  }

  after.lines.filter(line => expected(before, line) != expected(after, line))
}

// The subtitles of every language for which the guide has changed since they were last looked at.
pub fn awaiting_a_look(series: Series) -> List<Line> {
  claim every line in series.lines {
    result.has(line) == (seen_wording(series, line) != expected_wording(series, line))
  }

  claim every line in result { series.lines.has(line) }

  series.lines.filter(line => needs_another_look(series, line))
}

spec fn airs_by(series: Series, one: Line, other: Line) -> Bool {
  ours = series.episode_place(one.episode) else return true
  theirs = series.episode_place(other.episode) else return true
  ours < theirs or (ours == theirs and one.at <= other.at)
}

// One language's share of these subtitles, in the order that they air.
pub fn in_airing_order(series: Series, lines: [Line], language: LanguageId) -> List<Line> {
  claim is_permutation(result, lines.filter(line => line.language == language))
  claim every at in 1..result.size { airs_by(series, result[at - 1], result[at]) }

  own = lines.filter(line => line.language == language)
  own.sorted_by(line => (words.episode_number(series, line.episode), line.at))
}
