import ./direction_model { Direction, arrows_leave_the_speaker, as_read }
import ./helpers { add_rule, ann, bob, crew, small_series, tu }

const left_to_right_labels: List<Text> = ["Nora", "Félix (2)", "Нора", "安藤"]

// A name that's pasted from a subtitle often has a mark that opens a run, and none that closes it.
const other_labels: List<Text> = [
  "نورا", "פליקס", "ނޫރާ", "𞤀𞤥𞤢", "Mr فلیکس", "نورا Keller", "نورا (2)", "\u{202b}نورا",
  "\u{202c}נורה", "Nora\u{200f}", "٠٠٧", "007", "???",
]

test "the arrow leaves the speaker, whatever the two names and the text around them" {
  var series = small_series()
  rule = add_rule(edit series, :group(crew), :person(bob), :start, form: tu)
  for speaker in left_to_right_labels + other_labels {
    for listener in left_to_right_labels + other_labels {
      (series.people[0].label, series.groups[0].label) = (speaker, speaker)
      series.people[1].label = listener
      for shown in [pair(series, ann, bob), parties(series, rule)] {
        expect as_read(shown) == as_read("{speaker} → {listener}")
        for line in [shown, "12:48  {shown}: تو", "نورا {shown} and {shown}"] {
          expect Direction.all.all(paragraph => arrows_leave_the_speaker(line, paragraph))
        }

        if [speaker, listener].all(it => left_to_right_labels.has(it)) {
          expect shown == "{speaker} → {listener}"
        }
      }
    }
  }
}
