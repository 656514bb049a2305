// The options of the selects that several screens and forms have.
import ../rules/series { PersonId, Series, Since }
import ../rules/words
import ./choice { Option }

pub fn people(series: Series) -> List<Option<PersonId>> {
  series.people.map(person => Option {
    value: person.id,
    label: person.label,
    heading: if person.wearer is none { "Characters" } else { "Disguises" },
  })
}

pub fn characters(series: Series) -> List<Option<PersonId>> {
  series.people
    .filter(person => person.wearer is none)
    .map(person => Option { value: person.id, label: person.label })
}

// The places in the story, in order.
pub fn places(series: Series) -> List<Option<Since>> {
  var found: List<Option<Since>> = [Option { value: :start, label: "The start" }]
  for time, scene in series.scenes {
    found.push(Option { value: :scene(scene.id), label: words.scene(series, time) })
  }

  found
}
