// The options of the selects that several screens and forms have.
import ../rules/series { PersonId, Series }
import ./choice { Option }

pub fn people(series: Series) -> List<Option<PersonId>> {
  series.people.map(person => Option {
    value: person.id,
    label: person.label,
    heading: if person.wearer is none { "Characters" } else { "Disguises" },
  })
}
