// The options of the selects that several screens and forms have.
import ../rules/series {
  EpisodeId, FormId, Language, LanguageId, Name, NameId, Party, PersonId, Reveal, SceneId, Series,
  Since,
}
import ../rules/words
import ./choice { Option }

pub fn people(series: Series) -> List<Option<PersonId>> {
  series.people.map(person => Option {
    value: person.id,
    label: person.label,
    heading: if person.wearer is none { "Characters" } else { "Disguises" },
  })
}

pub fn characters(series: Series) -> List<Option<PersonId>> {
  series.people
    .filter(person => person.wearer is none)
    .map(person => Option { value: person.id, label: person.label })
}

// The places in the story, in order.
pub fn places(series: Series) -> List<Option<Since>> {
  var found: List<Option<Since>> = [Option { value: :start, label: "The start" }]
  for time, scene in series.scenes {
    found.push(Option { value: :scene(scene.id), label: words.scene(series, time) })
  }

  found
}

// The scenes at which something can end.
pub fn endings(series: Series) -> List<Option<SceneId?>> {
  var found: List<Option<SceneId?>> = [Option { value: none, label: "The end" }]
  for time, scene in series.scenes {
    found.push(Option { value: scene.id, label: words.scene(series, time) })
  }

  found
}

pub fn reveals(series: Series) -> List<Option<Reveal>> {
  var found: List<Option<Reveal>> = [Option { value: :known, label: "From the start" }]
  for episode in series.episodes {
    found.push(Option { value: :episode(episode.id), label: words.episode(series, episode.id) })
  }

  found.push(Option { value: :not_yet, label: "Not in any episode yet" })
  found
}

pub fn episodes(series: Series) -> List<Option<EpisodeId>> {
  series.episodes.map(episode => Option {
    value: episode.id,
    label: words.episode(series, episode.id),
  })
}

pub fn forms(language: Language, without: Str) -> List<Option<FormId?>> {
  var found: List<Option<FormId?>> = [Option { value: none, label: without }]
  for form in language.forms { found.push(Option { value: form.id, label: form.word }) }
  found
}

pub fn names(offered: [Name], language: LanguageId, without: Str) -> List<Option<NameId?>> {
  var found: List<Option<NameId?>> = [Option { value: none, label: without }]
  for name in offered {
    found.push(Option { value: name.id, label: name.spelled_in(language) })
  }

  found
}

pub fn parties(series: Series) -> List<Option<Party>> {
  var found: List<Option<Party>> = people(series)
    .map(it => Option { value: :person(it.value), label: it.label, heading: it.heading })
  for group in series.groups {
    found.push(Option { value: :group(group.id), label: group.label, heading: "Groups" })
  }

  found.push(Option { value: :anyone, label: "Anyone", heading: "Groups" })
  found
}
