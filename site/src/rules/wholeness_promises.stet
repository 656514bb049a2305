// What it means for nothing in a series to be left dangling (rule 25). Nothing here runs.
import ./series {
  EpisodeId, FormId, Group, LanguageId, Line, Name, NameId, Omission, Party, Person, PersonId,
  Reveal, Rule, Scene, SceneId, Series, Since,
}

// An id stands for one entry, and whatever an entry refers to is in the series. What a subtitle
// remembers of the guide isn't a reference, and may have gone.
pub spec fn is_whole(series: Series) -> Bool {
  has_distinct_ids(series)
    and not series.languages.is_empty()
    and series.languages.all(language => language.forms.all_distinct(it => it.id))
    and series.people.all(person => is_whole_person(series, person))
    and series.groups.all(group => is_whole_group(series, group))
    and series.names.all(name => is_whole_name(series, name))
    and series.scenes.all(scene => is_whole_scene(series, scene))
    and series.rules.all(rule => is_whole_rule(series, rule))
    and series.lines.all(line => is_whole_line(series, line))
    and series.left_out.all(omission => is_whole_omission(series, omission))
}

pub spec fn has_distinct_ids(series: Series) -> Bool {
  series.languages.all_distinct(it => it.id)
    and series.people.all_distinct(it => it.id)
    and series.groups.all_distinct(it => it.id)
    and series.names.all_distinct(it => it.id)
    and series.episodes.all_distinct(it => it.id)
    and series.scenes.all_distinct(it => it.id)
    and series.rules.all_distinct(it => it.id)
    and series.lines.all_distinct(it => it.id)
    and series.left_out.all_distinct(it => it.id)
    and series.left_out.all(omission => series.lines.all(line => line.id != omission.id))
}

// A disguise is worn by a character, and never by another disguise.
pub spec fn is_whole_person(series: Series, person: Person) -> Bool {
  (person.wearer is not some(id) or series.people.any(it => it.id == id and it.wearer is none))
    and has_reveal(series, person.unmasked)
    and person.insights.all(it => has_person(series, it.who) and has_since(series, it.since))
}

pub spec fn is_whole_group(series: Series, group: Group) -> Bool {
  every member in group.members {
    has_person(series, member.who)
      and has_since(series, member.since)
      and (member.until is not some(end) or has_scene(series, end))
  }
}

pub spec fn is_whole_name(series: Series, name: Name) -> Bool {
  has_party(series, name.owner)
    and has_reveal(series, name.revealed)
    and (every id, _ in name.spellings { series.languages.any(it => it.id == id) })
    and every id, _ in name.harmless { series.languages.any(it => it.id == id) }
}

pub spec fn is_whole_scene(series: Series, scene: Scene) -> Bool {
  has_episode(series, scene.episode) and scene.cast.all(id => has_person(series, id))
}

pub spec fn is_whole_rule(series: Series, rule: Rule) -> Bool {
  has_party(series, rule.speaker)
    and has_party(series, rule.listener)
    and has_since(series, rule.since)
    and has_words(series, rule.language, rule.form, rule.name)
}

pub spec fn is_whole_line(series: Series, line: Line) -> Bool {
  has_person(series, line.speaker)
    and has_person(series, line.listener)
    and has_episode(series, line.episode)
    and has_words(series, line.language, line.used.form, line.used.name)
}

pub spec fn is_whole_omission(series: Series, omission: Omission) -> Bool {
  series.languages.any(it => it.id == omission.language) and has_episode(series, omission.episode)
}

spec fn has_person(series: Series, id: PersonId) -> Bool { series.people.any(it => it.id == id) }

spec fn has_scene(series: Series, id: SceneId) -> Bool { series.scenes.any(it => it.id == id) }

spec fn has_episode(series: Series, id: EpisodeId) -> Bool {
  series.episodes.any(it => it.id == id)
}

spec fn has_party(series: Series, party: Party) -> Bool {
  match party {
    :person(id) => has_person(series, id)
    :group(id) => series.groups.any(it => it.id == id)
    :anyone => true
  }
}

spec fn has_since(series: Series, since: Since) -> Bool {
  since is not :scene(id) or has_scene(series, id)
}

spec fn has_reveal(series: Series, revelation: Reveal) -> Bool {
  revelation is not :episode(id) or has_episode(series, id)
}

spec fn has_words(series: Series, language: LanguageId, form: FormId?, name: NameId?) -> Bool {
  series.languages.any(
    it => it.id == language and (form is none or it.forms.any(own => own.id == form))
  ) and (name is none or series.names.any(it => it.id == name))
}
