// What has to hold of a series for it to be saved. Every edit and every opened file is checked.
import unicode
import ./series {
  Address, Group, Language, Line, Name, NameId, Omission, Person, Reveal, Rule, Scene, Series,
  Since,
}
import ./spotting
import ./wholeness_promises

// Each message has to make sense for a form, for a removal and for a file.
pub table Fault       | message: Str {
  repeated_id         | "Two entries have the same id."
  untitled            | "It needs a title."
  unnamed             | "It needs a name."
  name_taken          | "That name is already taken."
  no_language         | "A series needs at least one language."
  no_form             | "A language needs at least one form, and each form needs its word."
  repeated_form       | "Two forms have the same word."
  bad_disguise        | "A disguise is worn by a character, and seen through by the others."
  listed_twice        | "Someone is listed twice."
  leaves_too_soon     | "Someone would leave a group before they had been in it."
  scenes_collide      | "Another scene of that episode starts at the same time."
  rules_collide       | "These two already have a turning point there. Edit that one instead."
  says_nothing        | "Choose a form, a name or both."
  talks_to_self       | "The speaker and the listener are the same."
  name_of_another     | "A turning point would use someone else's name."
  harmless_name       | "A harmless phrase can't be just the name, as its language spells it."
  lost_person         | "It refers to a character or a group that isn't in the series."
  lost_language       | "It refers to a language that isn't in the series."
  lost_form           | "A turning point or a subtitle would be left without its form."
  lost_name           | "A turning point or a subtitle would be left without its name."
  rule_lost_scene     | "A turning point would be left without its scene."
  member_lost_scene   | "Joining or leaving a group would be left without its scene."
  insight_lost_scene  | "Seeing through a disguise would be left without its scene."
  scene_lost_episode  | "A scene would be left without its episode."
  line_lost_episode   | "A subtitle would be left without its episode."
  secret_lost_episode | "A secret would be left without the episode that reveals it."
  strays              | "A file can change only the subtitles of its own language and episode."
  gone                | "That has been removed in the meantime."
}

// Fails with the first fault that it finds.
pub fn check(series: Series) {
  claim if succeeds { wholeness_promises.is_whole(series) }

  ensure(not series.title.is_blank(), :untitled)
  ensure(not series.languages.is_empty(), :no_language)
  check_ids(series)
  check_labels(series.languages.map(it => it.name))
  check_labels(series.people.map(it => it.label) + series.groups.map(it => it.label))
  for language in series.languages { check_language(language) }
  prove series.languages.all(language => language.forms.all_distinct(it => it.id))
  for person in series.people { check_person(series, person) }
  prove series.people.all(it => wholeness_promises.is_whole_person(series, it))
  for group in series.groups { check_group(series, group) }
  prove series.groups.all(it => wholeness_promises.is_whole_group(series, it))
  for name in series.names { check_name(series, name) }
  prove series.names.all(it => wholeness_promises.is_whole_name(series, it))
  for scene in series.scenes { check_scene(series, scene) }
  prove series.scenes.all(it => wholeness_promises.is_whole_scene(series, it))
  for rule in series.rules { check_rule(series, rule) }
  prove series.rules.all(it => wholeness_promises.is_whole_rule(series, it))
  for line in series.lines { check_line(series, line) }
  for omission in series.left_out { check_omission(series, omission) }
  ensure(are_distinct(series.scenes.map(it => (it.episode, it.starts))), :scenes_collide)
  ensure(
    are_distinct(series.rules.map(it => (it.language, it.speaker, it.listener, it.since))),
    :rules_collide,
  )
}

fn ensure(holds: Bool, fault: Fault) {
  if not holds { fail fault }
}

fn are_distinct<T: Key + Copy>(items: [T]) -> Bool { Set.of(items).size == items.size }

fn check_ids(series: Series) {
  claim succeeds == wholeness_promises.has_distinct_ids(series)

  ensure(are_distinct(series.languages.map(it => it.id)), :repeated_id)
  ensure(are_distinct(series.people.map(it => it.id)), :repeated_id)
  ensure(are_distinct(series.groups.map(it => it.id)), :repeated_id)
  ensure(are_distinct(series.names.map(it => it.id)), :repeated_id)
  ensure(are_distinct(series.episodes.map(it => it.id)), :repeated_id)
  ensure(are_distinct(series.scenes.map(it => it.id)), :repeated_id)
  ensure(are_distinct(series.rules.map(it => it.id)), :repeated_id)
  ensure(are_distinct(series.lines.map(it => it.id)), :repeated_id)
  ensure(are_distinct(series.left_out.map(it => it.id)), :repeated_id)
  logged = Set.of(series.lines.map(it => it.id))
  ensure(series.left_out.all(it => not logged.has(it.id)), :repeated_id)
}

fn check_labels(labels: [Text]) {
  ensure(labels.all(label => not label.is_blank()), :unnamed)
  ensure(are_distinct(labels.map(label => unicode.lower(label))), :name_taken)
}

fn check_language(language: Language) {
  claim if succeeds { language.forms.all_distinct(it => it.id) }

  forms = language.forms
  ensure(not forms.is_empty() and forms.all(form => not form.word.is_blank()), :no_form)
  ensure(are_distinct(forms.map(form => form.id)), :repeated_id)
  ensure(are_distinct(forms.map(form => form.word)), :repeated_form)
}

fn has_place(series: Series, since: Since) -> Bool { series.time_of(since) < series.scenes.size }

fn has_episode(series: Series, revelation: Reveal) -> Bool {
  revelation is not :episode(id) or series.episode_place(id) is not none
}

fn check_person(series: Series, person: Person) {
  claim if succeeds { wholeness_promises.is_whole_person(series, person) }

  wearer = person.wearer
    else return ensure(person.insights.is_empty() and person.unmasked == :known, :bad_disguise)

  ensure(has_episode(series, person.unmasked), :secret_lost_episode)
  characters = person.insights.map(insight => insight.who) + [wearer]
  ensure(are_distinct(characters), :listed_twice)
  for id in characters {
    character = series.person(id) else fail Fault.lost_person
    ensure(character.wearer is none, :bad_disguise)
  }

  ensure(person.insights.all(insight => has_place(series, insight.since)), :insight_lost_scene)
}

fn check_group(series: Series, group: Group) {
  claim if succeeds { wholeness_promises.is_whole_group(series, group) }

  ensure(are_distinct(group.members), :listed_twice)
  for member in group.members {
    ensure(series.person(member.who) is not none, :lost_person)
    ensure(has_place(series, member.since), :member_lost_scene)
    if member.until is some(end) {
      ensure(has_place(series, :scene(end)), :member_lost_scene)
      ensure(series.time_of(member.since) < series.time_of(:scene(end)), :leaves_too_soon)
    }
  }
}

fn check_name(series: Series, name: Name) {
  claim if succeeds { wholeness_promises.is_whole_name(series, name) }

  ensure(
    not name.text.is_blank() and name.spellings.all((_, text) => not text.is_blank()),
    :unnamed,
  )
  ensure(series.has_party(name.owner), :lost_person)
  ensure(name.spellings.all((id, _) => series.language(id) is not none), :lost_language)
  ensure(name.harmless.all((id, _) => series.language(id) is not none), :lost_language)
  ensure(has_episode(series, name.revealed), :secret_lost_episode)
  for language, phrases in name.harmless {
    ensure(phrases.all(it => not spotting.are_alike(it, name.spelled_in(language))), :harmless_name)
  }
}

fn check_scene(series: Series, scene: Scene) {
  claim if succeeds { wholeness_promises.is_whole_scene(series, scene) }

  ensure(not scene.title.is_blank(), :untitled)
  ensure(series.episode_place(scene.episode) is not none, :scene_lost_episode)
  ensure(scene.cast.all(id => series.person(id) is not none), :lost_person)
  ensure(are_distinct(scene.cast), :listed_twice)
}

fn check_rule(series: Series, rule: Rule) {
  claim if succeeds { wholeness_promises.is_whole_rule(series, rule) }

  language = series.language(rule.language) else fail Fault.lost_language
  ensure(series.has_party(rule.speaker) and series.has_party(rule.listener), :lost_person)
  ensure(rule.speaker is not :person(_) or rule.speaker != rule.listener, :talks_to_self)
  ensure(rule.form is not none or rule.name is not none, :says_nothing)
  ensure(has_place(series, rule.since), :rule_lost_scene)
  ensure(rule.form is not some(id) or language.form(id) is not none, :lost_form)
  if rule.name is some(id) {
    name = series.name(id) else fail Fault.lost_name
    ensure(name.owner is not :person(_) or name.owner == rule.listener, :name_of_another)
  }
}

fn check_line(series: Series, line: Line) {
  claim if succeeds { wholeness_promises.is_whole_line(series, line) }

  language = series.language(line.language) else fail Fault.lost_language
  ensure(series.episode_place(line.episode) is not none, :line_lost_episode)
  ensure([line.speaker, line.listener].all(id => series.person(id) is not none), :lost_person)
  ensure(line.speaker != line.listener, :talks_to_self)
  ensure(line.used != Address {} or not line.text.is_blank(), :says_nothing)
  ensure(line.used.form is not some(id) or language.form(id) is not none, :lost_form)
  ensure(line.used.name is not some(id) or series.name(id) is not none, :lost_name)
}

fn check_omission(series: Series, omission: Omission) {
  claim if succeeds { wholeness_promises.is_whole_omission(series, omission) }

  ensure(series.language(omission.language) is not none, :lost_language)
  ensure(series.episode_place(omission.episode) is not none, :line_lost_episode)
}
