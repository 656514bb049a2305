// Draws edits of every kind, which build a whole series from nothing and take it apart again. Ids
// come from small ranges, so that entries are often replaced, and now and then refer to nothing.
import random { Rng }
import ./edits { Edit, Placement, Revision }
import ./series {
  Address, Episode, EpisodeId, Form, FormId, Group, GroupId, Insight, Language, LanguageId, Line,
  LineId, Membership, Name, NameId, Omission, Party, Person, PersonId, Reveal, Rule, RuleId, Scene,
  SceneId, Series, Since,
}

pub fn empty_series() -> Series {
  var rng = random.new(0)
  Series { title: "Test", languages: [language(edit rng)] }
}

// Nearly always one of those that are there.
fn one_of(edit rng: Rng, ids: [Int]) -> Int {
  if rng.chance(0.02) { rng.below(8) } else { rng.choice(ids) else 0 }
}

fn a_language(edit rng: Rng, series: Series) -> LanguageId {
  // Half of everything is in the first language, so that its rules meet.
  ids = series.languages.map(it => Int(it.id))
  LanguageId(if rng.chance(0.5) { ids[0] } else { one_of(edit rng, ids) })
}

fn a_person(edit rng: Rng, series: Series) -> PersonId {
  PersonId(one_of(edit rng, series.people.map(it => Int(it.id))))
}

fn a_character(edit rng: Rng, series: Series) -> PersonId {
  PersonId(one_of(edit rng, series.people.filter(it => it.wearer is none).map(it => Int(it.id))))
}

fn an_episode(edit rng: Rng, series: Series) -> EpisodeId {
  EpisodeId(one_of(edit rng, series.episodes.map(it => Int(it.id))))
}

fn a_scene(edit rng: Rng, series: Series) -> SceneId {
  SceneId(one_of(edit rng, series.scenes.map(it => Int(it.id))))
}

fn a_party(edit rng: Rng, series: Series) -> Party {
  match rng.below(4) {
    0 => :anyone
    1 => :group(GroupId(one_of(edit rng, series.groups.map(it => Int(it.id)))))
    else => :person(a_person(edit rng, series))
  }
}

fn a_since(edit rng: Rng, series: Series) -> Since {
  if rng.chance(0.4) { :start } else { :scene(a_scene(edit rng, series)) }
}

fn a_reveal(edit rng: Rng, series: Series) -> Reveal {
  match rng.below(6) {
    0 => :not_yet
    1 | 2 => :known
    else => :episode(an_episode(edit rng, series))
  }
}

fn an_address(edit rng: Rng, series: Series, listener: Party) -> Address {
  fitting = series.names.filter(it => it.owner == listener or it.owner is not :person(_))
  names = if rng.chance(0.85) { fitting } else { copy series.names }
  form = FormId(if rng.chance(0.9) { rng.below(2) } else { 2 })
  name = NameId(one_of(edit rng, names.map(it => Int(it.id))))
  Address {
    form: if rng.chance(0.7) { form } else { none },
    name: if not names.is_empty() and rng.chance(0.6) { name } else { none },
  }
}

// Each word here is one form's, one name's or one person's, so a test can tell whose it is.
fn word(edit rng: Rng, stem: Str, id: Int) -> Text { "{stem}{id}{["a", "b"][rng.below(2)]}" }

fn language(edit rng: Rng) -> Language {
  id = rng.below(3)
  var forms = List<Form>()
  for at in 0..rng.between(2, 3) {
    forms.push(Form { id: FormId(at), word: word(edit rng, "form", at), tone: :neutral })
  }

  Language { id: LanguageId(id), name: "Language{id}", forms }
}

// The first four are characters, and the rest disguises, though either may turn into the other.
fn person(edit rng: Rng, series: Series) -> Person {
  id = rng.below(7)
  label = if rng.chance(0.05) { "PERSON0" } else { "Person{id}" }
  var drawn = Person { id: PersonId(id), label }
  if (id < 4) != rng.chance(0.05) { return drawn }
  drawn.wearer = a_character(edit rng, series)
  drawn.unmasked = a_reveal(edit rng, series)
  for other in series.people {
    if other.wearer is none and other.id != drawn.wearer and rng.chance(0.5) {
      drawn.insights.push(Insight { who: other.id, since: a_since(edit rng, series) })
    }
  }

  drawn
}

fn group(edit rng: Rng, series: Series) -> Group {
  id = rng.below(3)
  var members = List<Membership>()
  for _ in 0..rng.below(6) {
    (who, since) = (a_person(edit rng, series), a_since(edit rng, series))
    until = a_scene(edit rng, series)
    members.push(Membership { who, since, until: if rng.chance(0.3) { until } else { none } })
  }

  Group { id: GroupId(id), label: "Group{id}", members }
}

fn name(edit rng: Rng, series: Series) -> Name {
  id = rng.below(8)

  // Most edits to a name only respell it, or change when it's revealed.
  var owner = a_party(edit rng, series)
  if series.name(NameId(id)) is some(was) and rng.chance(0.8) { owner = was.owner }
  var drawn = Name { id: NameId(id), owner, text: word(edit rng, "Name", id) }
  drawn.revealed = a_reveal(edit rng, series)
  spelling = word(edit rng, "Nom", id)
  language = a_language(edit rng, series)
  if rng.chance(0.5) { drawn.spellings[language] = spelling }
  phrase = if rng.chance(0.5) { "Saint {spelling}" } else { drawn.text.upper_ascii() }
  if rng.chance(0.3) { drawn.harmless[a_language(edit rng, series)] = [phrase] }
  drawn
}

fn scene(edit rng: Rng, series: Series) -> Edit {
  id = rng.below(7)
  cast = rng.sample(series.people.map(it => it.id), min(4, series.people.size))
  (episode, starts) = (an_episode(edit rng, series), 10 * rng.between(1, 5))
  placement: Placement = match rng.below(3) {
    0 => :unchanged
    1 => :last
    else => :before(a_scene(edit rng, series))
  }

  :put_scene(Scene { id: SceneId(id), title: gossip(edit rng), episode, starts, cast }, placement)
}

// A title or a reason, which may name anyone and have any name.
pub fn gossip(edit rng: Rng) -> Text {
  "Person{rng.below(7)} and {word(edit rng, "Name", rng.below(16))}"
}

fn rule(edit rng: Rng, series: Series) -> Rule {
  since = a_since(edit rng, series)
  if rng.chance(0.25) and rng.choice(series.rules) is some(moved) { return Rule { ..moved, since } }
  (speaker, listener) = (a_party(edit rng, series), a_party(edit rng, series))
  said = an_address(edit rng, series, listener)
  why = gossip(edit rng)
  (id, language) = (RuleId(rng.below(24)), a_language(edit rng, series))
  Rule { id, language, speaker, listener, since, form: said.form, name: said.name, why }
}

// A form's word and a name's spelling, as far as the series has them.
pub fn words_for(series: Series, language: LanguageId, said: Address) -> List<Text> {
  var found = List<Text>()
  for own in series.languages.filter(it => it.id == language) {
    for form in own.forms.filter(it => it.id == said.form) { found.push(form.word) }
  }

  for own in series.names.filter(it => it.id == said.name) {
    found.push(own.spellings.get(language) else own.text)
  }

  found
}

// An old one is saved again as it is. A new one's text is blank, or just the words that it uses,
// which may be followed by those of two forms, and by anyone's name.
fn line(edit rng: Rng, series: Series) -> Line {
  is_deliberate = rng.chance(0.15)
  if rng.chance(0.3) and rng.choice(series.lines) is some(was) {
    return Line { ..was, is_deliberate }
  }

  (speaker, listener) = (a_person(edit rng, series), a_person(edit rng, series))
  (language, episode) = (a_language(edit rng, series), an_episode(edit rng, series))
  used = an_address(edit rng, series, :person(listener))
  var said = words_for(series, language, used)
  if rng.chance(0.3) {
    for id in 0..2 {
      said.append(words_for(series, language, Address { form: FormId(id) }))
    }
  }

  if rng.chance(0.25) { said.push(word(edit rng, "Name", rng.below(8))) }
  text = if rng.chance(0.2) { "" } else { said.join(" ") }
  (id, at) = (LineId(rng.below(10)), 5 * rng.between(1, 14))
  Line { id, language, episode, at, speaker, listener, text, used, is_deliberate }
}

// Nearly all that it saves, leaves out, retimes or removes is of its own language and episode.
fn revision(edit rng: Rng, series: Series) -> Revision {
  saved = line(edit rng, series)
  (language, episode) = (saved.language, saved.episode)
  var drawn = Revision { language, episode, saved: if rng.chance(0.5) { [saved] } else { [] } }
  if rng.chance(0.05) { drawn.episode = an_episode(edit rng, series) }
  id = LineId(rng.between(8, 20))
  if rng.chance(0.6) {
    drawn.left_out.push(Omission { id, language, episode, at: 5, text: "Out" })
  }

  known = series.lines.map(it => (it.id, it.language, it.episode))
    + series.left_out.map(it => (it.id, it.language, it.episode))
  for it in known {
    if not rng.chance(if (it.1, it.2) == (language, episode) { 0.5 } else { 0.03 }) { continue }
    if rng.chance(0.3) {
      _ = drawn.removed.add(it.0)
    } else {
      drawn.retimed[it.0] = 5 * rng.between(1, 14)
    }
  }

  // One that's both removed and saved is logged anew, so it's in today's words, as any new one is.
  for edit it in drawn.saved {
    if drawn.removed.has(it.id) { it.text = words_for(series, language, it.used).join(" ") }
  }

  drawn
}

fn removal(edit rng: Rng) -> Edit {
  match rng.below(8) {
    0 => :remove_language(LanguageId(rng.below(3)))
    1 => :remove_person(PersonId(rng.below(7)))
    2 => :remove_group(GroupId(rng.below(3)))
    3 => :remove_name(NameId(rng.below(8)))
    4 => :remove_episode(EpisodeId(rng.below(4)))
    5 => :remove_scene(SceneId(rng.below(7)))
    6 => :remove_rule(RuleId(rng.below(24)))
    else => :remove_line(LineId(rng.below(10)))
  }
}

pub fn random_edit(edit rng: Rng, series: Series) -> Edit {
  match rng.below(105) {
    0 => :retitle(["Other", " "][rng.below(2)])
    1..=4 => :put_language(language(edit rng))
    5..=16 => :put_person(person(edit rng, series))
    17..=23 => :put_group(group(edit rng, series))
    24..=33 => :put_name(name(edit rng, series))
    34..=38 => {
      (id, next) = (EpisodeId(rng.below(4)), an_episode(edit rng, series))
      :put_episode(Episode { id, title: "" }, if rng.chance(0.5) { next } else { none })
    }
    39..=48 => scene(edit rng, series)
    49..=76 => :put_rule(rule(edit rng, series))
    77..=85 => :put_lines([line(edit rng, series)])
    86..=87 => :put_lines([line(edit rng, series), line(edit rng, series)])
    88..=90 => :mark_seen([LineId(rng.below(10)), LineId(rng.below(10))])
    91..=95 => :revise(revision(edit rng, series))
    else => removal(edit rng)
  }
}

pub fn random_series(seed: Int) -> Series {
  var rng = random.new(seed), series = empty_series()
  for _ in 0..300 {
    series = edits.applied(series, random_edit(edit rng, series)) catch _ { continue }
  }

  series
}
