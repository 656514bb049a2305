// What a series editor records, and how to find things in it.
import json { Json }
import ./timecode { Timecode }

pub type LanguageId = distinct Int
pub type FormId = distinct Int
pub type PersonId = distinct Int
pub type GroupId = distinct Int
pub type NameId = distinct Int
pub type EpisodeId = distinct Int
pub type SceneId = distinct Int
pub type RuleId = distinct Int
pub type LineId = distinct Int

pub table Tone | label: Str {
  familiar     | "Familiar"
  neutral      | "In between"
  formal       | "Formal"
  reverent     | "Reverent"
}

// A word for "you". Its `signs` are the other words that show it's being used, as "toi" does "tu".
pub data Form { key id: FormId, word: Text, tone: Tone, signs: List<Text> = [] }
pub data Language { key id: LanguageId, name: Text, forms: List<Form> }

// A place in the story. What begins at a scene holds for the whole of that scene.
pub type Since = start | scene(SceneId)

// The scene from which a character knows who is under a disguise.
pub data Insight { who: PersonId, since: Since }

// A character, or a disguise if it has a wearer. A disguise is a person in its own right, with its
// own groups, names and rules, since that's how it seems to those whom it fools.
pub data Person {
  key id: PersonId,
  label: Text,
  about: Text = "",
  wearer: PersonId? = none,
  insights: List<Insight> = [],
  unmasked: Reveal = :known,  // When the audience learns who the wearer is.
}

// `until` is the first scene in which the person no longer belongs.
pub data Membership { who: PersonId, since: Since = :start, until: SceneId? = none }
pub data Group { key id: GroupId, label: Text, members: List<Membership> = [] }

// Who a rule or a name is for.
pub type Party = person(PersonId) | group(GroupId) | anyone

// When the audience learns something. It's `not_yet` if no episode so far gives it away.
pub type Reveal = known | episode(EpisodeId) | not_yet

// Something to call a person, or a title for a whole group. A language uses `text` unless it has a
// spelling of its own. In a subtitle, it's neither a spoiler nor the name used where it stands
// within one of that language's `harmless` phrases.
pub data Name {
  key id: NameId,
  owner: Party,
  text: Text,
  revealed: Reveal = :known,
  spellings: Map<LanguageId, Text> = Map(),
  harmless: Map<LanguageId, List<Text>> = Map(),
}

pub data Episode { key id: EpisodeId, title: Text }

// A scene runs from `starts` until the next scene of its episode. The two orders can't always tell
// which scenes are the present, so one that's made a flashback or a flash-forward says so.
pub data Scene {
  key id: SceneId,
  title: Text,
  episode: EpisodeId,
  starts: Timecode,
  cast: List<PersonId> = [],
  is_out_of_order: Bool = false,
}

// A turning point: from `since` on, the speaker uses this form, this name or both for the listener.
pub data Rule {
  key id: RuleId,
  language: LanguageId,
  speaker: Party,
  listener: Party,
  since: Since = :start,
  form: FormId? = none,
  name: NameId? = none,
  why: Text = "",
}

// The form and the name that one person uses for another, as far as either is known.
pub data Address { form: FormId? = none, name: NameId? = none }

// An address, with the words that one language had for its form and its name at some time.
pub data Wording { form: Term<FormId>? = none, name: Term<NameId>? = none }
pub data Term<Id> { id: Id, text: Text }

// A logged subtitle. Its timecode says which scene it's in. `seen` is what the guide said when
// someone last looked at it, which is how a later change to the guide gets noticed.
pub data Line {
  key id: LineId,
  language: LanguageId,
  episode: EpisodeId,
  at: Timecode,
  speaker: PersonId,
  listener: PersonId,
  text: Text = "",
  used: Address,
  is_deliberate: Bool = false,
  seen: Address = Address {},
  // The words that `used` and `seen` had at the time. Each is none until an edit changes them.
  used_as: Wording? = none,
  seen_as: Wording? = none,
}

// A subtitle of a file that's left out, so that the file's next version doesn't ask about it again.
pub data Omission {
  key id: LineId,
  language: LanguageId,
  episode: EpisodeId,
  at: Timecode,
  text: Text,
}

pub data Series {
  title: Text,
  languages: List<Language> = [],
  people: List<Person> = [],
  groups: List<Group> = [],
  names: List<Name> = [],
  episodes: List<Episode> = [],  // These are in the order that they air.
  scenes: List<Scene> = [],      // These are in the order that they happen in the story.
  rules: List<Rule> = [],
  lines: List<Line> = [],
  left_out: List<Omission> = [],
}

pub Series is Json

pub fn Series.language(self, id: LanguageId) -> read Language? {
  @languages.first_where(language => language.id == id)
}

pub fn Language.form(self, id: FormId) -> read Form? { @forms.first_where(form => form.id == id) }

pub fn Series.person(self, id: PersonId) -> read Person? {
  claim if result is some(found) { found.id == id and @people.has(found) }
  claim result is not none or every person in @people { person.id != id }

  @people.first_where(person => person.id == id)
}

pub fn Series.group(self, id: GroupId) -> read Group? {
  claim if result is some(found) { found.id == id and @groups.has(found) }
  claim result is not none or every group in @groups { group.id != id }

  @groups.first_where(group => group.id == id)
}

pub fn Series.name(self, id: NameId) -> read Name? {
  claim if result is some(found) { found.id == id and @names.has(found) }
  claim result is not none or every name in @names { name.id != id }

  @names.first_where(name => name.id == id)
}

pub fn Series.rule(self, id: RuleId) -> read Rule? { @rules.first_where(rule => rule.id == id) }

pub fn Series.line(self, id: LineId) -> read Line? { @lines.first_where(line => line.id == id) }

pub fn Series.has_party(self, party: Party) -> Bool {
  match party {
    :person(id) => @person(id) is not none
    :group(id) => @group(id) is not none
    :anyone => true
  }
}

pub fn Name.spelled_in(self, language: LanguageId) -> Text { @spellings.get(language) else @text }

pub fn Name.harmless_in(self, language: LanguageId) -> List<Text> {
  @harmless.get(language) else []
}

// An episode's place in the order of airing, from 0.
pub fn Series.episode_place(self, id: EpisodeId) -> Int? {
  claim if result is some(place) { 0 <= place < @episodes.size and @episodes[place].id == id }
  claim every earlier in 0..(result else @episodes.size) { @episodes[earlier].id != id }

  @episodes.find_where(episode => episode.id == id)
}

// A scene's place in the story, from 0. The rules call this its time.
pub fn Series.scene_time(self, id: SceneId) -> Int? { @scenes.find_where(scene => scene.id == id) }

// The start is before every scene, and a scene that isn't in the story never comes.
pub fn Series.time_of(self, since: Since) -> Int {
  claim (result < 0) == (since == :start)
  claim if since is :scene(id) {
    result <= @scenes.size
      and (result == @scenes.size or @scenes[result].id == id)
      and every earlier in 0..result { @scenes[earlier].id != id }
  }

  match since {
    :start => -1
    :scene(id) => @scene_time(id) else @scenes.size
  }
}

// The time of the scene that's on screen at this point of an episode.
pub fn Series.time_on_screen(self, episode: EpisodeId, at: Timecode) -> Size? {
  claim (result is none) == @scenes.all(scene => scene.episode != episode or scene.starts > at)
  claim if result is some(time) {
    time < @scenes.size
      and @scenes[time].episode == episode
      and @scenes[time].starts <= at
      and every other in @scenes {
        other.episode != episode or other.starts > at or other.starts <= @scenes[time].starts
      }
  }

  var latest: Size? = none
  for time, scene in @scenes {
    if scene.episode != episode or scene.starts > at { continue }
    if latest is some(found) and @scenes[found].starts > scene.starts { continue }
    latest = time
  }

  latest
}
