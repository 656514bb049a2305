// The people and the scenes of Hotel Meridian, the made-up series that a first visit opens.
import ../rules/languages { Preset }
import ../rules/series {
  Episode, EpisodeId, Group, GroupId, Insight, LanguageId, Membership, Name, NameId, Person,
  PersonId, Reveal, Scene, SceneId, Series, Since,
}

pub const french = LanguageId(1)
pub const german = LanguageId(2)
pub const staff = GroupId(1)
pub const family = GroupId(2)

pub table Role | label: Str       | about: Str {
  nora         | "Nora"           | "The new chambermaid, with a letter that she hasn't posted."
  felix        | "Felix"          | "The night porter, who was found as a child on the lake shore."
  countess     | "The Countess"   | "Owns the hotel, and hasn't left it since 1904."
  clara        | "Clara"          | "Her daughter, who would rather play the piano than marry."
  brandt       | "Mrs Brandt"     | "The housekeeper, and once the family's nurse."
  roux         | "Inspector Roux" | "Came about the safe, and stays for the cooking."
  lark         | "Mr Lark"        | "A pianist with a doubtful moustache."
}

// These are in the order of the story.
pub table Beat | title: Str               | episode: Int | minute: Int | cast: [Role] {
  nursery      | "The nursery, 1904"      | 2            | 14          | [:countess, :felix, :brandt]
  platform     | "The station platform"   | 4            | 9           | [:nora, :felix]
  arrival      | "The front desk"         | 1            | 0           | [:nora, :felix, :brandt]
  breakfast    | "Breakfast in the salon" | 1            | 12          | [:countess, :clara, :nora]
  safe         | "The empty safe"         | 1            | 27          | [:roux, :countess, :felix]
  linen        | "The linen room"         | 2            | 0           | [:roux, :nora, :brandt]
  pianist      | "A pianist checks in"    | 2            | 21          | [:lark, :countess, :nora]
  roof         | "On the roof"            | 2            | 33          | [:felix, :nora]
  laundry      | "Laundry at dawn"        | 3            | 0           | [:nora, :felix, :brandt]
  ball         | "The masked ball"        | 3            | 15          | [:countess, :lark, :roux]
  curtain      | "Behind the curtain"     | 3            | 31          | [:nora, :lark]
  quarrel      | "The quarrel"            | 4            | 0           | [:nora, :felix]
  locket       | "The locket"             | 4            | 18          | [:countess, :felix, :brandt]
  ferry        | "The last ferry"         | 4            | 36          | [:nora, :felix, :clara]
}

pub table Called | owner: Role | text: Str     | in_french: Str        | in_german: Str {
  miss_keller    | :nora       | "Miss Keller" | "Mademoiselle Keller" | "Fräulein Keller"
  nora           | :nora       | "Nora"        | ""                    | ""
  darling        | :felix      | "my darling"  | "mon trésor"          | "mein Schatz"
  felix          | :felix      | "Felix"       | "Félix"               | ""
  anton          | :felix      | "Anton"       | ""                    | ""
  my_lady        | :countess   | "my lady"     | "Madame la Comtesse"  | "Frau Gräfin"
  mother         | :countess   | "Mother"      | "Mère"                | "Mutter"
  miss_clara     | :clara      | "Miss Clara"  | "Mademoiselle Clara"  | "Komtesse"
  clara          | :clara      | "Clara"       | ""                    | ""
  mrs_brandt     | :brandt     | "Mrs Brandt"  | "Madame Brandt"       | "Frau Brandt"
  inspector      | :roux       | "Inspector"   | "Inspecteur"          | "Herr Inspektor"
  mr_lark        | :lark       | "Mr Lark"     | "Monsieur Lark"       | "Herr Lark"
}

pub fn Role.id(self) -> PersonId { PersonId(Int(self)) }

pub fn Beat.id(self) -> SceneId { SceneId(Int(self)) }

pub fn Beat.since(self) -> Since { :scene(@id()) }

pub fn Called.id(self) -> NameId { NameId(Int(self)) }

// The series before anything has been recorded about how its people speak.
pub fn story() -> Series {
  titles = ["The Night Train", "Room Nineteen", "Masks", "The Heir"]
  Series {
    title: "Hotel Meridian",
    languages: [Preset.french.language(french), Preset.german.language(german)],
    people: Role.all.map(person),
    groups: groups(),
    names: Called.all.map(name),
    episodes: List.filled_by(4, at => Episode { id: EpisodeId(at + 1), title: titles[at] }),
    scenes: Beat.all.map(scene),
  }
}

fn person(role: Role) -> Person {
  plain = Person { id: role.id(), label: role.label, about: role.about }
  if role != :lark { return plain }
  insight = Insight { who: Role.nora.id(), since: Beat.curtain.since() }
  Person { ..plain, wearer: Role.clara.id(), insights: [insight], unmasked: :episode(EpisodeId(3)) }
}

fn groups() -> List<Group> {
  felix = Role.felix.id()
  [
    Group {
      id: staff,
      label: "The staff",
      members: [
        Membership { who: Role.brandt.id() },
        Membership { who: Role.nora.id(), since: Beat.arrival.since() },
        Membership { who: felix, since: Beat.platform.since(), until: Beat.locket.id() },
      ],
    },
    Group {
      id: family,
      label: "The family",
      members: [
        Membership { who: Role.countess.id() },
        Membership { who: Role.clara.id() },
        Membership { who: felix, until: Beat.platform.id() },
        Membership { who: felix, since: Beat.locket.since() },
      ],
    },
  ]
}

fn name(called: Called) -> Name {
  var spellings = Map<LanguageId, Text>()
  if called.in_french != "" { spellings[french] = called.in_french }
  if called.in_german != "" { spellings[german] = called.in_german }
  revealed: Reveal = if called == :anton { :episode(EpisodeId(4)) } else { :known }
  Name {
    id: called.id(),
    owner: :person(called.owner.id()),
    text: called.text,
    revealed,
    spellings,
  }
}

fn scene(beat: Beat) -> Scene {
  Scene {
    id: beat.id(),
    title: beat.title,
    episode: EpisodeId(beat.episode),
    starts: beat.minute * 60,
    cast: beat.cast.map(role => role.id()),
  }
}
