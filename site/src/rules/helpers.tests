// A small series for the rules' tests to add to.
import ./address { Exchange }
import ./series {
  Address, Line, LineId, Episode, EpisodeId, Form, FormId, Group, GroupId, Insight, Language,
  LanguageId, Membership, Name, NameId, Party, Person, PersonId, Rule, RuleId, Scene, SceneId,
  Series, Since,
}

pub const french = LanguageId(1)
pub const german = LanguageId(2)
pub const tu = FormId(3)
pub const vous = FormId(4)
pub const du = FormId(5)
pub const ann = PersonId(6)
pub const bob = PersonId(7)
pub const cat = PersonId(8)
pub const monk = PersonId(9)
pub const crew = GroupId(10)
pub const bobby = NameId(11)
pub const prince = NameId(12)
pub const brother = NameId(13)
pub const episode_one = EpisodeId(21)
pub const episode_two = EpisodeId(22)
pub const episode_three = EpisodeId(23)

pub fn scene_at(time: Int) -> SceneId { SceneId(30 + time) }

pub fn since(time: Int) -> Since { :scene(scene_at(time)) }

// The scene at time 0 is a flashback in the last episode, and the one at time 4 is a glimpse of the
// future in the first. Ann and Bob are the crew, and Cat joins for times 2 and 3. The monk is Bob
// in disguise, which Ann knows from time 2. Episode 2 reveals that Bob is a prince.
pub fn small_series() -> Series {
  airings = [
    (episode_three, 600),
    (episode_one, 10),
    (episode_two, 0),
    (episode_three, 0),
    (episode_one, 600),
  ]
  Series {
    title: "Test",
    languages: [
      Language {
        id: french,
        name: "French",
        forms: [
          Form { id: tu, word: "tu", tone: :familiar, signs: ["toi", "t'"] },
          Form { id: vous, word: "vous", tone: :formal },
        ],
      },
      Language {
        id: german,
        name: "German",
        forms: [Form { id: du, word: "du", tone: :familiar }],
      },
    ],
    people: [
      Person { id: ann, label: "Ann" },
      Person { id: bob, label: "Bob" },
      Person { id: cat, label: "Cat" },
      Person {
        id: monk,
        label: "Monk",
        wearer: bob,
        insights: [Insight { who: ann, since: since(2) }],
      },
    ],
    groups: [
      Group {
        id: crew,
        label: "Crew",
        members: [
          Membership { who: ann },
          Membership { who: bob },
          Membership { who: cat, since: since(2), until: scene_at(4) },
        ],
      },
    ],
    names: [
      Name { id: bobby, owner: :person(bob), text: "Bobby" },
      Name { id: prince, owner: :person(bob), text: "Prince", revealed: :episode(episode_two) },
      Name { id: brother, owner: :person(monk), text: "Brother" },
    ],
    episodes: [episode_one, episode_two, episode_three].map(id => Episode { id, title: "" }),
    scenes: List.filled_by(5, time => {
      (episode, starts) = airings[time]
      Scene { id: scene_at(time), title: "Time {time}", episode, starts, cast: [ann, bob] }
    }),
  }
}

// Adds a French rule, and returns it.
pub fn add_rule(
  edit series: Series,
  speaker: Party,
  listener: Party,
  from: Since,
  form: FormId? = none,
  name: NameId? = none,
) -> ignorable Rule {
  id = RuleId(100 + series.rules.size)
  rule = Rule { id, language: french, speaker, listener, since: from, form, name }
  series.rules.push(rule)
  rule
}

// Ann says vous to Bob until time 2, and from then on tu and "Bobby".
pub fn with_switch() -> Series {
  var series = small_series()
  add_rule(edit series, :anyone, :anyone, :start, form: vous)
  add_rule(edit series, :person(ann), :person(bob), since(2), form: tu, name: bobby)
  series
}

pub fn exchange_at(time: Size, speaker: PersonId, listener: PersonId) -> Exchange {
  Exchange { language: french, time, speaker, listener }
}

// A French subtitle in which Ann speaks to Bob, five seconds into the scene at `time`.
pub fn line_at(series: Series, time: Size, form: FormId? = none, name: NameId? = none) -> Line {
  scene = series.scenes[time]
  Line {
    id: LineId(200 + time),
    language: french,
    episode: scene.episode,
    at: scene.starts + 5,
    speaker: ann,
    listener: bob,
    used: Address { form, name },
  }
}
