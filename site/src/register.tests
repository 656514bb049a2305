// A series of the size that a long-running show reaches. `stet profile` on this file times each
// step.
import test_tabs { open_tab }
import ./page_steps { check_summary, choose_file, figures }
import ./rules/languages { Preset }
import ./rules/series {
  Address, Episode, EpisodeId, FormId, Group, GroupId, Line, LineId, Membership, Name, NameId,
  Person, PersonId, Rule, RuleId, Scene, SceneId,
}
import ./rules/verdicts

const person_count = 30
const episode_count = 24
const scene_count = episode_count * 25

fn someone(number: Int) -> PersonId { PersonId(number % person_count) }

// In each scene, one person talks to the next. Every third scene has a turning point, and every
// scene has five subtitles.
fn long_series() -> Series {
  french = LanguageId(1)
  var built = Series {
    title: "The Long Run",
    languages: [Preset.french.language(french)],
    people: List.filled_by(person_count, at => Person { id: someone(at), label: "Person {at}" }),
    groups: [
      Group {
        id: GroupId(1),
        label: "Staff",
        members: List.filled_by(10, at => Membership { who: someone(at) }),
      },
    ],
    names: List.filled_by(90, at => Name {
      id: NameId(at),
      owner: :person(someone(at)),
      text: "Name{at}",
      revealed: if at < 75 { :known } else { :episode(EpisodeId(at - 70)) },
    }),
    episodes: List.filled_by(episode_count, at => Episode { id: EpisodeId(at), title: "" }),
    rules: [
      Rule {
        id: RuleId(-1),
        language: french,
        speaker: :anyone,
        listener: :anyone,
        form: FormId(2),
      },
    ],
  }

  for at in 0..scene_count {
    (speaker, listener, episode, starts) =
      (someone(at), someone(at + 1), EpisodeId(at / 25), at % 25 * 100)
    built.scenes.push(Scene {
      id: SceneId(at),
      title: "Scene {at}",
      episode,
      starts,
      cast: [speaker, listener, someone(at + 7)],
    })

    if at % 3 == 0 {
      built.rules.push(Rule {
        id: RuleId(at),
        language: french,
        speaker: :person(speaker),
        listener: :person(listener),
        since: :scene(SceneId(at)),
        form: FormId(at / person_count % 2 + 1),
      })
    }

    for second in 0..5 {
      line = Line {
        id: LineId(at * 5 + second),
        language: french,
        episode,
        at: starts + second,
        speaker,
        listener,
        text: "Où êtes-vous allé hier soir ?",
        used: Address { form: FormId(2) },
      }

      built.lines.push(Line { ..line, seen: verdicts.expected(built, line) })
    }
  }

  built
}

test "a series of 600 scenes and 3,000 subtitles can be worked on" with test_tabs {
  set_time_limit(180s)
  tab = open_tab("/")
  tab.store(:local, "series", series_file.write(long_series()))
  tab.reload()
  tab.click("Next scene")
  tab.click("Guides")
  tab.click("Scenes")
  tab.click("Subtitles")
  expect figures(tab) == "3,000, 2,500, 500, 0"
  tab.click("Timeline")
  tab.press_in("Person 0 → Person 1: tu, from Scene 60 (E3)", "right")
  expect tab.is_visible("5 subtitles need another look")
  tab.click("Subtitles 5 for another look")
  tab.click("Mark all as seen")
  expect figures(tab) == "3,000, 2,505, 495, 0"
}

test "a form that 3,000 subtitles use can be reworded, and a long file checked" with test_tabs {
  set_time_limit(180s)
  tab = open_tab("/?show=series")
  tab.store(:local, "series", series_file.write(long_series()))
  tab.reload()
  tab.click("Edit French")
  tab.type("Word 2", "vos")
  tab.click("Save")
  tab.click("Subtitles 2500 for another look")
  expect figures(tab) == "3,000, 0, 3,000, 0"

  // Every hundredth subtitle has a name that episode 11 reveals.
  blocks = List.filled_by(1500, at => {
    "{at / 60}:{(at % 60).zero_pad(2)} --> 59:00\nTu as vu Name{if at % 100 == 0 { 80 } else { 1 }} ?\n"
  })

  tab.click("Check a file")
  choose_file(tab, blocks.join("\n"))
  tab.type("Who speaks at 00:00", "Person 0 → Person 7")
  expect check_summary(tab)
    == "1,425 new, 75 reworded, 0 retimed, 0 unchanged and 50 missing. 1,425 need a pair. The file has 15 spoilers."
}
