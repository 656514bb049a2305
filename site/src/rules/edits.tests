import ./helpers {
  add_rule, ann, bob, bobby, cat, crew, du, episode_one, episode_three, episode_two, french, german,
  line_at, monk, prince, scene_at, since, small_series, tu, vous,
}
import ./remarks
import ./series { Address, Insight, Membership }
import ./series_file

// Ann switches to tu at time 2, and has a subtitle at each of times 1 to 3.
fn logged_series() -> Series {
  var series = small_series()
  add_rule(edit series, :group(crew), :group(crew), :start, form: vous)
  add_rule(edit series, :person(ann), :person(bob), since(2), form: tu, name: bobby)
  lines = [
    line_at(series, 1, form: vous),
    line_at(series, 2, form: tu),
    line_at(series, 3, form: tu),
  ]
  applied(series, :put_lines(lines))
}

fn to_look_at(series: Series) -> List<Bool> {
  series.lines.map(line => looks.needs_another_look(series, line))
}

test "a moved turning point's subtitles stay listed until they're seen, or it's moved back" {
  series = logged_series()
  expect to_look_at(series) == [false, false, false]
  moved = applied(series, :put_rule(Rule { ..series.rules[1], since: since(4) }))
  expect to_look_at(moved) == [false, true, true]
  expect to_look_at(applied(moved, :mark_seen([moved.lines[1].id]))) == [false, false, true]
  expect to_look_at(applied(moved, :put_rule(series.rules[1]))) == [false, false, false]
}

test "making a scene a flashback lists its subtitles too" {
  series = logged_series()
  moved = applied(series, :put_scene(series.scenes[3], :before(scene_at(1))))
  expect moved.scenes.map(scene => scene.id) == [0, 3, 1, 2, 4].map(time => scene_at(time))
  expect to_look_at(moved) == [false, false, true]
  expect applied(series, :put_scene(series.scenes[3], :unchanged)) == series
}

test "episodes can be put in another order" {
  series = small_series()
  moved = applied(series, :put_episode(series.episodes[0], episode_three))
  expect moved.episodes.map(episode => episode.id) == [episode_two, episode_one, episode_three]
  expect applied(moved, :put_episode(series.episodes[1], none)).episodes[2].id == episode_two
}

test "a character takes their disguises, names, rules and subtitles with them" {
  after = applied(logged_series(), :remove_person(bob))
  expect after.people.map(person => person.id) == [ann, cat]
  expect after.names.is_empty() and after.lines.is_empty() and after.rules.size == 1
  expect after.scenes[0].cast == [ann] and after.groups[0].members.size == 2
  expect applied(logged_series(), :remove_person(ann)).people[2].insights.is_empty()
}

test "a language or a group takes its rules with it" {
  series = logged_series()
  expect applied(series, :remove_language(german)).rules == series.rules
  expect applied(series, :remove_group(crew)).rules == series.rules[1..]
  after = applied(series, :remove_language(french))
  expect after.rules.is_empty() and after.lines.is_empty()
  expect applied(after, :remove_language(german)) fails Fault.no_language
}

test "what's still in use can't be removed" {
  series = logged_series()
  expect applied(series, :remove_name(bobby)) fails Fault.lost_name
  expect applied(series, :remove_scene(scene_at(2))) fails Fault.insight_lost_scene
  expect applied(series, :remove_scene(scene_at(4))) fails Fault.member_lost_scene
  expect applied(series, :remove_episode(episode_two)) fails Fault.secret_lost_episode
  expect applied(series, :remove_episode(episode_one)) fails Fault.scene_lost_episode
  without_tu = Language { ..series.languages[0], forms: [series.languages[0].forms[1]] }
  expect applied(series, :put_language(without_tu)) fails Fault.lost_form
  moved = applied(series, :put_rule(Rule { ..series.rules[1], since: since(3) }))
  expect applied(moved, :remove_scene(scene_at(3))) fails Fault.rule_lost_scene
}

test "a group can't be removed while someone is called by its title" {
  comrade = Name { id: NameId(90), owner: :group(crew), text: "Comrade" }
  series = applied(logged_series(), :put_name(comrade))
  expect applied(series, :remove_group(crew)).name(comrade.id) is none
  in_use = applied(series, :put_rule(Rule { ..series.rules[1], name: comrade.id }))
  expect applied(in_use, :remove_group(crew)) fails Fault.lost_name
}

test "a turning point has to make sense" {
  series = logged_series()
  rule = series.rules[1]
  expect applied(series, :put_rule(Rule { ..rule, id: RuleId(1) })) fails Fault.rules_collide
  expect applied(series, :put_rule(Rule {
    ..rule,
    form: none,
    name: none,
  })) fails Fault.says_nothing

  expect applied(series, :put_rule(Rule {
    ..rule,
    speaker: :person(bob),
  })) fails Fault.talks_to_self

  expect applied(series, :put_rule(Rule { ..rule, form: du })) fails Fault.lost_form
  expect applied(series, :put_rule(Rule {
    ..rule,
    listener: :person(monk),
  })) fails Fault.name_of_another
}

test "a person, a group or a scene has to make sense" {
  series = small_series()
  expect applied(series, :put_person(Person { id: cat, label: "ANN" })) fails Fault.name_taken
  expect applied(series, :put_person(Person { id: cat, label: " " })) fails Fault.unnamed
  expect applied(series, :put_person(Person {
    id: cat,
    label: "Cat",
    wearer: monk,
  })) fails Fault.bad_disguise

  never_in = Membership { who: ann, since: since(2), until: scene_at(2) }
  expect applied(series, :put_group(Group {
    id: crew,
    label: "Crew",
    members: [never_in],
  })) fails Fault.leaves_too_soon

  expect applied(
    series,
    :put_scene(Scene { ..series.scenes[1], id: SceneId(1) }, :last),
  ) fails Fault.scenes_collide
}

test "the list keeps the spelling of a name that has since been removed" {
  var series = logged_series()
  series = applied(series, :put_lines([line_at(series, 3, name: prince)]))
  series = applied(series, :put_rule(Rule { ..series.rules[1], name: prince }))
  series = applied(series, :remove_name(bobby))
  expect words.phrase(looks.seen_wording(series, series.lines[2])) == "Bobby"
}

test "a text that has today's spelling too agrees, and so does one that only had a form's sign" {
  var series = logged_series()
  both = Line { ..line_at(series, 2, name: bobby), text: "Bobby, Sir Bobby !" }
  sign = Line { ..line_at(series, 3, form: tu), text: "Et toi ?" }
  series = applied(series, :put_lines([both, sign]))
  series = applied(series, :put_name(Name { ..series.names[0], text: "Sir Bobby" }))
  var language = series.languages[0]
  language.forms[0].word = "thou"
  series = applied(series, :put_language(language))
  expect to_look_at(series) == [false, true, true]
  expect series.lines.all(line => verdicts.verdict(series, line) == :agrees)
}

test "a name that's corrected by hand isn't held to the spelling of the one that it replaces" {
  var series = logged_series()
  series =
    applied(series, :put_lines([Line { ..line_at(series, 2, name: prince), text: "Prince" }]))
  series = applied(series, :put_name(Name { ..series.names[1], text: "Duke" }))
  series = applied(series, :put_lines([Line { ..series.lines[1], used: Address { name: bobby } }]))
  expect verdicts.verdict(series, series.lines[1]) == :agrees
}

test "a subtitle that's given twice in one edit keeps its old spelling" {
  line = Line { ..line_at(small_series(), 2, name: bobby), text: "Bobby !" }
  var series = applied(logged_series(), :put_lines([line]))
  series = applied(series, :put_name(Name { ..series.names[0], text: "Robert" }))
  series = applied(series, :put_lines([Line { ..line, text: "" }, line]))
  expect verdicts.verdict(series, series.lines[1]) == :wrong_name
}

test "after any respelling, the new words agree and the old ones don't" {
  spellings: List<Text> = [
    "Bob", "Sir", "Sir Bob", "Bob-Lee", "Sir Bob Lee", "Emile", "Émile", "田中", "田中さん",
  ]
  for was in spellings {
    for now in spellings {
      var series = logged_series()
      series.names[0].text = was
      series.languages[0].forms[0].word = was
      logged = [line_at(series, 2, name: bobby), line_at(series, 3, form: tu)]
      series = applied(series, :put_lines(logged.map(it => Line { ..it, text: "Oui, {was} !" })))
      var language = series.languages[0]
      language.forms[0].word = now
      series = applied(series, :put_language(language))
      series = applied(series, :put_name(Name { ..series.names[0], text: now }))
      for line in series.lines[1..] {
        expect (verdicts.verdict(series, line) == :agrees) == (was == now)
        expect verdicts.verdict(series, Line { ..line, text: "Oui, {now} !" }) == :agrees
      }
    }
  }
}

test "a harmless phrase is refused if it's only the name as its language spells it" {
  var series = small_series()
  series.names[1].spellings[french] = "le Prince Émile"
  for (phrase, is_refused) in [
    ("le Prince Émile", true),
    ("le prince émile", true),
    ("LE PRINCE EMILE", true),
    ("le\u{a0}Prince  É\u{ad}mile", true),
    ("Prince", false),
    ("le Prince Émile Zola", false),
  ] {
    var name = copy series.names[1]
    name.harmless[french] = [phrase]
    if is_refused {
      expect applied(series, :put_name(name)) fails Fault.harmless_name
    } else {
      expect applied(series, :put_name(name)).names[1] == name
    }
  }

  // Nor can a respelling make it so.
  series.names[1].harmless[french] = ["Prince"]
  untranslated = Name { ..series.names[1], spellings: Map() }
  expect applied(series, :put_name(untranslated)) fails Fault.harmless_name
}

test "one that differs from the name by a gap is refused too, and dropped from an older series" {
  var series = small_series()
  series.names[1].spellings[french] = "安藤 健"
  series.names[1].harmless[french] = ["安藤健", "安藤健太"]
  expect applied(small_series(), :put_name(series.names[1])) fails Fault.harmless_name
  opened = series_file.read(series_file.write(series))
  series.names[1].harmless[french] = ["安藤健太"]
  expect opened == series
}

test "a subtitle that was logged for its two forms doesn't stop its language from dropping a sign" {
  line = Line { ..line_at(small_series(), 2), text: "Vous et toi." }
  var series = applied(logged_series(), :put_lines([line]))
  expect verdicts.verdict(series, line) == :two_forms
  var language = series.languages[0]
  language.forms[0].signs = []
  series = applied(series, :put_language(language))
  expect verdicts.verdict(series, line) == :no_rule
  expect remarks.remark(series, line) == "It's logged with no form and no name."
  expect applied(series, :put_lines([line])) fails Fault.says_nothing
}

test "a subtitle that's left out blocks no removal, and goes with its language or its episode" {
  extra = EpisodeId(90)
  var series = applied(logged_series(), :put_episode(Episode { id: extra, title: "" }, none))
  omission = Omission { id: LineId(1), language: german, episode: extra, at: 5, text: "Ihr da!" }
  series =
    applied(series, :revise(Revision { language: german, episode: extra, left_out: [omission] }))
  expect applied(series, :remove_person(ann)).left_out == [omission]
  expect applied(series, :remove_language(french)).left_out == [omission]
  expect applied(series, :remove_language(german)).left_out.is_empty()
  expect applied(series, :remove_episode(extra)).left_out.is_empty()
}
