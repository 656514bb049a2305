// What an episode's translator is told. It's made from the advice, and never straight from a rule,
// so that it can't repeat a name that the advice has held back.
import ./address { Exchange, advice, is_masked, is_revealed, rule_for }
import ./chronology { Airing }
import ./explaining
import ./fixes { Fix }
import ./guide_promises
import ./identity { pairs }
import ./secrecy_promises
import ./series { Address, EpisodeId, LanguageId, Name, Party, PersonId, Rule, Scene, Series }
import ./spotting { mentions_in_any_case }

pub data Guide {
  episode: EpisodeId,
  language: LanguageId,
  scenes: List<SceneGuide>,
  to_fix: List<Fix>,
}

// `heading` stands for the scene's title, which may give a secret away.
pub data SceneGuide { airing: Airing, heading: Text, entries: List<Entry> }

// `was` is how the speaker put it when these two were last on screen together, if that differs.
// `rivals` are those whom the notes name as having rules that disagree.
pub data Entry {
  exchange: Exchange,
  address: Address,
  was: Address?,
  notes: List<Text>,
  rivals: List<Party>,
}

pub fn guide(series: Series, language: LanguageId, episode: EpisodeId) -> Guide {
  claim result.episode == episode and result.language == language

  // It has each scene of the episode once, in the order that they air, and no others.
  claim every time, scene in series.scenes {
    result.scenes.any(it => it.airing.time == time) == (scene.episode == episode)
  }

  claim result.scenes.all_distinct(it => it.airing.time)
  claim every later in 0..result.scenes.size {
    every earlier in 0..later {
      result.scenes[earlier].airing.scene.starts <= result.scenes[later].airing.scene.starts
    }
  }

  claim every scene in result.scenes { guide_promises.is_full(series, language, episode, scene) }

  claim every at, scene in result.scenes {
    secrecy_promises.is_fit_heading(series, scene.airing.scene, at + 1, scene.heading)
  }

  // Each scene looks back over just those that air before it.
  claim if chronology.airings(series) returns all {
    every scene in result.scenes { guide_promises.looks_back(series, all, scene) }
  }

  claim fixes.is_the_list(series, language, episode, result.to_fix)
  claim every fix in result.to_fix {
    secrecy_promises.keeps_secrets(series, language, episode, fix)
  }

  aired = chronology.airings(series)
  var scenes = List<SceneGuide>()
  for at, airing in aired {
    invariant scenes.map(it => it.airing) == aired[..at].filter(it => it.scene.episode == episode)
    invariant every scene in scenes { guide_promises.looks_back(series, aired, scene) }

    if airing.scene.episode == episode {
      scenes.push(scene_guide(series, language, airing, scenes.size + 1, aired[..at]))
    }
  }

  Guide { episode, language, scenes, to_fix: fixes.to_fix(series, language, episode) }
}

fn scene_guide(
  series: Series,
  language: LanguageId,
  airing: Airing,
  place: Int,
  earlier: [Airing],
) -> SceneGuide {
  proved require series.scenes.get(airing.time) == airing.scene
  proved require every it in earlier { guide_promises.is_before(series, it, airing.scene) }
  claim result.airing == airing
  claim secrecy_promises.is_fit_heading(series, airing.scene, place, result.heading)
  claim result.entries.all(it => guide_promises.recalls(series, earlier, it))
  claim guide_promises.is_full(series, language, airing.scene.episode, result)

  entries = pairs(series, airing.scene.cast).map(((speaker, listener)) => {
    entry(series, Exchange { language, time: airing.time, speaker, listener }, earlier)
  })

  SceneGuide { airing, heading: heading(series, airing.scene, place), entries }
}

fn heading(series: Series, scene: Scene, place: Int) -> Text {
  claim secrecy_promises.is_fit_heading(series, scene, place, result)

  is_held_back = tells_a_secret(series, scene.episode, scene.title, about: scene.cast)
  if is_held_back { "Scene {place}" } else { scene.title }
}

fn entry(series: Series, exchange: Exchange, earlier: [Airing]) -> Entry {
  proved require exchange.time < series.scenes.size
  proved require every it in earlier {
    guide_promises.is_before(series, it, series.scenes[exchange.time])
  }

  claim result.exchange == exchange and guide_promises.recalls(series, earlier, result)
  claim guide_promises.is_right(series, series.scenes[exchange.time], result)

  explained = explaining.explain(series, exchange, is_for_guide: true)
  notes = reasons(series, explained) + explained.cautions
  prove secrecy_promises.has_fit_notes(series, series.scenes[exchange.time], exchange, notes)
  last_time = last_address(series, exchange, earlier)
  Entry {
    exchange,
    address: explained.address,
    was: if last_time == explained.address { none } else { last_time },
    notes,
    rivals: explained.rivals,
  }
}

// A flashback is compared with the present, but the present isn't compared with a flashback.
fn last_address(series: Series, exchange: Exchange, earlier: [Airing]) -> Address? {
  meeting = try earlier.last_where(airing => {
    airing.tense == :present
      and airing.scene.cast.has(exchange.speaker)
      and airing.scene.cast.has(exchange.listener)
  })

  advice(series, Exchange { ..exchange, time: meeting.time })
}

// The editor's reasons for the turning points in this very scene, unless they let a secret out.
fn reasons(series: Series, explained: explaining.Explained) -> List<Text> {
  spec exchange = explained.exchange
  proved require exchange.time < series.scenes.size
  proved require explained.form_rule == rule_for(series, exchange, :form)
  proved require explained.name_rule == rule_for(series, exchange, :name)
  claim every note: Text {
    result.has(note)
      == secrecy_promises.is_fit_reason(series, series.scenes[exchange.time], exchange, note)
  }

  for_form = reason(series, explained.exchange, explained.form_rule)
  for_name = reason(series, explained.exchange, explained.name_rule)
  var found = List<Text>()
  if for_form is some(why) { found.push(why) }
  if for_name is some(why) and for_name != for_form { found.push(why) }
  found
}

fn reason(series: Series, exchange: Exchange, settling: Rule?) -> Text? {
  proved require exchange.time < series.scenes.size
  claim result
    == if settling is some(rule)
        and secrecy_promises.has_fit_reason(series, series.scenes[exchange.time], exchange, rule) {
          some(rule.why)
        } else {
          none
        }

  (rule, scene) = (try settling, series.scenes[exchange.time])
  if rule.since != :scene(scene.id) or rule.why.is_empty() { return none }
  pair = [exchange.speaker, exchange.listener]
  if tells_a_secret(series, scene.episode, rule.why, about: pair) { return none }
  rule.why
}

pub fn tells_a_secret(
  series: Series,
  episode: EpisodeId,
  text: Str,
  about: [PersonId] = [],
) -> Bool {
  claim result == not secrecy_promises.is_fit(series, episode, text, about)

  series.names.any(name => not is_revealed(series, name, episode) and is_named_in(text, name))
    or tells_a_wearer(series, episode, text, about: about)
}

// Whether a text links a disguise to its wearer, or to another of their disguises, before the
// audience knows. It needn't name those whom it's `about`, since they're printed beside it.
fn tells_a_wearer(series: Series, episode: EpisodeId, text: Str, about: [PersonId] = []) -> Bool {
  claim result == secrecy_promises.tells_a_wearer_spec(series, episode, text, about)

  series.people.any(disguise => {
    wearer = disguise.wearer else return false
    is_masked(series, disguise.id, episode)
      and refers_to(series, text, about, disguise.id)
      and refers_to_wearer(series, text, about, disguise.id, wearer)
  })
}

fn refers_to_wearer(
  series: Series,
  text: Str,
  about: [PersonId],
  disguise: PersonId,
  wearer: PersonId,
) -> Bool {
  claim result == secrecy_promises.refers_to_wearer_spec(series, text, about, disguise, wearer)

  refers_to(series, text, about, wearer) or series.people.any(other => {
    other.wearer == wearer and other.id != disguise and refers_to(series, text, about, other.id)
  })
}

fn refers_to(series: Series, text: Str, about: [PersonId], id: PersonId) -> Bool {
  claim result == secrecy_promises.refers_to_spec(series, text, about, id)

  about.has(id) or names_person(series, text, id)
}

fn names_person(series: Series, text: Str, id: PersonId) -> Bool {
  claim result == secrecy_promises.names_person_spec(series, text, id)

  (series.person(id) is some(person) and mentions_in_any_case(text, person.label))
    or series.names.any(name => name.owner == :person(id) and is_named_in(text, name))
}

fn is_named_in(text: Str, name: Name) -> Bool {
  claim result == secrecy_promises.is_named_in_spec(text, name)

  mentions_in_any_case(text, name.text)
    or name.spellings.any((_, it) => mentions_in_any_case(text, it))
}

// A name names its owner, so one that also names their disguise or its wearer isn't announced.
pub fn names_revealed(series: Series, language: LanguageId, episode: EpisodeId) -> List<Name> {
  claim every name in result { series.names.has(name) }
  claim every name in series.names {
    result.has(name)
      == (name.revealed == :episode(episode)
        and not secrecy_promises.tells_a_wearer_spec(
          series,
          episode,
          name.spelled_in(language),
          [],
        ))
  }

  series.names.filter(name => {
    name.revealed == :episode(episode)
      and not tells_a_wearer(series, episode, name.spelled_in(language))
  })
}
