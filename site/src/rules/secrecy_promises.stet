// What a guide's headings, notes and announcements may say (rules 13 and 14). Whether a text has a
// phrase is left to `mentions_in_any_case`. Nothing here runs.
import ./address { Exchange, Question, rule_for }
import ./fixes { Fix }
import ./guide
import ./guide_promises
import ./identity { can_meet_spec }
import ./precedence_promises { has_aired_spec, is_masked_at_spec, is_masked_spec }
import ./series { Address, EpisodeId, LanguageId, Name, Person, PersonId, Rule, Scene, Series }
import ./spotting { mentions_in_any_case }
import ./timecode { Timecode }
import ./words

pub spec fn is_named_in_spec(text: Str, name: Name) -> Bool {
  mentions_in_any_case(text, name.text)
    or any _, spelling in name.spellings { mentions_in_any_case(text, spelling) }
}

// To name someone is to have their working name, or any spelling of one of their own names.
pub spec fn names_person_spec(series: Series, text: Str, who: PersonId) -> Bool {
  (series.person(who) is some(person) and mentions_in_any_case(text, person.label))
    or any name in series.names { name.owner == :person(who) and is_named_in_spec(text, name) }
}

// A reader takes a text to be about whoever it names, and whoever it's printed beside.
pub spec fn refers_to_spec(series: Series, text: Str, beside: [PersonId], who: PersonId) -> Bool {
  beside.has(who) or names_person_spec(series, text, who)
}

// That goes for a disguise's wearer in any other disguise too.
pub spec fn refers_to_wearer_spec(
  series: Series,
  text: Str,
  beside: [PersonId],
  disguise: PersonId,
  wearer: PersonId,
) -> Bool {
  opaque

  refers_to_spec(series, text, beside, wearer) or any other in series.people {
    other.wearer == wearer
      and other.id != disguise
      and refers_to_spec(series, text, beside, other.id)
  }
}

// The text is about both a disguise that's still masked and its wearer.
pub spec fn tells_a_wearer_spec(
  series: Series,
  episode: EpisodeId,
  text: Str,
  beside: [PersonId],
) -> Bool {
  any disguise in series.people {
    disguise.wearer is some(wearer)
      and is_masked_spec(series, disguise.id, episode)
      and refers_to_spec(series, text, beside, disguise.id)
      and refers_to_wearer_spec(series, text, beside, disguise.id, wearer)
  }
}

// The text has no name that's still a secret, and it unmasks nobody.
pub spec fn is_fit(series: Series, episode: EpisodeId, text: Str, beside: [PersonId]) -> Bool {
  opaque

  (every name in series.names {
    has_aired_spec(series, name.revealed, episode) or not is_named_in_spec(text, name)
  }) and not tells_a_wearer_spec(series, episode, text, beside)
}

// A scene's title is about everyone in it. `place` is the scene's in its episode, from 1.
pub spec fn is_fit_heading(series: Series, scene: Scene, place: Int, heading: Str) -> Bool {
  opaque

  if is_fit(series, scene.episode, scene.title, scene.cast) {
    heading == scene.title
  } else {
    heading == "Scene {place}"
  }
}

// The turning point begins in this scene, and has a reason that's fit to show.
pub spec fn has_fit_reason(series: Series, scene: Scene, exchange: Exchange, rule: Rule) -> Bool {
  opaque

  rule.since == :scene(scene.id)
    and not rule.why.is_empty()
    and is_fit(series, scene.episode, rule.why, [exchange.speaker, exchange.listener])
}

// The note is such a reason, for the turning point that settles the form or the name.
pub spec fn is_fit_reason(series: Series, scene: Scene, exchange: Exchange, note: Str) -> Bool {
  (rule_for(series, exchange, :form) is some(rule)
      and rule.why == note
      and has_fit_reason(series, scene, exchange, rule))
    or (rule_for(series, exchange, :name) is some(rule)
      and rule.why == note
      and has_fit_reason(series, scene, exchange, rule))
}

// These warnings name nobody but the two people of the entry, as they appear on screen. None says
// that a disguise has been seen through while it's still masked.
pub spec fn is_discreet(series: Series, exchange: Exchange, note: Str) -> Bool {
  speaker = words.person(series, exchange.speaker)
  listener = words.person(series, exchange.listener)
  is_about_a_wait(note)
    or (note == "{speaker} knows who {listener} is."
      and not is_masked_at_spec(series, exchange.listener, exchange.time))
    or (note == "{listener} knows who {speaker} is."
      and not is_masked_at_spec(series, exchange.speaker, exchange.time))
    or note == "Two rules disagree on the form. A rule for these two would settle it."
    or note == "Two rules disagree on the name. A rule for these two would settle it."
}

pub spec fn is_about_a_wait(note: Str) -> Bool {
  note == "Another name is held back, as no episode reveals it yet."
    or any number: Int { note == "Another name is held back until episode {number}." }
}

// This one says whose two rules disagree, by their working names.
pub spec fn names_two_rules(series: Series, note: Str) -> Bool {
  any one in series.rules {
    any other in series.rules {
      any question: Question {
        note
          == "The rules for {words.parties(series, one)} and {words.parties(series, other)} disagree on the {question.name}. A rule for these two would settle it."
      }
    }
  }
}

// Each note is a fit reason or one of those warnings, and no fit reason is left out.
pub spec fn has_fit_notes(series: Series, scene: Scene, exchange: Exchange, notes: [Text]) -> Bool {
  opaque

  has_mask = is_masked_spec(series, exchange.speaker, scene.episode)
    or is_masked_spec(series, exchange.listener, scene.episode)
  (every note in notes {
    is_fit_reason(series, scene, exchange, note)
      or is_discreet(series, exchange, note)
      or (not has_mask and names_two_rules(series, note))
  })
    and every rule in series.rules {
      not is_fit_reason(series, scene, exchange, rule.why) or notes.has(rule.why)
    }
}

// A translator sees who is on screen at that time. If this person is said to be there instead,
// they learn that the two are one.
pub spec fn is_there_as_another_spec(
  series: Series,
  episode: EpisodeId,
  at: Timecode,
  who: PersonId,
) -> Bool {
  series.time_on_screen(episode, at) is some(time)
    and not series.scenes[time].cast.has(who)
    and any seen in series.scenes[time].cast {
      not can_meet_spec(series, who, seen)
        and (is_masked_spec(series, who, episode) or is_masked_spec(series, seen, episode))
    }
}

// The pair of a subtitle to fix unmasks nobody, and no note tells a secret. One that isn't searched
// for secrets is in fixed words, around a list of forms or an answer that could stand in a scene's
// entry.
pub spec fn keeps_secrets(
  series: Series,
  language: LanguageId,
  episode: EpisodeId,
  fix: Fix,
) -> Bool {
  opaque

  (speaker, listener) = fix.pair else return fix.notes.is_empty()
  not is_there_as_another_spec(series, episode, fix.at, speaker)
    and not is_there_as_another_spec(series, episode, fix.at, listener)
    and every note in fix.notes {
      is_fit(series, episode, note, [speaker, listener])
        or (fix.verdict == :two_forms and note.starts_with("It has signs of "))
        or any said: Address {
          note == "The guide says {words.address(series, language, said)}."
            and guide_promises.is_spoiler_free(series, episode, listener, said)
        }
    }
}

// An announcement gives its name's owner, so the name mustn't name their wearer or their disguise.
pub proof fn an_announcement_unmasks_nobody(
  series: Series,
  language: LanguageId,
  episode: EpisodeId,
  at: Size,
  disguise: Person,
  wearer: PersonId,
) {
  require at < series.names.size

  spec name = series.names[at]
  spec text = name.spelled_in(language)

  require series.people.has(disguise) and disguise.wearer == wearer
  require is_masked_spec(series, disguise.id, episode)
    and mentions_in_any_case(text, text) returns _

  claim if guide.names_revealed(series, language, episode) returns announced
      and announced.has(name) {
    (name.owner != :person(disguise.id) or not names_person_spec(series, text, wearer))
      and (name.owner != :person(wearer) or not names_person_spec(series, text, disguise.id))
  }

  prove if names_person_spec(series, text, wearer) or names_person_spec(series, text, disguise.id) {
    mentions_in_any_case(text, text)
  }

  prove if mentions_in_any_case(text, text) { is_named_in_spec(text, name) }
  prove if name.owner is :person(who) and mentions_in_any_case(text, text) {
    names_person_spec(series, text, who)
  }
}
