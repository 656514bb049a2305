// What each edit changes in each part of a series. It leaves all the rest alone, in the same order.
// Nothing here runs.
import ./edits { Edit, Revision }
import ./series {
  Group, LanguageId, Line, LineId, Name, Omission, Party, Person, PersonId, Rule, Scene, Series,
}
import ./verdicts

// The entry takes the place of the one that has its id, or else goes at the end.
pub spec fn with_entry<T: Exact, Id: Exact>(entries: [T], entry: T, id_of: fn(T) -> Id) -> [T] {
  at = entries.find_where(it => id_of(it) == id_of(entry)) else return entries + [entry]
  entries.with_item_at(at, entry)
}

// The edit removes this person, or the character who wears this disguise.
pub spec fn takes_person(series: Series, change: Edit, who: PersonId) -> Bool {
  change is :remove_person(id)
    and series.people.any(it => it.id == who and (who == id or it.wearer == id))
}

spec fn takes_party(series: Series, change: Edit, party: Party) -> Bool {
  match party {
    :person(who) => takes_person(series, change, who)
    :group(own) => change is :remove_group(id) and id == own
    :anyone => false
  }
}

spec fn takes_language(change: Edit, language: LanguageId) -> Bool {
  change is :remove_language(id) and id == language
}

pub spec fn takes_rule(series: Series, change: Edit, rule: Rule) -> Bool {
  (change is :remove_rule(id) and id == rule.id)
    or takes_language(change, rule.language)
    or takes_party(series, change, rule.speaker)
    or takes_party(series, change, rule.listener)
}

pub spec fn takes_line(series: Series, change: Edit, line: Line) -> Bool {
  (change is :remove_line(id) and id == line.id)
    or takes_language(change, line.language)
    or takes_person(series, change, line.speaker)
    or takes_person(series, change, line.listener)
}

pub spec fn kept_lines(before: Series, change: Edit) -> [Line] {
  before.lines.filter(it => not takes_line(before, change, it))
}

pub spec fn has_title(before: Series, change: Edit, after: Series) -> Bool {
  after.title == if change is :retitle(title) { title } else { before.title }
}

pub spec fn has_languages(before: Series, change: Edit, after: Series) -> Bool {
  after.languages == match change {
    :put_language(language) => with_entry(before.languages, language, it => it.id)
    :remove_language(id) => before.languages.filter(it => it.id != id)
    else => before.languages
  }
}

pub spec fn has_people(before: Series, change: Edit, after: Series) -> Bool {
  match change {
    :put_person(person) => after.people == with_entry(before.people, person, it => it.id)
    :remove_person(id) => {
      spec kept = before.people.filter(it => not takes_person(before, change, it.id))
      after.people.size == kept.size and every at, person in after.people {
        identical(person, Person { ..kept[at], insights: person.insights })
          and person.insights == kept[at].insights.filter(it => it.who != id)
      }
    }
    else => after.people == before.people
  }
}

pub spec fn has_groups(before: Series, change: Edit, after: Series) -> Bool {
  match change {
    :put_group(group) => after.groups == with_entry(before.groups, group, it => it.id)
    :remove_group(id) => after.groups == before.groups.filter(it => it.id != id)
    :remove_person(_) => after.groups.size == before.groups.size
      and every at, group in after.groups {
        identical(group, Group { ..before.groups[at], members: group.members })
          and group.members
            == before.groups[at].members.filter(it => not takes_person(before, change, it.who))
      }
    else => after.groups == before.groups
  }
}

pub spec fn has_names(before: Series, change: Edit, after: Series) -> Bool {
  match change {
    :put_name(name) => identical(after.names[..], with_entry(before.names, name, it => it.id))
    :remove_name(id) => identical(after.names[..], before.names.filter(it => it.id != id))
    :remove_person(_) | :remove_group(_) => identical(
      after.names[..],
      before.names.filter(it => not takes_party(before, change, it.owner)),
    )
    :remove_language(id) => after.names.size == before.names.size
      and every at, name in after.names {
        identical(name, Name {
          ..before.names[at],
          spellings: name.spellings,
          harmless: name.harmless,
        })
          and every language: LanguageId {
            name.spellings.get(language)
                == if language == id { none } else { before.names[at].spellings.get(language) }
              and name.harmless.get(language)
                == if language == id { none } else { before.names[at].harmless.get(language) }
          }
      }
    else => identical(after.names, before.names)
  }
}

// An episode or a scene that's saved may move, but the others keep their order.
pub spec fn has_episodes(before: Series, change: Edit, after: Series) -> Bool {
  match change {
    :put_episode(episode, next) => {
      spec others = before.episodes.filter(it => it.id != episode.id)
      place = if next is some(id) { others.find_where(it => it.id == id) } else { others.size }
      place is some(at) and after.episodes == others[..at] + [episode] + others[at..]
    }
    :remove_episode(id) => after.episodes == before.episodes.filter(it => it.id != id)
    else => after.episodes == before.episodes
  }
}

pub spec fn has_scenes(before: Series, change: Edit, after: Series) -> Bool {
  match change {
    :put_scene(scene, placement) => {
      spec others = before.scenes.filter(it => it.id != scene.id)
      any at in 0..=others.size {
        after.scenes == others[..at] + [scene] + others[at..] and match placement {
          :unchanged => before.scene_time(scene.id) == at
          :before(next) => at < others.size and others[at].id == next
          :last => at == others.size
          :as_aired => true
        }
      }
    }
    :remove_scene(id) => after.scenes == before.scenes.filter(it => it.id != id)
    :remove_person(_) => after.scenes.size == before.scenes.size
      and every at, scene in after.scenes {
        identical(scene, Scene { ..before.scenes[at], cast: scene.cast })
          and scene.cast
            == before.scenes[at].cast.filter(who => not takes_person(before, change, who))
      }
    else => after.scenes == before.scenes
  }
}

pub spec fn has_rules(before: Series, change: Edit, after: Series) -> Bool {
  after.rules == match change {
    :put_rule(rule) => with_entry(before.rules, rule, it => it.id)
    :remove_rule(_) | :remove_language(_) | :remove_person(_) | :remove_group(_) =>
      before.rules.filter(it => not takes_rule(before, change, it))
    else => before.rules
  }
}

pub spec fn has_left_out(before: Series, change: Edit, after: Series) -> Bool {
  match change {
    :revise(revision) => after.left_out
      == before.left_out
          .filter(it => not revision.removed.has(it.id))
          .map(it => Omission { ..it, at: revision.retimed.get(it.id) else it.at })
        + revision.left_out
    :remove_language(id) => after.left_out == before.left_out.filter(it => it.language != id)
    :remove_episode(id) => after.left_out == before.left_out.filter(it => it.episode != id)
    else => after.left_out == before.left_out
  }
}

// All of that at once. The subtitles are left to `kept_lines` and to those below.
pub spec fn is_as_asked(before: Series, change: Edit, after: Series) -> Bool {
  if change is :replace_all(other) { return identical(after, other) }
  has_title(before, change, after)
    and has_languages(before, change, after)
    and has_people(before, change, after)
    and has_groups(before, change, after)
    and has_names(before, change, after)
    and has_episodes(before, change, after)
    and has_scenes(before, change, after)
    and has_rules(before, change, after)
    and has_left_out(before, change, after)
}

// Those that are marked remember what the guide says today, and nothing else changes.
pub spec fn has_marked(before: Series, ids: [LineId], after: Series) -> Bool {
  identical(after, Series { ..before, lines: after.lines })
    and after.lines.size == before.lines.size
    and every at, was in before.lines {
      after.lines[at]
        == if ids.has(was.id) {
          Line { ..was, seen: verdicts.expected(before, was), seen_as: none }
        } else {
          was
        }
    }
}

// Each subtitle is stored as it was last given, and nothing else changes. A new one goes at the
// end.
pub spec fn has_saved(before: Series, saved: [Line], after: Series) -> Bool {
  identical(after, Series { ..before, lines: after.lines })
    and after.lines.size >= before.lines.size
    and (every at, line in after.lines {
      if saved.any(it => it.id == line.id) {
        at >= before.lines.size or before.lines[at].id == line.id
      } else {
        at < before.lines.size and before.lines[at] == line
      }
    })
    and every at, given in saved {
      (any later in at + 1..saved.size { saved[later].id == given.id })
        or (after.line(given.id) is some(line) and is_stored(before, given, line))
    }
}

// It's just as its form checked it: what was typed, with what the guide says today.
spec fn is_stored(series: Series, given: Line, line: Line) -> Bool {
  line == edits.as_saved(series, given)
    and line == Line {
      ..given,
      seen: verdicts.expected(series, given),
      seen_as: none,
      used_as: line.used_as,
    }
}

// A subtitle that a file neither saves nor removes changes at most its time, and so remembers what
// it did. No others are there but those that it saves, each as it was last given.
pub spec fn has_revised(before: Series, revision: Revision, after: Series) -> Bool {
  opaque

  (every was in before.lines {
    revision.removed.has(was.id)
      or revision.saved.any(it => it.id == was.id)
      or after.lines.has(retimed(revision, was))
  })
    and (every line in after.lines {
      revision.saved.any(it => it.id == line.id) or any was in before.lines {
        not revision.removed.has(was.id) and line == retimed(revision, was)
      }
    })
    and every at, given in revision.saved {
      (any later in at + 1..revision.saved.size { revision.saved[later].id == given.id })
        or (after.line(given.id) is some(line)
          and line == Line {
            ..given,
            seen: verdicts.expected(before, given),
            seen_as: none,
            used_as: line.used_as,
          })
    }
}

pub spec fn retimed(revision: Revision, line: Line) -> Line {
  Line { ..line, at: revision.retimed.get(line.id) else line.at }
}

// Only the subtitles of this language and episode differ, logged or left out.
pub spec fn is_same_elsewhere(before: Series, revision: Revision, after: Series) -> Bool {
  opaque

  spec own = (revision.language, revision.episode)
  identical(after, Series { ..before, lines: after.lines, left_out: after.left_out })
    and (every it in before.lines { (it.language, it.episode) == own or after.lines.has(it) })
    and (every it in after.lines { (it.language, it.episode) == own or before.lines.has(it) })
    and (every it in before.left_out { (it.language, it.episode) == own or after.left_out.has(it) })
    and every it in after.left_out { (it.language, it.episode) == own or before.left_out.has(it) }
}

// All that it brings, and all that it names by id, is of its own language and episode.
pub spec fn keeps_to_its_episode_spec(before: Series, revision: Revision) -> Bool {
  opaque

  spec own = (revision.language, revision.episode)
  revision.saved.all(it => (it.language, it.episode) == own)
    and revision.left_out.all(it => (it.language, it.episode) == own)
    and before.lines.all(
      it => (it.language, it.episode) == own
        or (is_spared(revision, it.id) and revision.saved.all(other => other.id != it.id))
    )
    and before.left_out.all(it => (it.language, it.episode) == own or is_spared(revision, it.id))
}

spec fn is_spared(revision: Revision, id: LineId) -> Bool {
  not revision.removed.has(id) and not revision.retimed.has(id)
}

pub proof fn a_file_keeps_to_its_episode(before: Series, revision: Revision, after: Series) {
  require identical(after, Series { ..before, lines: after.lines, left_out: after.left_out })
  require keeps_to_its_episode_spec(before, revision) and after.lines.all_distinct(it => it.id)
  require has_revised(before, revision, after) and has_left_out(before, :revise(revision), after)
  claim is_same_elsewhere(before, revision, after)

  spec own = (revision.language, revision.episode)
  prove every line in after.lines {
    (line.language, line.episode) == own or not revision.saved.any(it => it.id == line.id)
  }
}
