// The proofs say what an edit does once it's accepted, so one that refused everything would pass
// them. Here a plain model says which edits are accepted, and what's left after each.
import random
import ./edits { Edit }
import ./random_edits { empty_series, random_edit }
import ./series { Address, LanguageId, Line, Party, PersonId, Reveal, Series, Since }
import ./series_file
import ./verdict_model { shows_a_secret, shows_two_forms }

fn replaced<T: Copy + Owned>(entries: [T], entry: T, is_same: fn(T) -> Bool) -> List<T> {
  if not entries.any(it => is_same(it)) { return entries + [entry] }
  entries.map(it => if is_same(it) { copy entry } else { copy it })
}

fn without_party(edit series: Series, party: Party) {
  series.names.retain(it => it.owner != party)
  series.rules.retain(it => not [it.speaker, it.listener].has(party))
}

fn without_person(edit series: Series, id: PersonId) {
  for disguise in series.people.filter(it => it.wearer == id) {
    without_person(edit series, disguise.id)
  }

  without_party(edit series, :person(id))
  series.people.retain(it => it.id != id)
  series.lines.retain(it => not [it.speaker, it.listener].has(id))
  for edit person in series.people { person.insights.retain(it => it.who != id) }
  for edit group in series.groups { group.members.retain(it => it.who != id) }
  for edit scene in series.scenes { scene.cast.retain(it => it != id) }
}

// It's none if the edit puts something next to an entry that isn't there, or logs nothing, or if
// it's a file's and reaches outside its episode.
fn model_edited(before: Series, change: Edit) -> Series? {
  var series = copy before
  match change {
    :retitle(title) => series.title = title
    :put_language(new) => series.languages = replaced(series.languages, new, it => it.id == new.id)
    :put_person(new) => series.people = replaced(series.people, new, it => it.id == new.id)
    :put_group(new) => series.groups = replaced(series.groups, new, it => it.id == new.id)
    :put_name(new) => series.names = replaced(series.names, new, it => it.id == new.id)
    :put_rule(new) => series.rules = replaced(series.rules, new, it => it.id == new.id)
    :put_lines(lines) => for new in lines {
      has_something =
        new.used != Address {} or shows_two_forms(series, new) or shows_a_secret(series, new)
      if not has_something { return none }
      series.lines = replaced(series.lines, new, it => it.id == new.id)
    }
    :revise(revision) => {
      own = (revision.language, revision.episode)
      ids = revision.saved.map(it => it.id)
      for edit it in series.lines {
        is_altered = revision.removed.has(it.id) or revision.retimed.has(it.id) or ids.has(it.id)
        if is_altered and (it.language, it.episode) != own { return none }
        if revision.retimed.get(it.id) is some(at) { it.at = at }
      }

      for edit it in series.left_out {
        is_altered = revision.removed.has(it.id) or revision.retimed.has(it.id)
        if is_altered and (it.language, it.episode) != own { return none }
        if revision.retimed.get(it.id) is some(at) { it.at = at }
      }

      if revision.saved.any(it => (it.language, it.episode) != own) { return none }
      if revision.left_out.any(it => (it.language, it.episode) != own) { return none }
      series.lines.retain(it => not revision.removed.has(it.id))
      series.left_out.retain(it => not revision.removed.has(it.id))
      series.left_out.extend(revision.left_out)
      return model_edited(series, :put_lines(revision.saved))
    }
    :put_episode(new, next) => {
      series.episodes.retain(it => it.id != new.id)
      place = series.episodes.find_where(it => it.id == next)
      series.episodes.insert(if next is none { series.episodes.size } else { try place }, new)
    }
    :put_scene(new, placement) => {
      series.scenes.retain(it => it.id != new.id)
      time = match placement {
        :before(next) => try series.scenes.find_where(it => it.id == next)
        :unchanged => try before.scenes.find_where(it => it.id == new.id)
        else => series.scenes.size
      }

      series.scenes.insert(time, new)
    }
    :remove_language(id) => {
      series.languages.retain(it => it.id != id)
      series.rules.retain(it => it.language != id)
      series.lines.retain(it => it.language != id)
      series.left_out.retain(it => it.language != id)
      for edit name in series.names {
        _ = name.spellings.swap_remove(id)
        _ = name.harmless.swap_remove(id)
      }
    }
    :remove_person(id) => without_person(edit series, id)
    :remove_group(id) => {
      series.groups.retain(it => it.id != id)
      without_party(edit series, :group(id))
    }
    :remove_name(id) => series.names.retain(it => it.id != id)
    :remove_episode(id) => {
      series.episodes.retain(it => it.id != id)
      series.left_out.retain(it => it.episode != id)
    }
    :remove_scene(id) => series.scenes.retain(it => it.id != id)
    :remove_rule(id) => series.rules.retain(it => it.id != id)
    :remove_line(id) => series.lines.retain(it => it.id != id)
    :mark_seen(_) => {}
    :replace_all(other) => series = other
  }

  series
}

fn has_no_repeat<T: Equal>(items: [T]) -> Bool {
  items.all(one => items.count(it => it == one) == 1)
}

fn can_say(series: Series, language: LanguageId, said: Address) -> Bool {
  parts = [said.form is not none, said.name is not none].count(it => it)
  series.languages.any(it => it.id == language)
    and random_edits.words_for(series, language, said).size == parts
}

fn is_acceptable(series: Series) -> Bool {
  characters = series.people.filter(it => it.wearer is none).map(it => it.id)
  var parties: List<Party> = [:anyone], story: List<Since> = [:start]
  var reveals: List<Reveal> = [:known, :not_yet]
  for it in series.people { parties.push(:person(it.id)) }
  for it in series.groups { parties.push(:group(it.id)) }
  for it in series.scenes { story.push(:scene(it.id)) }
  for it in series.episodes { reveals.push(:episode(it.id)) }

  is_fine = [
    series.title != " " and not series.languages.is_empty(),
    has_no_repeat(series.people.map(it => it.label.lower_ascii())),
    has_no_repeat(series.scenes.map(it => (it.episode, it.starts))),
    has_no_repeat(series.rules.map(it => (it.language, it.speaker, it.listener, it.since))),
    series.people.all(person => {
      (person.wearer is not some(wearer) or characters.has(wearer))
        and reveals.has(person.unmasked)
        and person.insights.all(it => characters.has(it.who) and story.has(it.since))
    }),
    series.groups.all(
      group => has_no_repeat(group.members) and group.members.all(member => {
        joins = story.find(member.since) else return false
        parties.has(:person(member.who))
          and (member.until is not some(end) or story[joins + 1..].has(:scene(end)))
      })
    ),
    series.names.all(name => {
      parties.has(name.owner)
        and reveals.has(name.revealed)
        and name.spellings.all((id, _) => series.languages.any(it => it.id == id))
        and name.harmless.all((id, phrases) => {
          spelling = name.spellings.get(id) else name.text
          series.languages.any(it => it.id == id) and not phrases.has(spelling.upper_ascii())
        })
    }),
    series.scenes.all(scene => {
      reveals.has(:episode(scene.episode)) and scene.cast.all(id => parties.has(:person(id)))
    }),
    series.rules.all(rule => {
      owners = series.names.filter(it => it.id == rule.name).map(it => it.owner)
      [rule.speaker, rule.listener].all(it => parties.has(it))
        and (rule.speaker != rule.listener or rule.speaker is not :person(_))
        and story.has(rule.since)
        and (rule.form is not none or rule.name is not none)
        and can_say(series, rule.language, Address { form: rule.form, name: rule.name })
        and owners.all(it => it == rule.listener or it is not :person(_))
    }),
    series.lines.all(line => {
      [line.speaker, line.listener].all(id => parties.has(:person(id)))
        and line.speaker != line.listener
        and reveals.has(:episode(line.episode))
        and can_say(series, line.language, line.used)
    }),
    has_no_repeat(series.lines.map(it => it.id) + series.left_out.map(it => it.id)),
    series.left_out.all(
      it => reveals.has(:episode(it.episode)) and can_say(series, it.language, Address {})
    ),
  ]
  is_fine.all(it => it)
}

// The model doesn't keep what a subtitle remembers.
fn forgetful(series: Series) -> Series {
  lines = series.lines.map(it => Line { ..it, seen: Address {}, seen_as: none, used_as: none })
  Series { ..series, lines }
}

fn accepted(series: Series, change: Edit) -> Series? {
  edits.applied(series, change) catch _ { return none }
}

test "an edit of any kind is accepted just when the model's is, and does the same" (seed: u32) {
  var rng = random.new(seed), series = empty_series()
  for _ in 0..300 {
    change = random_edit(edit rng, series)
    after = accepted(series, change)
    wanted = if model_edited(series, change) is some(it) and is_acceptable(it) {
      some(it)
    } else {
      none
    }

    expect after.map(it => forgetful(it)) == wanted.map(it => forgetful(it))
    series = after else continue
  }

  expect series_file.read(series_file.write(series)) == series
  expect accepted(empty_series(), :replace_all(series)) == series
}
