// Every change that can be made to a series.
import ./chronology
import ./footprint_promises
import ./looks
import ./old_spellings
import ./series {
  Address, Episode, EpisodeId, Group, GroupId, Language, LanguageId, Line, LineId, Name, NameId,
  Omission, Party, Person, PersonId, Rule, RuleId, Scene, SceneId, Series,
}
import ./soundness { Fault }
import ./timecode { Timecode }
import ./verdicts
import ./wholeness_promises
import ./words

// Where a scene goes in the story.
pub type Placement = unchanged | as_aired | before(SceneId) | last

// What a file changes in its language and episode. `retimed` and `removed` go for the subtitles
// that are left out too.
pub data Revision {
  language: LanguageId,
  episode: EpisodeId,
  saved: List<Line> = [],
  left_out: List<Omission> = [],
  retimed: Map<LineId, Timecode> = Map(),
  removed: Set<LineId> = Set(),
}

pub fn Revision.is_empty(self) -> Bool {
  self == Revision { language: @language, episode: @episode }
}

// A `put` adds its entry, or replaces the one that has the same id.
pub type Edit =
  | retitle(Text)
  | put_language(Language)
  | put_person(Person)
  | put_group(Group)
  | put_name(Name)
  | put_episode(episode: Episode, before: EpisodeId?)
  | put_scene(Scene, Placement)
  | put_rule(Rule)
  | put_lines(List<Line>)
  | revise(Revision)
  | mark_seen(List<LineId>)
  | remove_language(LanguageId)
  | remove_person(PersonId)
  | remove_group(GroupId)
  | remove_name(NameId)
  | remove_episode(EpisodeId)
  | remove_scene(SceneId)
  | remove_rule(RuleId)
  | remove_line(LineId)
  | replace_all(Series)

// A series that's opened brings its own subtitles.
spec fn is_a_look(change: Edit) -> Bool {
  change is :put_lines(_) | :revise(_) | :mark_seen(_) | :replace_all(_)
}

// It's the same subtitle, and it remembers the same words, whether or not the series still has
// them.
spec fn is_carried_over(before: Series, was: Line, after: Series, line: Line) -> Bool {
  line == Line { ..was, used_as: line.used_as, seen_as: line.seen_as }
    and looks.seen_wording(after, line) == looks.seen_wording(before, was)
    and old_spellings.logged_wording(after, line) == old_spellings.logged_wording(before, was)
}

// The series after an edit. It fails if that wouldn't be sound.
pub fn applied(series: Series, change: Edit) -> Series fails Fault {
  claim if succeeds { wholeness_promises.is_whole(result) }
  claim if succeeds { footprint_promises.is_as_asked(series, change, result) }

  // Only a look changes a subtitle, or what it remembers of the guide. So whichever other edit
  // changes the guide's words for it, it's listed.
  claim if succeeds and not is_a_look(change) {
    spec kept = footprint_promises.kept_lines(series, change)
    result.lines.size == kept.size
      and every at, line in result.lines { is_carried_over(series, kept[at], result, line) }
  }

  // An edit to a turning point touches nothing but the turning points.
  claim if succeeds and change is :put_rule(_) | :remove_rule(_) {
    identical(result, Series { ..series, rules: result.rules })
  }

  claim if succeeds and change is :put_lines(lines) {
    footprint_promises.has_saved(series, lines, result)
  }

  claim if succeeds and change is :mark_seen(ids) {
    footprint_promises.has_marked(series, ids, result)
  }

  claim if succeeds and change is :revise(revision) {
    footprint_promises.has_revised(series, revision, result)
      and footprint_promises.is_same_elsewhere(series, revision, result)
  }

  var after = copy series
  apply(edit after, change)
  if change is not :replace_all(_) { keep_wording(series, edit after) }
  soundness.check(after)
  if change is :revise(revision) {
    proof footprint_promises.a_file_keeps_to_its_episode(series, revision, after)
  }

  // This isn't asked of the subtitles that are there already, so that a language can drop a sign,
  // and a name can stop being a secret.
  if not lines_saved_by(change).all(line => verdicts.can_be_logged(after, line)) {
    fail Fault.says_nothing
  }

  after
}

fn lines_saved_by(change: Edit) -> List<Line> {
  match change {
    :put_lines(lines) => lines
    :revise(revision) => revision.saved
    else => []
  }
}

// What the series would be with this rule, sound or not, for showing a move before it's made.
pub fn with_rule(series: Series, rule: Rule) -> Series {
  var after = copy series
  put(edit after.rules, rule, it => it.id)
  after
}

// The edit that would save a form's entry as the series has it now, or none if that isn't there.
// What a subtitle remembers of the guide is left out, since its form doesn't set that.
pub fn as_stored(series: Series, change: Edit) -> Edit? {
  match change {
    :put_language(it) => :put_language(try series.language(it.id))
    :put_person(it) => :put_person(try series.person(it.id))
    :put_group(it) => :put_group(try series.group(it.id))
    :put_name(it) => :put_name(try series.name(it.id))
    :put_episode(it, _) => {
      place = try series.episode_place(it.id)
      :put_episode(series.episodes[place], series.episodes.get(place + 1)?.id)
    }
    :put_scene(it, _) => :put_scene(series.scenes[try series.scene_time(it.id)], :unchanged)
    :put_rule(it) => :put_rule(try series.rule(it.id))
    :put_lines([it]) => :put_lines([
      Line { ..try series.line(it.id), seen: Address {}, used_as: none, seen_as: none },
    ])
    else => none
  }
}

fn apply(edit series: Series, change: Edit) {
  claim if succeeds { footprint_promises.is_as_asked(old series, change, series) }
  claim if succeeds and not is_a_look(change) {
    series.lines == footprint_promises.kept_lines(old series, change)
  }

  claim if change is :put_lines(lines) { footprint_promises.has_saved(old series, lines, series) }
  claim if change is :mark_seen(ids) { footprint_promises.has_marked(old series, ids, series) }
  claim if succeeds and change is :revise(revision) {
    identical(series, Series { ..old series, lines: series.lines, left_out: series.left_out })
      and footprint_promises.has_revised(old series, revision, series)
      and footprint_promises.keeps_to_its_episode_spec(old series, revision)
  }

  match change {
    :retitle(title) => series.title = title
    :put_language(language) => put(edit series.languages, language, it => it.id)
    :put_person(person) => put(edit series.people, person, it => it.id)
    :put_group(group) => put(edit series.groups, group, it => it.id)
    :put_name(name) => put(edit series.names, name, it => it.id)
    :put_episode(episode, before) => put_episode(edit series, episode, before)
    :put_scene(scene, placement) => put_scene(edit series, scene, placement)
    :put_rule(rule) => put(edit series.rules, rule, it => it.id)
    :put_lines(lines) => put_lines(edit series, lines)
    :revise(revision) => revise(edit series, revision)
    :mark_seen(ids) => mark_seen(edit series, ids)
    :remove_language(id) => remove_language(edit series, id)
    :remove_person(id) => remove_person(edit series, id)
    :remove_group(id) => remove_group(edit series, id)
    :remove_name(id) => series.names.retain(it => it.id != id)
    :remove_episode(id) => {
      series.episodes.retain(it => it.id != id)
      series.left_out.retain(it => it.episode != id)
    }
    :remove_scene(id) => series.scenes.retain(it => it.id != id)
    :remove_rule(id) => series.rules.retain(it => it.id != id)
    :remove_line(id) => series.lines.retain(it => it.id != id)
    :replace_all(other) => series = other
  }
}

// Where an edit has changed the words for what a subtitle remembers, the subtitle keeps the old
// ones.
fn keep_wording(before: Series, edit after: Series) {
  claim identical(after, Series { ..old after, lines: after.lines })
  claim after.lines.size == old after.lines.size and every at, line in after.lines {
    is_carried_over(before, (old after.lines)[at], after, line)
  }

  if after.names == before.names and after.languages == before.languages { return }
  after.lines = after.lines.map(line => with_old_wording(before, after, line))
}

fn with_old_wording(before: Series, after: Series, line: Line) -> Line {
  claim old_spellings.logged_wording(after, result) == old_spellings.logged_wording(before, line)
  claim looks.seen_wording(after, result) == looks.seen_wording(before, line)

  (used, seen) = (old_spellings.logged_wording(before, line), looks.seen_wording(before, line))
  Line {
    ..line,
    used_as: if used == words.wording(after, line.language, line.used) { none } else { used },
    seen_as: if seen == words.wording(after, line.language, line.seen) { none } else { seen },
  }
}

fn put<T: Copy + Owned, Id: Equal>(edit entries: List<T>, entry: T, id_of: fn(T) -> Id) {
  match entries.find_where(other => id_of(other) == id_of(entry)) {
    some(at) => entries[at] = entry
    none => entries.push(entry)
  }
}

fn put_scene(edit series: Series, scene: Scene, placement: Placement) {
  old_time = series.scene_time(scene.id)
  series.scenes.retain(other => other.id != scene.id)
  time = match placement {
    :unchanged => old_time else fail Fault.gone
    :as_aired => chronology.time_as_aired(series, scene)
    :before(next) => series.scene_time(next) else fail Fault.gone
    :last => series.scenes.size
  }

  series.scenes.insert(time, scene)
}

fn put_episode(edit series: Series, episode: Episode, before: EpisodeId?) {
  series.episodes.retain(other => other.id != episode.id)
  place = match before {
    some(next) => series.episode_place(next) else fail Fault.gone
    none => series.episodes.size
  }

  series.episodes.insert(place, episode)
}

// Whoever saves a subtitle has just looked at it, but any old words that are left in its text are
// still old. Those come from the series, since they may have changed while its form was open.
pub fn as_saved(series: Series, line: Line) -> Line {
  claim not looks.needs_another_look(series, result)
  claim if series.line(line.id) == line and old_spellings.used_wording(series, result) returns now {
    now == old_spellings.used_wording(series, line)
  }

  used = old_spellings.used_wording(series, Line { ..line, used_as: series.line(line.id)?.used_as })
  is_current = used == words.wording(series, line.language, line.used)
  as_seen(series, Line { ..line, used_as: if is_current { none } else { used } })
}

fn as_seen(series: Series, line: Line) -> Line {
  claim not looks.needs_another_look(series, result)

  Line { ..line, seen: verdicts.expected(series, line), seen_as: none }
}

fn put_lines(edit series: Series, lines: [Line]) {
  claim footprint_promises.has_saved(old series, lines, series)

  checked = lines.map(line => as_saved(series, line))
  for at, saved in checked {
    invariant footprint_promises.has_saved(old series, lines[..at], series)

    put(edit series.lines, saved, it => it.id)
  }
}

// A retimed subtitle remembers what it did, so it needs another look if its answer has changed.
fn revise(edit series: Series, revision: Revision) {
  claim identical(series, Series { ..old series, lines: series.lines, left_out: series.left_out })
  claim if succeeds {
    footprint_promises.is_as_asked(old series, :revise(revision), series)
  }

  claim if succeeds { footprint_promises.has_revised(old series, revision, series) }
  claim if succeeds {
    footprint_promises.keeps_to_its_episode_spec(old series, revision)
  }

  if not keeps_to_its_episode(series, revision) { fail Fault.strays }
  series.lines = series.lines
    .filter(it => not revision.removed.has(it.id))
    .map(it => Line { ..it, at: revision.retimed.get(it.id) else it.at })
  series.left_out = series.left_out
    .filter(it => not revision.removed.has(it.id))
    .map(it => Omission { ..it, at: revision.retimed.get(it.id) else it.at })
  series.left_out.extend(revision.left_out)
  put_lines(edit series, revision.saved)
}

// Another tab may have moved a subtitle to another episode since the file was checked.
fn keeps_to_its_episode(series: Series, revision: Revision) -> Bool {
  claim result == footprint_promises.keeps_to_its_episode_spec(series, revision)

  own = (revision.language, revision.episode)
  saved = Set.of(revision.saved.map(it => it.id))
  revision.saved.all(it => (it.language, it.episode) == own)
    and revision.left_out.all(it => (it.language, it.episode) == own)
    and series.lines.all(it => {
      (it.language, it.episode) == own or not (saved.has(it.id) or revision.alters(it.id))
    })
    and series.left_out.all(it => (it.language, it.episode) == own or not revision.alters(it.id))
}

fn Revision.alters(self, id: LineId) -> Bool { @retimed.has(id) or @removed.has(id) }

fn mark_seen(edit series: Series, ids: [LineId]) {
  claim footprint_promises.has_marked(old series, ids, series)

  marked = Set.of(ids)
  series.lines =
    series.lines.map(line => if marked.has(line.id) { as_seen(series, line) } else { line })
}

fn remove_language(edit series: Series, id: LanguageId) {
  claim footprint_promises.is_as_asked(old series, :remove_language(id), series)
  claim series.lines == footprint_promises.kept_lines(old series, :remove_language(id))

  series.languages.retain(language => language.id != id)
  series.rules.retain(rule => rule.language != id)
  series.lines.retain(line => line.language != id)
  series.left_out.retain(omission => omission.language != id)
  for edit name in series.names {
    name.spellings.retain((language, _) => language != id)
    name.harmless.retain((language, _) => language != id)
  }
}

// A character's disguises go with them.
fn remove_person(edit series: Series, id: PersonId) {
  claim footprint_promises.has_people(old series, :remove_person(id), series)
  claim footprint_promises.has_groups(old series, :remove_person(id), series)
  claim footprint_promises.has_names(old series, :remove_person(id), series)
  claim footprint_promises.has_scenes(old series, :remove_person(id), series)
  claim footprint_promises.has_rules(old series, :remove_person(id), series)
  claim footprint_promises.has_left_out(old series, :remove_person(id), series)
  claim series.lines == footprint_promises.kept_lines(old series, :remove_person(id))

  gone = series.people.filter(it => it.id == id or it.wearer == id).map(it => it.id)
  prove every who: PersonId {
    gone.has(who) == footprint_promises.takes_person(series, :remove_person(id), who)
  }

  series.people.retain(person => not gone.has(person.id))
  series.lines.retain(line => not gone.has(line.speaker) and not gone.has(line.listener))
  for edit person in series.people { person.insights.retain(insight => insight.who != id) }
  for edit group in series.groups { group.members.retain(member => not gone.has(member.who)) }
  for edit scene in series.scenes { scene.cast.retain(person => not gone.has(person)) }
  forget(edit series, party => party is :person(who) and gone.has(who))
}

fn remove_group(edit series: Series, id: GroupId) {
  series.groups.retain(group => group.id != id)
  forget(edit series, party => party == :group(id))
}

fn forget(edit series: Series, is_gone: fn(Party) -> Bool) {
  series.names.retain(name => not is_gone(name.owner))
  series.rules.retain(rule => not is_gone(rule.speaker) and not is_gone(rule.listener))
}
