// What the page and its downloads call the things in a series.
import unicode
import ./timecode
import ./series {
  Address, EpisodeId, Form, FormId, LanguageId, Line, NameId, Party, PersonId, Rule, Series, Since,
  Term, Wording,
}

// A sound series has everything that it refers to, apart from what a subtitle's `seen` remembers.
const removed = "(removed)"

pub fn person(series: Series, id: PersonId) -> Text {
  // A disguise goes by its own working name, and never by its wearer's.
  claim series.person(id) is not some(found) or result == found.label

  series.person(id)?.label else removed
}

pub fn party(series: Series, who: Party) -> Text {
  match who {
    :person(id) => person(series, id)
    :group(id) => series.group(id)?.label else removed
    :anyone => "Anyone"
  }
}

pub fn pair(series: Series, speaker: PersonId, listener: PersonId) -> Text {
  with_arrow(person(series, speaker), person(series, listener))
}

pub fn parties(series: Series, rule: Rule) -> Text {
  with_arrow(party(series, rule.speaker), party(series, rule.listener))
}

// Unseen marks that set the direction of writing. Unlike markup, they work in a menu and in a text
// file too.
const left_to_right_mark = '\u{200e}'
const left_to_right_run = '\u{202a}'
const end_of_run = '\u{202c}'

// The arrow points right, so the speaker has to be drawn on its left.
fn with_arrow(speaker: Str, listener: Str) -> Text {
  if is_left_to_right(speaker) and is_left_to_right(listener) { return "{speaker} → {listener}" }
  "{left_to_right_run}{fenced(speaker)} → {fenced(listener)}{end_of_run}"
}

// A name without letters takes its direction from the text around it.
fn is_left_to_right(label: Str) -> Bool {
  label.chars.any(unicode.is_letter)
    and not label.chars.any(c => is_right_to_left(c) or opens_or_ends_a_run(c))
}

// The name can't turn what's beside it, even if it was pasted with half of a run's marks.
fn fenced(label: Str) -> Text {
  bare = unicode.split_where(label, opens_or_ends_a_run).join("")
  "{left_to_right_mark}{bare}{left_to_right_mark}"
}

// These are the blocks that Unicode sets aside for such scripts, and the right-to-left mark.
fn is_right_to_left(c: Char) -> Bool {
  c is '\u{590}'..='\u{8ff}' | '\u{fb1d}'..='\u{fdff}' | '\u{fe70}'..='\u{fefc}' | '\u{200f}'
    or c is '\u{10800}'..='\u{10fff}' | '\u{1e800}'..='\u{1efff}'
}

fn opens_or_ends_a_run(c: Char) -> Bool { c is '\u{202a}'..='\u{202e}' | '\u{2066}'..='\u{2069}' }

pub fn episode_number(series: Series, id: EpisodeId) -> Int {
  (series.episode_place(id) else panic("no episode has this id")) + 1
}

pub fn episode(series: Series, id: EpisodeId) -> Text {
  number = episode_number(series, id)
  title = series.episodes[number - 1].title
  if title.is_empty() { "Episode {number}" } else { "Episode {number}: {title}" }
}

pub fn scene(series: Series, time: Size) -> Text {
  shown = series.scenes[time]
  "{shown.title} (E{episode_number(series, shown.episode)})"
}

pub fn place(series: Series, since: Since) -> Text {
  :scene(id) = since else return "the start"
  scene(series, series.scene_time(id) else return removed)
}

// As in "E2 33:41".
pub fn episode_and_time(series: Series, line: Line) -> Text {
  "E{episode_number(series, line.episode)} {timecode.show(line.at)}"
}

pub fn form_of(series: Series, language: LanguageId, id: FormId?) -> read Form? {
  (try series.language(language)).form(try id)
}

pub fn name(series: Series, language: LanguageId, id: NameId) -> Text {
  series.name(id)?.spelled_in(language) else removed
}

// Today's words for an address.
pub fn wording(series: Series, language: LanguageId, said: Address) -> Wording {
  claim result.form?.id == said.form and result.name?.id == said.name
  claim if form_of(series, language, said.form) is some(form) { result.form?.text == form.word }
  claim if said.name is some(id) and series.name(id) is some(found) {
    result.name?.text == found.spelled_in(language)
  }

  Wording {
    form: said.form.map(id => Term { id, text: form_of(series, language, id)?.word else removed }),
    name: said.name.map(id => Term { id, text: name(series, language, id) }),
  }
}

// As in "vous, Madame".
pub fn phrase(said: Wording) -> Text {
  var parts = List<Text>()
  if said.form is some(form) { parts.push(form.text) }
  if said.name is some(called) { parts.push(called.text) }
  if parts.is_empty() { "no rule" } else { parts.join(", ") }
}

pub fn address(series: Series, language: LanguageId, said: Address) -> Text {
  phrase(wording(series, language, said))
}

// What a removal takes with it besides the entry itself, as in "2 names and 1 subtitle".
pub fn losses(before: Series, after: Series) -> Text? {
  counts = [
    (before.people.count(it => it.wearer is some(id) and after.person(id) is none), "disguise"),
    (before.names.count(it => not after.has_party(it.owner)), "name"),
    (before.rules.size - after.rules.size, "turning point"),
    (before.lines.size - after.lines.size, "subtitle"),
  ]
  parts = counts
    .filter(((count, _)) => count > 0)
    .map(((count, noun)) => count.with_noun(noun, "{noun}s"))
  if parts.is_empty() { none } else { listed(parts) }
}

// As in "tu, vous and Sie".
pub fn listed(parts: [Text]) -> Text {
  if parts.size < 2 { return parts.join("") }
  "{parts[..parts.size - 1].join(", ")} and {parts[parts.size - 1]}"
}
