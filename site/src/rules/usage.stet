// Works out which form and which name a subtitle uses, from its text.
import ./address { is_revealed }
import ./identity
import ./old_spellings { outdated_form, outdated_name }
import ./series { Address, FormId, Language, Line, Name, NameId, Series }
import ./spoilers { Reading }
import ./spotting

// What a new subtitle's text seems to use.
pub fn spotted(series: Series, language: Language, line: Line) -> Address {
  Address {
    form: spotting.form_in(line.text, language),
    name: spotted_name(series, language, line),
  }
}

// Of two names that are spelled alike, it's taken to have the one that the audience knows.
fn spotted_name(series: Series, language: Language, line: Line) -> NameId? {
  names = identity.names_heard_by(series, line.listener)
  known_first = names.sorted_by(name => not is_revealed(series, name, line.episode))
  reading = Reading { series, language: language.id, episode: line.episode, text: line.text }
  name_used(reading, known_first)
}

// Which of these names a text seems to use. None is used within one of its harmless phrases, and
// nor is a secret anywhere else that it doesn't count.
pub fn name_used(reading: Reading, names: [Name]) -> NameId? {
  counted = names.filter(name => {
    spelling = name.spelled_in(reading.language)
    if is_revealed(reading.series, name, reading.episode) {
      not reading.is_only_harmless(name, spelling)
    } else {
      reading.has_unexcused(name, spelling)
    }
  })

  spotting.name_in(reading.text, reading.language, counted)
}

// What a logged subtitle's text seems to use. An old spelling that's left in it still stands for
// its form or its name.
pub fn spotted_again(series: Series, language: Language, line: Line) -> Address {
  Address { form: form_shown(series, language, line), name: name_shown(series, language, line) }
}

fn form_shown(series: Series, language: Language, line: Line) -> FormId? {
  if outdated_form(series, line) is some(form) { return form.id }
  spotting.form_in(line.text, language)
}

fn name_shown(series: Series, language: Language, line: Line) -> NameId? {
  if outdated_name(series, line) is some(left) {
    names = identity.names_heard_by(series, line.listener)
    reading = Reading { series, language: language.id, episode: line.episode, text: line.text }
    if names.any(it => it.id == left.id and not reading.is_only_harmless(it, left.text)) {
      return left.id
    }
  }

  spotted_name(series, language, line)
}

// The form and the name follow the text, but one that `before` had picked by hand stays unless the
// text says something new about it.
pub fn follow_text(series: Series, language: Language, before: Line, after: Line) -> Line {
  form = followed_form(series, language, before, after)
  Line { ..after, used: Address { form, name: followed_name(series, language, before, after) } }
}

pub fn followed_form(series: Series, language: Language, picked: Line, line: Line) -> FormId? {
  shown = form_shown(series, language, line)
  if shown == form_shown(series, language, picked) { picked.used.form } else { shown }
}

// A name that was picked doesn't stay for a listener who can't be called by it.
pub fn followed_name(series: Series, language: Language, picked: Line, line: Line) -> NameId? {
  shown = name_shown(series, language, line)
  is_misplaced = picked.used.name is some(id)
    and identity.names_heard_by(series, line.listener).all(name => name.id != id)
  if is_misplaced or shown != name_shown(series, language, picked) {
    shown
  } else {
    picked.used.name
  }
}
