// Works out which form and which name a subtitle uses, from its text.
import ./address { is_revealed }
import ./identity
import ./old_spellings { outdated }
import ./series { Address, EpisodeId, Language, Line, Name, Series }
import ./spoilers { Reading }
import ./spotting

// What a subtitle's text seems to use. Of two names that are spelled alike, it's taken to have the
// one that the audience knows.
pub fn spotted(series: Series, language: Language, line: Line) -> Address {
  names = identity.names_heard_by(series, line.listener)
  known_first = names.sorted_by(name => not is_revealed(series, name, line.episode))
  address_in(series, language, line.episode, line.text, known_first)
}

// The same, but an old spelling that's left in the text still stands for its form or its name.
pub fn spotted_again(series: Series, language: Language, line: Line) -> Address {
  names = identity.names_heard_by(series, line.listener)
  var found = spotted(series, language, line)
  left = outdated(series, line)
  if left.form is some(form) { found.form = form.id }
  reading = Reading { series, language: language.id, episode: line.episode, text: line.text }
  if left.name is some(name)
      and names.any(it => it.id == name.id and not reading.is_only_harmless(it, name.text)) {
    found.name = name.id
  }

  found
}

// The form and the name follow the text, but one that `before` had picked by hand stays unless the
// text says something new about it.
pub fn follow_text(series: Series, language: Language, before: Line, take after: Line) -> Line {
  var line = Line { ..after, used: before.used }
  (was, now) = (spotted_again(series, language, before), spotted_again(series, language, line))
  if now.form != was.form { line.used.form = now.form }
  is_misplaced = line.used.name is some(id)
    and identity.names_heard_by(series, line.listener).all(name => name.id != id)
  if now.name != was.name or is_misplaced { line.used.name = now.name }
  line
}

// What a text seems to use, of these names. None is used within one of its harmless phrases, and
// nor is a secret anywhere else that it doesn't count.
pub fn address_in(
  series: Series,
  language: Language,
  episode: EpisodeId,
  text: Str,
  names: [Name],
) -> Address {
  reading = Reading { series, language: language.id, episode, text }
  counted = names.filter(name => {
    spelling = name.spelled_in(language.id)
    if is_revealed(series, name, episode) {
      not reading.is_only_harmless(name, spelling)
    } else {
      reading.has_unexcused(name, spelling)
    }
  })

  spotting.address_in(text, language, counted)
}
