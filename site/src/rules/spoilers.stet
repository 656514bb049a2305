// Finds the secrets that a subtitle gives away (rules 6 and 9).
import ./address { is_masked, is_revealed }
import ./identity
import ./precedence_promises { has_aired_spec }
import ./series { EpisodeId, LanguageId, Line, Name, Series }
import ./spotting { Place }

// A text, as the audience of one episode reads it in one language.
pub data Reading { series: read Series, language: LanguageId, episode: EpisodeId, text: Str }

pub fn reading_of(series: Series, line: Line) -> Reading {
  Reading { series, language: line.language, episode: line.episode, text: line.text }
}

// A secret that the subtitle gives away, whether it's said to its owner or only about them.
pub fn spoiled_name(series: Series, line: Line) -> read Name? {
  reading = reading_of(series, line)
  series.names.first_where(name => is_spoiled(reading, name, line))
}

// `reading` is this subtitle's, which the caller makes once for all the names.
pub fn is_spoiled(reading: Reading, name: Name, line: Line) -> Bool {
  is_used_too_soon(reading.series, name, line) or reading.lets_slip(name)
}

pub spec fn is_spoiled_spec(series: Series, name: Name, line: Line) -> Bool {
  if has_aired_spec(series, name.revealed, line.episode) {
    return line.used.name == name.id
      and series.person(line.listener) is some(listener)
      and not has_aired_spec(series, listener.unmasked, line.episode)
      and name.owner == :person(listener.wearer else listener.id)
  }

  reading = Reading { series, language: line.language, episode: line.episode, text: line.text }
  line.used.name == name.id
    or reading.lets_slip_as_spec(name, name.spelled_in(line.language))
    or reading.lets_slip_as_spec(name, name.text)
}

// The subtitle is logged with this name, which is a secret or says who is under a masked disguise.
fn is_used_too_soon(series: Series, name: Name, line: Line) -> Bool {
  if line.used.name != name.id { return false }
  not is_revealed(series, name, line.episode)
    or (is_masked(series, line.listener, line.episode)
      and name.owner == :person(identity.real_self(series, line.listener)))
}

// A secret that these words give away, whoever says them and to whom.
pub fn name_let_slip(
  series: Series,
  language: LanguageId,
  episode: EpisodeId,
  text: Str,
) -> read Name? {
  // Any secret name that's found counts, whether it's translated or left as it's heard.
  claim (result is not none) == series.names.any(secret => {
    said = Reading { series, language, episode, text }
    not has_aired_spec(series, secret.revealed, episode)
      and (said.lets_slip_as_spec(secret, secret.spelled_in(language))
        or said.lets_slip_as_spec(secret, secret.text))
  })

  reading = Reading { series, language, episode, text }
  series.names.first_where(name => reading.lets_slip(name))
}

// The name is still a secret, and the text gives it away in either spelling. A translator isn't
// told a secret's translation, so they may well write it as they hear it.
pub fn Reading.lets_slip(self, name: Name) -> Bool {
  if is_revealed(@series, name, @episode) { return false }
  spelling = name.spelled_in(@language)
  @lets_slip_as(name, spelling) or (name.text != spelling and @lets_slip_as(name, name.text))
}

// The text gives a secret away in this one spelling. A word that's also a name that the audience
// knows gives nothing away.
pub fn Reading.lets_slip_as(self, secret: Name, spelling: Str) -> Bool {
  claim result == @lets_slip_as_spec(secret, spelling)

  @has_unexcused(secret, spelling) and not @series.names.any(other => {
    other.spelled_in(@language) == spelling and is_revealed(@series, other, @episode)
  })
}

// The text has this spelling somewhere unexcused, and the audience knows no name that its language
// spells that way.
spec fn Reading.lets_slip_as_spec(self, secret: Name, spelling: Str) -> Bool {
  opaque

  (any place in spotting.places(@text, spelling) { not @is_excused_at_spec(secret, place) })
    and every name in @series.names {
      name.spelled_in(@language) != spelling or not has_aired_spec(@series, name.revealed, @episode)
    }
}

// The text has this spelling of a secret in some place where nothing excuses it.
pub fn Reading.has_unexcused(self, secret: Name, spelling: Str) -> Bool {
  spotting.places(@text, spelling).any(place => not @is_excused_at(secret, place))
}

// A secret doesn't count at this one place, since it's only a part of something else.
fn Reading.is_excused_at(self, secret: Name, place: Place) -> Bool {
  claim result == @is_excused_at_spec(secret, place)

  @is_harmless_at(secret, place) or @series.names.any(known => {
    is_revealed(@series, known, @episode)
      and spotting.places(@text, known.spelled_in(@language))
        .any(it => it.holds(place) and it != place)
  })
}

// The place is within one of the secret's harmless phrases for this language, or within a longer
// name that the audience knows, as this language spells it.
spec fn Reading.is_excused_at_spec(self, secret: Name, place: Place) -> Bool {
  opaque

  (secret.harmless.get(@language) is some(phrases) and any phrase in phrases {
    any outer in spotting.places(@text, phrase) { is_within(place, outer) }
  })
    or any known in @series.names {
      has_aired_spec(@series, known.revealed, @episode)
        and any outer in spotting.places(@text, known.spelled_in(@language)) {
          is_within(place, outer) and outer.end - outer.start > place.end - place.start
        }
    }
}

spec fn is_within(inner: Place, outer: Place) -> Bool {
  inner.start >= outer.start and inner.end <= outer.end
}

// The name has harmless phrases, and the text has this spelling of it nowhere outside them.
pub fn Reading.is_only_harmless(self, name: Name, spelling: Str) -> Bool {
  name.harmless.has(@language)
    and spotting.places(@text, spelling).all(place => @is_harmless_at(name, place))
}

fn Reading.is_harmless_at(self, name: Name, place: Place) -> Bool {
  name.harmless_in(@language)
    .any(phrase => spotting.places(@text, phrase).any(it => it.holds(place)))
}
