// The working names and titles that a guide shows as they were typed, though they tell a secret.
import ./guide { Guide }
import ./secrecy_promises
import ./series { Series }
import ./words

// Each working name that's in the guide, whether in an announcement, an entry or a note.
fn working_names(series: Series, written: Guide) -> List<Text> {
  claim every scene in written.scenes {
    every entry in scene.entries {
      result.has(words.person(series, entry.exchange.speaker))
        and result.has(words.person(series, entry.exchange.listener))
    }
  }

  claim every fix in written.to_fix {
    if fix.pair is some((speaker, listener)) {
      result.has(words.person(series, speaker)) and result.has(words.person(series, listener))
    }
  }

  owners = guide.names_revealed(series, written.language, written.episode).map(name => name.owner)
  entries = written.scenes.flat_map(scene => scene.entries)
  speakers = entries.map(entry => words.person(series, entry.exchange.speaker))
  listeners = entries.map(entry => words.person(series, entry.exchange.listener))
  fix_pairs = written.to_fix.filter_map(fix => fix.pair)
  fix_speakers = fix_pairs.map(pair => words.person(series, pair.0))
  fix_listeners = fix_pairs.map(pair => words.person(series, pair.1))
  others = owners + entries.flat_map(entry => entry.rivals)
  speakers
    + listeners
    + fix_speakers
    + fix_listeners
    + others.map(party => words.party(series, party))
}

pub fn giveaways(series: Series, written: Guide) -> List<Text> {
  claim every text in result {
    not secrecy_promises.is_fit(series, written.episode, text, [])
  }

  claim is_fit_or_quoted(series, written, series.title, result)
  claim series.episode_place(written.episode) is not some(place)
    or is_fit_or_quoted(series, written, series.episodes[place].title, result)
  claim every scene in written.scenes {
    every entry in scene.entries {
      is_fit_or_quoted(series, written, words.person(series, entry.exchange.speaker), result)
        and is_fit_or_quoted(series, written, words.person(series, entry.exchange.listener), result)
    }
  }

  claim every fix in written.to_fix {
    if fix.pair is some((speaker, listener)) {
      is_fit_or_quoted(series, written, words.person(series, speaker), result)
        and is_fit_or_quoted(series, written, words.person(series, listener), result)
    }
  }

  var titles: List<Text> = [series.title]
  if series.episode_place(written.episode) is some(place) {
    titles.push(series.episodes[place].title)
  }

  telling(series, written, titles + working_names(series, written))
}

// Each of these texts that tells a secret, once.
fn telling(series: Series, written: Guide, texts: [Text]) -> List<Text> {
  claim every text in texts { is_fit_or_quoted(series, written, text, result) }

  Set.of(texts).keys().filter(text => guide.tells_a_secret(series, written.episode, text))
}

spec fn is_fit_or_quoted(series: Series, written: Guide, text: Text, quoted: [Text]) -> Bool {
  secrecy_promises.is_fit(series, written.episode, text, []) or quoted.has(text)
}
