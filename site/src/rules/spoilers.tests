// Where a name counts in a text, among phrases and names that overlap it.
import random { Rng }
import ./helpers { bob, cat, episode_two, french, german, line_at, small_series, vous }
import ./old_spellings { outdated_name }
import ./remarks { remark }
import ./series { Address, NameId, Reveal, Term, Wording }
import ./usage { spotted, spotted_again }
import ./verdicts { verdict }

// With so few words, phrases often overlap and hold one another.
fn some_words(edit rng: Rng, most: Int) -> Text {
  var found = List<Text>()
  for _ in 0..rng.between(1, most) { found.push(["Anton", "Saint", "Roux"][rng.below(3)]) }
  found.join(" ")
}

// The first and the last word of each run of words that is the phrase.
fn runs_of(text: Str, phrase: Str) -> List<(Int, Int)> {
  (said, wanted) = (text.words().list(), phrase.words().list())
  var found = List<(Int, Int)>()
  for at in 0..said.size {
    if said[at..].starts_with(wanted) { found.push((at, at + wanted.size - 1)) }
  }

  found
}

fn model_counts(series: Series, secret: Name, text: Str, spelling: Str) -> Bool {
  known = series.names.filter(it => it.revealed == :known).map(it => it.spelled_in(french))
  phrases = known.filter(it => it.size > spelling.size) + (secret.harmless.get(french) else [])
  covers = phrases.flat_map(it => runs_of(text, it))
  runs_of(text, spelling).any(run => covers.all(it => it.0 > run.0 or it.1 < run.1))
}

// The first two are Bob's secrets, and the others are names that the audience knows.
fn overlapping_names(edit rng: Rng) -> List<Name> {
  var names = List<Name>()
  for at in 0..4 {
    (owner, revealed) = if at < 2 {
      (bob, Reveal.episode(episode_two))
    } else {
      (cat, Reveal.known)
    }

    most = if at < 2 { 2 } else { 3 }
    var name = Name {
      id: NameId(at),
      owner: :person(owner),
      text: some_words(edit rng, most),
      revealed,
    }

    if rng.chance(0.5) { name.spellings[french] = some_words(edit rng, most) }
    for language in [french, german] {
      for _ in 0..rng.below(3) {
        name.harmless.get_or_insert(language, []).push(some_words(edit rng, 3))
      }
    }

    names.push(name)
  }

  names
}

test "a secret counts, and is named, just where it stands outside what excuses it" (seed: u32) {
  var rng = random.new(seed), series = small_series()
  series.names = overlapping_names(edit rng)
  (secrets, known) = (series.names[..2], series.names[2..])
  for _ in 0..20 {
    line = Line { ..line_at(series, 1, form: vous), text: some_words(edit rng, 5) }
    slips = secrets.filter_map(secret => {
      [secret.spelled_in(french), secret.text]
        .first_where(spelling => {
          model_counts(series, secret, line.text, spelling)
            and known.all(it => it.spelled_in(french) != spelling)
        })
        .map(it => copy it)
    })

    expect (verdict(series, line) == :spoiler) == not slips.is_empty()
    expect slips.all(spelling => remark(series, line).contains(spelling))

    used = secrets.filter(it => model_counts(series, it, line.text, it.spelled_in(french)))
    expect spotted(series, series.languages[0], line).name
      == used.max_by(it => it.spelled_in(french).size)?.id
  }
}

// The text has this spelling of the name somewhere outside its harmless phrases.
fn model_stands_free(name: Name, text: Str, spelling: Str) -> Bool {
  covers = (name.harmless.get(french) else []).flat_map(it => runs_of(text, it))
  runs_of(text, spelling).any(run => covers.all(it => it.0 > run.0 or it.1 < run.1))
}

test "a known name is taken as used just where it stands outside its harmless phrases" (seed: u32) {
  var rng = random.new(seed), series = small_series()
  series.names = overlapping_names(edit rng)
  for _ in 0..20 {
    line = Line { ..line_at(series, 2), text: some_words(edit rng, 5) }
    used = series.names[..2].filter(it => model_stands_free(it, line.text, it.spelled_in(french)))
    wanted = used.max_by(it => it.spelled_in(french).size)?.id
    expect spotted(series, series.languages[0], line).name == wanted

    // That goes for an old spelling that's left in a reworded subtitle too.
    former = Term { id: series.names[0].id, text: some_words(edit rng, 2) }
    stale = Line { ..line, used: Address { name: former.id }, used_as: Wording { name: former } }
    is_left = outdated_name(series, stale) is not none
      and model_stands_free(series.names[0], line.text, former.text)
    expect spotted_again(series, series.languages[0], stale).name
      == if is_left { some(former.id) } else { wanted }
  }
}
