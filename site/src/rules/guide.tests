// Random turning points and reasons, after which no guide may tell who the monk is too soon.
import ./address { rule_for }
import ./helpers {
  add_rule, ann, bob, cat, crew, episode_one, episode_three, episode_two, french, german, monk,
  since, small_series, tu, vous,
}
import ./guide_text
import ./series { NameId, Party, Person, Reveal }

const sides: List<Party> = [:anyone, :person(bob), :person(ann), :person(monk), :group(crew)]

const unmaskings: List<Reveal> = [
  :not_yet,
  :episode(episode_three),
  :episode(episode_two),
  :episode(episode_one),
  :known,
]

// Each one's working name, and then the original, French and German spellings of a name of theirs.
const wearer_words: List<Text> = ["Bob", "Bobby", "Robert", "Rupert"]
const disguise_words: List<Text> = ["Monk", "Brother", "Frère", "Bruder"]
const vocabulary: List<Text> = wearer_words + disguise_words + ["Ann", "Bobsleigh"]

type Choice = Int where 0 <= it <= 4
type Word = Int where 0 <= it <= 9
data Turn { speaker: Choice, listener: Choice, time: Choice, is_formal: Bool, why: (Word, Word) }

fn series_with(turns: [Turn], unmasked: Reveal) -> Series {
  var series = small_series()
  series.people[3].unmasked = unmasked
  for (at, spellings) in [(0, wearer_words), (2, disguise_words)] {
    series.names[at].spellings[french] = spellings[2]
    series.names[at].spellings[german] = spellings[3]
  }

  for edit scene in series.scenes { scene.cast = [ann, bob, cat, monk] }
  for at, turn in turns {
    form = if turn.is_formal { vous } else { tu }
    add_rule(edit series, sides[turn.speaker], sides[turn.listener], since(turn.time), form: form)
    series.rules[at].why = "{vocabulary[turn.why.0]} and {vocabulary[turn.why.1]}"
  }

  series
}

fn links_monk_to_bob(entry: Entry, note: Str) -> Bool {
  said = note.words().list()
  pair = [entry.exchange.speaker, entry.exchange.listener]
  (pair.has(monk) or said.any(word => disguise_words.has(word)))
    and (pair.has(bob) or said.any(word => wearer_words.has(word)))
}

fn warns(notes: [Text]) -> Bool { notes.any(note => note.contains("disagree on the form")) }

test "no note links a disguise to its wearer too soon, and no other is lost" (turns: List<Turn>) {
  for lateness, unmasked in unmaskings {
    series = series_with(turns, unmasked)
    for place, episode in series.episodes {
      is_secret = place + lateness < 3
      for entry in guide(series, french, episode.id).scenes.flat_map(scene => scene.entries) {
        expect not is_secret or entry.notes.all(note => not links_monk_to_bob(entry, note))

        cautions = explaining.explain(series, entry.exchange).cautions
        is_masked =
          is_secret and (entry.exchange.speaker == monk or entry.exchange.listener == monk)
        expect warns(entry.notes) == warns(cautions)
        expect is_masked or cautions.all(caution => entry.notes.has(caution))

        rule = rule_for(series, entry.exchange, :form) else continue
        if rule.since != since(entry.exchange.time) { continue }
        expect entry.notes.has(rule.why) == not (is_secret and links_monk_to_bob(entry, rule.why))
      }
    }
  }
}

test "no two rules that disagree give the wearer away" {
  for first in 0..25 {
    for second in 0..25 {
      turns = [(first, true), (second, false)].map(((pair, is_formal)) => {
        Turn { speaker: pair / 5, listener: pair % 5, time: 2, is_formal, why: (8, 9) }
      })

      for entry in guide(series_with(turns, :not_yet), french, episode_two).scenes[0].entries {
        expect entry.notes.all(note => not links_monk_to_bob(entry, note))
      }
    }
  }
}

test "no announcement links a disguise to its wearer too soon, whichever gets the new name" {
  for (owner, others) in [(monk, wearer_words), (bob, disguise_words)] {
    for text in others + ["Father"] {
      for unmasked in [Reveal.episode(episode_two), :episode(episode_three)] {
        var series = series_with([], unmasked)
        revealed = Reveal.episode(episode_two)
        series.names.push(Name { id: NameId(90), owner: :person(owner), text, revealed })
        written = guide_text.text(series, guide(series, french, episode_two))
        expect written.contains("can be called {text}.")
          == (unmasked == revealed or text == "Father")
      }
    }
  }
}

test "a reason is left out however it capitalizes a wearer or a secret name" {
  for (label, why, is_shown) in [
    ("The Captain", "He is really the Captain.", false),
    ("BOB", "He is really Bob.", false),
    ("Bob", "he is really bob", false),
    ("Bob", "He is really a prince.", false),
    ("Bob", "He has a bobsleigh.", true),
  ] {
    var series = series_with([], :not_yet)
    series.people[1].label = label
    add_rule(edit series, :person(ann), :person(monk), since(1), form: vous)
    series.rules[0].why = why
    expect guide_text.text(series, guide(series, french, episode_one)).contains(why) == is_shown
  }
}

test "no reason links a disguise to another that the same character wears" {
  pilot = PersonId(90)
  for (listener, why, is_shown) in [
    (monk, "He is the Pilot.", false),
    (pilot, "He is the Monk.", false),
    (cat, "The Pilot is the Monk.", false),
    (pilot, "He is Bob.", true),
    (cat, "They saw the Monk.", true),
  ] {
    var series = series_with([], :not_yet)
    series.people.push(Person { id: pilot, label: "Pilot", wearer: bob })
    series.scenes[1].cast.push(pilot)
    add_rule(edit series, :person(ann), :person(listener), since(1), form: vous)
    series.rules[0].why = why
    expect guide_text.text(series, guide(series, french, episode_one)).contains(why) == is_shown
  }
}

test "a guide ignores harmless phrases" {
  var series = small_series()
  series.names[1].harmless[french] = ["Prince Street"]
  series.scenes[1].title = "Prince Street"
  add_rule(edit series, :person(ann), :person(bob), since(1), form: vous)
  series.rules[0].why = "They meet in Prince Street."
  expect not guide_text.text(series, guide(series, french, episode_one)).contains("Prince")
}
