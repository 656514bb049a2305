import random { Rng }
import ./fixes
import ./guide
import ./helpers {
  add_rule, ann, bob, bobby, cat, episode_one, episode_two, french, line_at, prince, small_series,
  tu, vous,
}
import ./identity { Pair }
import ./series_file

// Ann and Bob say vous, and their scene starts ten seconds into the first episode.
fn with_lines(logged: [(Timecode, Text)]) -> Series {
  var series = small_series()
  add_rule(edit series, :anyone, :anyone, :start, form: vous)
  lines = List.filled_by(logged.size, place => {
    (at, text) = logged[place]
    Line { ..line_at(series, 1, form: tu), id: LineId(place), at, text }
  })

  edits.applied(series, :put_lines(lines))
}

fn checked(series: Series, found: [Cue], first_id: Int = 100) -> Check {
  check(series, series.languages[0], episode_one, found, first_id)
}

// Answers the first row, saves, and expects that the same file then changes nothing.
fn saved(series: Series, found: [Cue], answer: Answer? = none, is_ticked: Bool = false) -> Series {
  var first = checked(series, found, first_id: 100 + 10 * series.left_out.size)
  if answer is not none {
    first.rows[0] = row(series, series.languages[0], episode_one, first.rows[0].draft, answer)
  }

  after = edits.applied(series, :revise(first.revision(is_ticked)))
  expect checked(after, found, first_id: 900).revision(is_ticked).is_empty()
  after
}

test "a cue is unchanged only if the same words are logged at the same point of its episode" {
  series = with_lines([(15, "Et toi ?")])
  found = [
    Cue { at: 15, text: "Et toi ?" },
    Cue { at: 15, text: "Et vous ?" },
    Cue { at: 16, text: "Et toi ?" },
  ]
  expect checked(series, found).rows.map(it => (it.draft.cue, it.draft.status))
    == [(found[0], Status.unchanged), (found[1], Status.new), (found[2], Status.new)]
  expect check(series, series.languages[0], episode_two, found, 100).rows.map(it => it.draft.status)
    == [Status.new, :new, :new]
}

test "words that were typed with other spaces, accents or a dash are still the same words" {
  series = with_lines([(15, "- Tu  re\u{302}ves\u{a0}?")])
  expect saved(series, [Cue { at: 15, text: "Tu rêves ?" }]) == series
}

test "a secret name that was typed with a no-break space is still found in a file" {
  var series = small_series()
  series.names[1].text = "Prince\u{a0}Igor"
  found = cues.read("00:15 --> 00:16\nVoici le Prince\u{a0}Igor.")
  expect checked(series, found).rows.map(it => it.verdict) == [Verdict.spoiler]
  expect spoilers.name_let_slip(series, french, episode_one, found[0].text)?.id == prince
}

test "a gap in a secret name hides it only where it makes two words of one" {
  var series = small_series()
  for (spelling, said, spoilers) in [
    ("安藤 健", "安藤健は生きている。", 1),
    ("安藤健", "安藤 健は生きている。", 1),
    ("Jean-Antoine", "Vous connaissez Jean-\nAntoine ?", 1),
    ("Anton", "Vous avez vu An\nton ?", 0),
  ] {
    series.names[1].spellings[french] = spelling
    expect checked(series, cues.read("00:15 --> 00:16\n{said}")).spoiler_count() == spoilers
  }
}

// Each is what comes before a name, the name, and what follows. A bar marks each place where its
// script lets a line end without a space.
const wrappable: List<(Text, Text, Text)> = [
  ("你|知|道|", "安|东|尼", "|还|活|着"),
  ("他|是|", "安|东|尼·|王", "|吗"),
  ("他|是|", "J·|K·|罗|琳", "|吗"),
  ("あ|の|", "Q|太|郎", "|だ"),
  ("あ|の|", "ア|ン|ト|ニー・|リー", "|さ|ん"),
  ("ｱ|ﾉ|", "ｱ|ﾝ|ﾄ|ﾆｰ", "|ｻ|ﾝ"),
  ("ฉัน|รัก|", "สม|ชาย", "|มาก"),
  ("ຂ້ອຍ|ຮັກ|", "ສົມ|ພອນ", "|ຫຼາຍ"),
  ("ខ្ញុំ|", "សុ|ខា", "|ណាស់"),
  ("ငါ|", "အောင်|မင်း", "|ကို"),
  ("ང་|", "བསྟན་|འཛིན", "་|ཡིན"),
  ("Voici ", "Jean-|Antoine", " !"),
  ("Voici ", "Jean\u{2010}|Antoine de Saint-|Cyr", " !"),
  ("Это ", "Римский-|Корсаков", "."),
  ("זה ", "בן־|עמי", "."),
]

// Puts one of these at each bar.
fn with_gaps(edit rng: Rng, text: Str, gaps: [Text]) -> Text {
  var made = ""
  for place, piece in text.split('|') {
    if place > 0 { made.add(gaps[rng.below(gaps.size)]) }
    made.add(piece)
  }

  made
}

test "wrapping a subtitle where its script allows never hides a secret" (seed: u32) {
  var rng = random.new(seed), series = small_series()
  spaces: List<Text> = ["", "", " ", "\u{3000}", "\u{200b}"]
  breaks: List<Text> = ["\n", "<br>", `\N`, "</i>\n<i>", " \n\u{200f}"]
  for (before, name, after) in wrappable {
    series.names[1].spellings[french] = with_gaps(edit rng, name, spaces)
    said = with_gaps(edit rng, before + name + after, spaces + breaks)
    found = cues.read("00:15 --> 00:16\n{said}")
    expect checked(series, found).spoiler_count() == 1
    expect guide.tells_a_secret(series, episode_one, found[0].text)
  }
}

test "a new pair keeps a form that was picked by hand, and drops the old listener's name" {
  var series = with_lines([(15, "Viens, Bobby.")])
  series.lines[0].used.name = bobby
  after = saved(series, [Cue { at: 15, text: "Viens, Bobby." }], answer: :pair((bob, ann)))
  expect after.lines.map(it => (it.speaker, it.used)) == [(bob, Address { form: tu })]
}

test "one with nothing to check for its pair is left out, though its voice tag would log it" {
  found = [Cue { at: 15, text: "Bobby !", voice: "Ann" }]
  expect saved(with_lines([]), found).lines.size == 1
  after = saved(with_lines([]), found, answer: :pair((bob, ann)))
  expect after.lines.is_empty() and after.left_out.size == 1
}

test "a secret is logged once it has a pair, unless it's left out" {
  (series, found) = (with_lines([]), [Cue { at: 15, text: "Le Prince est vivant." }])
  expect saved(series, found) == series
  expect saved(series, found, answer: :leave_out).lines.is_empty()
  expect saved(series, found, answer: :pair((bob, ann))).lines.map(it => it.used) == [Address {}]
}

test "a logged subtitle keeps its name when a phrase that holds it becomes harmless" {
  var series = with_lines([(15, "Toi, à Saint-Bobby ?")])
  series.lines[0].used.name = bobby
  series.names[0].harmless[french] = ["Saint-Bobby"]
  for (text, name) in [("Toi, à Saint-Bobby ?", some(bobby)), ("Toi, de Saint-Bobby ?", none)] {
    expect saved(series, [Cue { at: 15, text }]).lines[0].used.name == name
  }
}

test "of two with the same second and words, the one that's filled in isn't logged again" {
  found = [Cue { at: 15, text: "Toi !" }, Cue { at: 15, text: "Toi !", voice: "Bob" }]
  expect saved(with_lines([]), found).lines.map(it => it.speaker) == [bob]
}

test "removing the missing doesn't leave one that's left out to be reworded the next time" {
  shared = [Cue { at: 15, text: "Vous tous !" }, Cue { at: 15, text: "Toi !", voice: "Bob" }]
  series = saved(with_lines([]), shared.reversed())
  var first = checked(series, shared, first_id: 500)
  first.rows[1] = row(series, series.languages[0], episode_one, first.rows[1].draft, :leave_out)
  before = edits.applied(series, :revise(first.revision(false)))
  merged = [Cue { at: 15, text: "Vous tous, et toi !" }]
  expect before.left_out.size == 1 and saved(before, merged) == before
  after = saved(before, merged, is_ticked: true)
  expect after.lines.is_empty() and after.left_out.is_empty()
}

// The first three have a form in each language. Then come Bob's name, his secret one, and nothing.
const texts: List<Text> = [
  "Toi du !", "Vous du ?", "Toi, vous, du.", "Bobby !", "Prince !", "Il pleut.",
]

// With so few seconds and texts, a file often meets its last version in every way. The first two
// seconds are before the first scene.
fn random_file(edit rng: Rng, last: [Cue]) -> List<Cue> {
  var file = List<Cue>()
  for cue in last {
    match rng.below(5) {
      0 => file.push(Cue { ..cue, at: rng.between(8, 18) })
      1 => file.push(Cue { ..cue, text: texts[rng.below(6)] })
      2 => {}
      else => file.push(cue)
    }
  }

  for _ in 0..rng.below(4) {
    voices: List<Text?> = [none, none, "ANN", "Bob", "Waiter"]
    (at, text) = (rng.between(8, 18), texts[rng.below(6)])
    file.push(Cue { at, text, voice: voices[rng.below(5)] })
    if rng.chance(0.15) { file.push(Cue { at, text, voice: voices[rng.below(5)] }) }
  }

  file
}

// What the model keeps of a subtitle. One that's left out has no pair.
data Entry { at: Timecode, text: Text, pair: Pair?, is_deliberate: Bool = false }

fn entries(series: Series, language: LanguageId, episode: EpisodeId) -> List<Entry> {
  var found = List<Entry>()
  for it in series.lines.filter(it => it.language == language and it.episode == episode) {
    pair = (it.speaker, it.listener)
    found.push(Entry { at: it.at, text: it.text, pair, is_deliberate: it.is_deliberate })
  }

  for it in series.left_out.filter(it => it.language == language and it.episode == episode) {
    found.push(Entry { at: it.at, text: it.text, pair: none })
  }

  found
}

// Ann and Bob are in every scene, and the first episode has none until its tenth second.
fn model_pair(
  series: Series,
  language: LanguageId,
  episode: EpisodeId,
  file: [Cue],
  cue: Cue,
) -> Pair? {
  if episode == episode_one and cue.at < 10 { return none }
  var pairs: List<Pair> = [(ann, bob), (bob, ann)]
  if cue.voice is some(name) {
    pairs.retain(pair => (name, pair.0) == ("ANN", ann) or (name, pair.0) == ("Bob", bob))
  }

  others =
    series.lines.filter(it => it.language != language and it.episode == episode and it.at == cue.at)
  if not others.is_empty() and file.count(it => it.at == cue.at) == 1 {
    pairs.retain(pair => others.map(it => (it.speaker, it.listener)).has(pair))
  }

  if pairs.size == 1 { pairs[0] } else { none }
}

// What the episode has after a save. matching.tests has the model of the matching.
fn model_saved(
  series: Series,
  language: LanguageId,
  episode: EpisodeId,
  file: [Cue],
  given: [Answer?],
  is_ticked: Bool,
) -> List<Entry> {
  before = entries(series, language, episode)
  filled = file.map(cue => model_pair(series, language, episode, file, cue))
  order =
    List<Int>.filled_by(file.size, it => it).sorted_by(it => (file[it].at, filled[it] is none))
  partners = matching.partners(
    order.map(it => Mark { at: file[it].at, words: file[it].text }),
    before.map(it => Mark { at: it.at, words: it.text }),
  )

  var after = List<Entry>()
  for turn, place in order {
    (cue, was) = (file[place], partners[turn].map(it => before[it]))
    is_same = was?.text == cue.text
    var entry = Entry {
      at: cue.at,
      text: cue.text,
      pair: if is_same or was?.pair is not none { was?.pair } else { filled[place] },
      is_deliberate: is_same and was?.is_deliberate == true,
    }

    if given[place] is some(:pair(pair)) { entry.pair = pair }
    is_out = given[place] == :leave_out
    if cue.text == "Il pleut." and not is_same and (was is none or not is_out) { continue }
    if entry.pair is none and not is_same and not is_out { continue }
    is_secret = cue.text == "Prince !" and episode == episode_one
    is_a_name = cue.text != "Il pleut." and entry.pair?.1 == bob
    if is_out or not (cue.text.contains("du") or is_a_name or is_secret) {
      (entry.pair, entry.is_deliberate) = (none, false)
    }

    after.push(entry)
  }

  var left = List<Entry>()
  for place, entry in before {
    if not partners.any(it => it == place) { left.push(entry) }
  }

  after + left.filter(entry => {
    is_stranded = file.count(it => it.at == entry.at) == 1
      and order.any(it => file[it].at == entry.at and partners[order.find(it) else 0] is none)
      and left.count(it => it.at == entry.at and it.pair is none) == 1
    not is_ticked or (entry.pair is none and not is_stranded)
  })
}

fn elsewhere(series: Series, language: LanguageId, episode: EpisodeId) -> Series {
  Series {
    ..series,
    lines: series.lines.filter(it => it.language != language or it.episode != episode),
    left_out: series.left_out.filter(it => it.language != language or it.episode != episode),
  }
}

test "each version of a file is saved as the model says, and then finds nothing to change" (
  seed: u32,
) {
  set_time_limit(120s)
  var rng = random.new(seed), series = with_lines([]), file = List<Cue>()
  for version in 0..20 {
    language = series.languages[if rng.chance(0.75) { 0 } else { 1 }]
    episode = if rng.chance(0.85) { episode_one } else { episode_two }
    file = random_file(edit rng, file)
    is_ticked = rng.chance(0.3)
    choices: List<Answer> = [:leave_out, :pair((ann, bob)), :pair((bob, ann)), :pair((ann, cat))]
    var given = List<Answer?>(), answers = Answers()
    for place, cue in file {
      given.push(if rng.chance(0.3) { choices[rng.below(4)] } else { none })
      repeat = file[..place].count(it => it == cue)
      if given[place] is some(answer) { answers[(episode, cue, repeat)] = answer }
    }

    first = check(series, language, episode, file, 100 * version)
    shown = first.answered(series, language, answers)
    expect shown.rows.map(it => it.draft) == first.rows.map(it => it.draft)
    secrets = if episode == episode_one { file.count(it => it.text == "Prince !") } else { 0 }
    expect shown.spoiler_count() == secrets
    expect shown.rows[..secrets].all(it => it.draft.cue.text == "Prince !")

    after = edits.applied(series, :revise(shown.revision(is_ticked)))

    // Every Spoiler that's saved with a pair is in its guide's list.
    listed = fixes.to_fix(after, language.id, episode).filter(fix => fix.verdict == :spoiler)
    for it in shown.rows.filter(it => it.verdict == :spoiler) {
      :pair(pair) = (it.answer else :leave_out) else continue
      expect listed.any(fix => fix.at == it.draft.cue.at and fix.pair == pair)
    }

    wanted = model_saved(series, language.id, episode, file, given, is_ticked)
    found = entries(after, language.id, episode)
    expect found.size == wanted.size
    expect wanted.all(entry => found.count(it => it == entry) == wanted.count(it => it == entry))
    expect elsewhere(after, language.id, episode) == elsewhere(series, language.id, episode)

    again = check(after, language, episode, file, -100)
    expect again.revision(is_ticked).is_empty()
    expect again.rows.all(
      it => it.draft.status == :unchanged
        or (it.draft.status == :new and it.outcome == :needs_a_pair)
    )

    series = series_file.read(series_file.write(after))
    if rng.choice(series.lines) is some(line) {
      series = edits.applied(series, :put_lines([Line { ..line, is_deliberate: true }]))
    }
  }
}
