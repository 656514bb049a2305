// The turning points and subtitles of the sample series. A few subtitles are wrong on purpose.
import ../rules/series {
  Address, EpisodeId, FormId, LanguageId, Line, LineId, Party, Rule, RuleId, Series,
}
import ../rules/soundness
import ../rules/verdicts
import ./story { Beat, Called, Role, family, french, german, staff }

const familiar = FormId(1)
const formal = FormId(2)

// Adds one language's entries to the series.
type Recorder { series: Series, language: LanguageId }

pub fn hotel_meridian() -> Series {
  var recorder = Recorder { series: story.story(), language: french }
  recorder.add_shared_rules()
  recorder.add_french_rules()
  recorder.add_french_lines()
  recorder.language = german
  recorder.add_shared_rules()
  recorder.add_german_rules()
  recorder.add_german_lines()
  recorder.series
}

fn one(role: Role) -> Party { :person(role.id()) }

fn Recorder.rule(
  edit self,
  speaker: Party,
  listener: Party,
  at: Beat? = none,
  form: FormId? = none,
  name: Called? = none,
  why: Str = "",
) {
  @series.rules.push(Rule {
    id: RuleId(@series.rules.size),
    language: @language,
    speaker,
    listener,
    since: at?.since() else :start,
    form,
    name: name?.id(),
    why,
  })
}

fn Recorder.add_shared_rules(edit self) {
  @rule(:anyone, :anyone, form: formal, why: "It's 1926, in a grand hotel.")
  @rule(:group(family), :group(family), form: familiar)
  @rule(:anyone, one(:countess), name: :my_lady)
  @rule(:group(family), one(:countess), name: :mother)
  @rule(:anyone, one(:brandt), name: :mrs_brandt)
  @rule(:anyone, one(:roux), name: :inspector)
  @rule(:anyone, one(:lark), name: :mr_lark)
  @rule(:anyone, one(:nora), name: :miss_keller)
  @rule(:anyone, one(:clara), name: :miss_clara)
  @rule(:anyone, one(:felix), name: :darling)
  @rule(:anyone, one(:felix), at: :platform, name: :felix)
  @rule(one(:countess), one(:clara), name: :clara)
  @rule(one(:countess), one(:felix), at: :nursery, name: :anton)
  @rule(one(:countess), one(:felix), at: :platform, name: :felix, why: "She doesn't know her son.")
  @rule(one(:countess), one(:felix), at: :locket, name: :anton, why: "She opens the locket.")
  @rule(
    one(:clara),
    one(:nora),
    at: :curtain,
    form: familiar,
    name: :nora,
    why: "They share a secret.",
  )
}

fn Recorder.add_french_rules(edit self) {
  (nora, felix, clara) = (one(:nora), one(:felix), one(:clara))
  @rule(clara, one(:countess), form: formal, why: "She was brought up the old way.")
  @rule(one(:brandt), :group(staff), form: familiar)
  @rule(felix, nora, at: :roof, form: familiar, name: :nora, why: "It slips out. She lets it pass.")
  @rule(nora, felix, at: :laundry, form: familiar, why: "She returns it the next morning.")
  @rule(nora, felix, at: :quarrel, form: formal, why: "She finds out that he read her letter.")
  @rule(nora, felix, at: :ferry, form: familiar, why: "She forgives him.")
  @rule(nora, clara, at: :ferry, form: familiar, name: :clara, why: "She no longer works for her.")
}

fn Recorder.add_german_rules(edit self) {
  (nora, felix) = (one(:nora), one(:felix))
  @rule(felix, nora, at: :roof, name: :nora, why: "First names come before du.")
  @rule(felix, nora, at: :laundry, form: familiar, why: "She offers, and he accepts.")
  @rule(nora, felix, at: :laundry, form: familiar, why: "Once it's offered, it isn't taken back.")
}

fn Recorder.line(
  edit self,
  beat: Beat,
  second: Int,
  pair: (Role, Role),
  text: Str,
  form: FormId,
  name: Called? = none,
) {
  line = Line {
    id: LineId(@series.lines.size),
    language: @language,
    episode: EpisodeId(beat.episode),
    at: beat.minute * 60 + second,
    speaker: pair.0.id(),
    listener: pair.1.id(),
    text,
    used: Address { form, name: name?.id() },
  }

  @series.lines.push(Line { ..line, seen: verdicts.expected(@series, line) })
}

fn Recorder.add_french_lines(edit self) {
  @line(
    :arrival,
    95,
    (:felix, :nora),
    "Vous êtes trempée, Mademoiselle Keller.",
    formal,
    name: :miss_keller,
  )
  @line(
    :breakfast,
    48,
    (:clara, :countess),
    "Mère, tu ne m'écoutes jamais.",
    familiar,
    name: :mother,
  )
  @line(:safe, 130, (:roux, :felix), "Où étiez-vous à minuit ?", formal)
  @line(:nursery, 72, (:countess, :felix), "Anton, tu vas prendre froid.", familiar, name: :anton)
  @line(:pianist, 200, (:nora, :lark), "Votre clé, Monsieur Lark.", formal, name: :mr_lark)
  @line(:roof, 41, (:felix, :nora), "Attention, Nora, tu vas tomber !", familiar, name: :nora)
  @line(:roof, 58, (:nora, :felix), "Vous avez le vertige, Félix ?", formal, name: :felix)
  @line(:roof, 190, (:felix, :nora), "Pas quand je te regarde.", familiar)
  @line(:laundry, 84, (:nora, :felix), "Tu as encore de la suie sur le nez.", familiar)
  @line(:laundry, 102, (:felix, :nora), "Et toi, tu n'as pas dormi.", familiar)
  @line(:curtain, 66, (:lark, :nora), "Tu ne diras rien, Nora ?", familiar, name: :nora)
  @line(:quarrel, 155, (:nora, :felix), "Je vous prie de sortir.", formal)
  @line(:platform, 30, (:felix, :nora), "Je peux prendre ta valise ?", familiar)
  @line(:locket, 240, (:countess, :felix), "Anton… C'est bien toi ?", familiar, name: :anton)
  @line(:ferry, 310, (:nora, :felix), "Tu en as mis, du temps.", familiar)
}

fn Recorder.add_german_lines(edit self) {
  @line(
    :breakfast,
    48,
    (:clara, :countess),
    "Mutter, du hörst mir nie zu.",
    familiar,
    name: :mother,
  )
  @line(:roof, 41, (:felix, :nora), "Vorsicht, Nora, Sie fallen noch!", formal, name: :nora)
  @line(:laundry, 84, (:nora, :felix), "Du hast noch Ruß an der Nase.", familiar)
  @line(
    :curtain,
    80,
    (:nora, :lark),
    "Sie können mir vertrauen, Herr Lark.",
    formal,
    name: :mr_lark,
  )
}

test "the sample is sound, and has just the mistakes that it's meant to" {
  series = hotel_meridian()
  soundness.check(series)
  found = series.lines.map(line => verdicts.verdict(series, line))
  expect found.filter(verdict => verdict != :agrees)
    == [:wrong_form, :spoiler, :wrong_form, :wrong_name]
}
