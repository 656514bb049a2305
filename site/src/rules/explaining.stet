// The advice for an exchange, with the reasons for it and anything that a translator should know.
import ./address { Exchange, Question, advice, answers, beats, is_masked_at, rule_for }
import ./identity { sees_through }
import ./precedence_promises { is_masked_at_spec }
import ./secrecy_promises
import ./series { Address, Party, Rule, Series }
import ./words

pub data Explained {
  exchange: Exchange,
  address: Address,
  form_rule: Rule?,
  name_rule: Rule?,
  cautions: List<Text>,
  rivals: List<Party>,  // Those whom the cautions name as having rules that disagree.
}

type Clash { question: Question, winner: Rule, rival: Rule }

// The rule gives another answer than the one that wins, and isn't beaten by it.
spec fn is_rival(series: Series, exchange: Exchange, question: Question, rule: Rule) -> Bool {
  rule_for(series, exchange, question) is some(winner)
    and answers(series, rule, exchange, question)
    and not beats(series, winner, rule)
    and if question == :form { rule.form != winner.form } else { rule.name != winner.name }
}

spec fn names_a_clash(series: Series, exchange: Exchange, question: Question, note: Str) -> Bool {
  rule_for(series, exchange, question) is some(winner) and any rival in series.rules {
    is_rival(series, exchange, question, rival)
      and note
        == "The rules for {words.parties(series, winner)} and {words.parties(series, rival)} disagree on the {question.name}. A rule for these two would settle it."
  }
}

spec fn is_warned_of(
  series: Series,
  exchange: Exchange,
  question: Question,
  notes: [Text],
) -> Bool {
  series.rules.all(rule => not is_rival(series, exchange, question, rule))
    or any note in notes { names_a_clash(series, exchange, question, note) }
}

spec fn says_who_knows(series: Series, exchange: Exchange, note: Str) -> Bool {
  speaker = words.person(series, exchange.speaker)
  listener = words.person(series, exchange.listener)
  note == "{speaker} knows who {listener} is." or note == "{listener} knows who {speaker} is."
}

// A guide says less than Look up does about a disguise that's still masked: neither who has seen
// through it, nor whose rules disagree under it.
pub fn explain(series: Series, exchange: Exchange, is_for_guide: Bool = false) -> Explained {
  spec has_mask = is_masked_at_spec(series, exchange.speaker, exchange.time)
    or is_masked_at_spec(series, exchange.listener, exchange.time)
  claim result.address == advice(series, exchange)
  claim not is_for_guide or every caution in result.cautions {
    secrecy_promises.is_discreet(series, exchange, caution)
      or (not has_mask and secrecy_promises.names_two_rules(series, caution))
  }

  // Look up warns of every clash by naming its two rules, and its only other warnings are of a name
  // that's held back and of who knows whom.
  claim is_for_guide
    or (is_warned_of(series, exchange, :form, result.cautions)
      and is_warned_of(series, exchange, :name, result.cautions))
  claim is_for_guide or every caution in result.cautions {
    secrecy_promises.is_about_a_wait(caution)
      or says_who_knows(series, exchange, caution)
      or names_a_clash(series, exchange, :form, caution)
      or names_a_clash(series, exchange, :name, caution)
  }

  names_rules = not (is_for_guide and exchange.has_mask(series))
  (on_form, on_name) = (clash(series, exchange, :form), clash(series, exchange, :name))
  cautions = [
    held_back(series, exchange),
    unmasking(series, exchange, is_for_guide),
    on_form?.caution(series, names_rules),
    on_name?.caution(series, names_rules),
  ]
  Explained {
    exchange,
    address: advice(series, exchange),
    form_rule: rule_for(series, exchange, :form),
    name_rule: rule_for(series, exchange, :name),
    cautions: cautions.filter_map(caution => caution),
    rivals: if names_rules {
      (on_form?.parties() else []) + (on_name?.parties() else [])
    } else {
      []
    },
  }
}

// This goes into translators' guides, so it mustn't say what the name is.
fn held_back(series: Series, exchange: Exchange) -> Text? {
  claim result is not some(caution) or secrecy_promises.is_about_a_wait(caution)

  name = try series.name(try rule_for(series, exchange, :story_name)?.name)
  if advice(series, exchange).name == name.id { return none }
  match name.revealed {
    :known => none
    :episode(id) => "Another name is held back until episode {words.episode_number(series, id)}."
    :not_yet => "Another name is held back, as no episode reveals it yet."
  }
}

fn unmasking(series: Series, exchange: Exchange, is_for_guide: Bool) -> Text? {
  (speaker, listener) = (exchange.speaker, exchange.listener)
  for (viewer, disguise) in [(speaker, listener), (listener, speaker)] {
    if is_for_guide and is_masked_at(series, disguise, exchange.time) { continue }
    if sees_through(series, viewer, disguise, exchange.time) {
      return "{words.person(series, viewer)} knows who {words.person(series, disguise)} is."
    }
  }

  none
}

// Someone who is in two groups can get two answers that are as close and as recent as each other.
fn clash(series: Series, exchange: Exchange, question: Question) -> Clash? {
  claim if result is some(it) {
    it.question == question and series.rules.has(it.winner) and series.rules.has(it.rival)
  }

  claim match result {
    some(it) => rule_for(series, exchange, question) == it.winner
      and is_rival(series, exchange, question, it.rival)
    none => series.rules.all(rule => not is_rival(series, exchange, question, rule))
  }

  winner = try rule_for(series, exchange, question)
  rival = try series.rules.first_where(rule => {
    differs = if question == :form { rule.form != winner.form } else { rule.name != winner.name }
    differs and answers(series, rule, exchange, question) and not beats(series, winner, rule)
  })

  Clash { question, winner, rival }
}

fn Clash.caution(self, series: Series, names_rules: Bool) -> Text {
  rules = if names_rules {
    "The rules for {words.parties(series, @winner)} and {words.parties(series, @rival)}"
  } else {
    "Two rules"
  }

  "{rules} disagree on the {@question.name}. A rule for these two would settle it."
}

fn Clash.parties(self) -> List<Party> {
  [@winner.speaker, @winner.listener, @rival.speaker, @rival.listener]
}
