// The advice for an exchange, with the reasons for it and anything that a translator should know.
import ./address { Exchange, Question, advice, answers, beats, is_mystery_at, rule_for }
import ./identity { sees_through }
import ./precedence { is_masked_at }
import ./secrecy
import ./series { Address, Rule, Series }
import ./words

pub data Explained {
  exchange: Exchange,
  address: Address,
  form_rule: Rule?,
  name_rule: Rule?,
  cautions: List<Text>,
}

// A guide says less than Look up does about a disguise that's still masked: neither who has seen
// through it, nor whose rules disagree under it.
pub fn explain(series: Series, exchange: Exchange, is_for_guide: Bool = false) -> Explained {
  spec has_mask = is_masked_at(series, exchange.time, exchange.speaker)
    or is_masked_at(series, exchange.time, exchange.listener)
  claim result.address == advice(series, exchange)
  claim not is_for_guide or every caution in result.cautions {
    secrecy.is_discreet(series, exchange, caution)
      or (not has_mask and secrecy.names_two_rules(series, caution))
  }

  names_rules = not (is_for_guide and exchange.has_mystery(series))
  cautions = [
    held_back(series, exchange),
    unmasking(series, exchange, is_for_guide),
    clash(series, exchange, :form, names_rules),
    clash(series, exchange, :name, names_rules),
  ]
  Explained {
    exchange,
    address: advice(series, exchange),
    form_rule: rule_for(series, exchange, :form),
    name_rule: rule_for(series, exchange, :name),
    cautions: cautions.filter_map(caution => caution),
  }
}

// This goes into translators' guides, so it mustn't say what the name is.
fn held_back(series: Series, exchange: Exchange) -> Text? {
  claim result is not some(caution) or secrecy.is_about_a_wait(caution)

  name = try series.name(try rule_for(series, exchange, :story_name)?.name)
  if advice(series, exchange).name == name.id { return none }
  match name.revealed {
    :known => none
    :episode(id) => "Another name is held back until episode {words.episode_number(series, id)}."
    :not_yet => "Another name is held back, as no episode reveals it yet."
  }
}

fn unmasking(series: Series, exchange: Exchange, is_for_guide: Bool) -> Text? {
  (speaker, listener) = (exchange.speaker, exchange.listener)
  for (viewer, disguise) in [(speaker, listener), (listener, speaker)] {
    if is_for_guide and is_mystery_at(series, disguise, exchange.time) { continue }
    if sees_through(series, viewer, disguise, exchange.time) {
      return "{words.person(series, viewer)} knows who {words.person(series, disguise)} is."
    }
  }

  none
}

// Someone who is in two groups can get two answers that are as close and as recent as each other.
fn clash(series: Series, exchange: Exchange, question: Question, names_rules: Bool) -> Text? {
  proved require question != :story_name
  claim if result is some(caution) {
    if names_rules {
      secrecy.names_two_rules(series, caution)
    } else {
      secrecy.is_discreet(series, exchange, caution)
    }
  }

  winner = try rule_for(series, exchange, question)
  rival = try series.rules.first_where(rule => {
    differs = if question == :form { rule.form != winner.form } else { rule.name != winner.name }
    differs and answers(series, rule, exchange, question) and not beats(series, winner, rule)
  })

  rules = if names_rules {
    "The rules for {words.parties(series, winner)} and {words.parties(series, rival)}"
  } else {
    "Two rules"
  }

  "{rules} disagree on the {question.name}. A rule for these two would settle it."
}
