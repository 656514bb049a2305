// The advice for an exchange, with the reasons for it and anything that a translator should know.
import ./address { Exchange, Question, advice, answers, beats, rule_for }
import ./secrecy
import ./series { Address, Reveal, Rule, Series }
import ./words

pub data Explained {
  exchange: Exchange,
  address: Address,
  form_rule: Rule?,
  name_rule: Rule?,
  cautions: List<Text>,
}

// Whose rules apply to a disguise can show who is under it, so a guide may need them left unnamed.
pub fn explain(series: Series, exchange: Exchange, names_rules: Bool = true) -> Explained {
  claim result.address == advice(series, exchange)
  claim every caution in result.cautions {
    secrecy.is_discreet(series, exchange, caution)
      or (names_rules and secrecy.names_two_rules(series, caution))
  }

  cautions = [
    held_back(series, exchange),
    unmasking(series, exchange),
    clash(series, exchange, :form, names_rules),
    clash(series, exchange, :name, names_rules),
  ]
  Explained {
    exchange,
    address: advice(series, exchange),
    form_rule: rule_for(series, exchange, :form),
    name_rule: rule_for(series, exchange, :name),
    cautions: cautions.filter_map(caution => caution),
  }
}

// This goes into translators' guides, so it mustn't say what the name is.
fn held_back(series: Series, exchange: Exchange) -> Text? {
  claim result is not some(caution) or secrecy.is_about_a_wait(caution)

  name = try series.name(try rule_for(series, exchange, :story_name)?.name)
  if advice(series, exchange).name == name.id { return none }
  var waits: List<Reveal> = [name.revealed]
  if exchange.true_listener(series) != exchange.listener {
    waits.push((try series.person(exchange.listener)).unmasked)
  }

  if waits.has(:not_yet) {
    return "Another name is held back, as no episode reveals it yet."
  }

  numbers = waits.filter_map(wait => if wait is :episode(id) {
    words.episode_number(series, id)
  } else {
    none
  })

  "Another name is held back until episode {try numbers.max()}."
}

fn unmasking(series: Series, exchange: Exchange) -> Text? {
  speaker = words.person(series, exchange.speaker)
  listener = words.person(series, exchange.listener)
  if exchange.true_listener(series) != exchange.listener {
    return "{speaker} knows who {listener} is."
  }

  if exchange.true_speaker(series) != exchange.speaker {
    return "{listener} knows who {speaker} is."
  }

  none
}

// Someone who is in two groups can get two answers that are as close and as recent as each other.
fn clash(series: Series, exchange: Exchange, question: Question, names_rules: Bool) -> Text? {
  proved require question != :story_name
  claim if result is some(caution) {
    if names_rules {
      secrecy.names_two_rules(series, caution)
    } else {
      secrecy.is_discreet(series, exchange, caution)
    }
  }

  winner = try rule_for(series, exchange, question)
  rival = try series.rules.first_where(rule => {
    differs = if question == :form { rule.form != winner.form } else { rule.name != winner.name }
    differs and answers(series, rule, exchange, question) and not beats(series, winner, rule)
  })

  rules = if names_rules {
    "The rules for {words.parties(series, winner)} and {words.parties(series, rival)}"
  } else {
    "Two rules"
  }

  "{rules} disagree on the {question.name}. A rule for these two would settle it."
}
