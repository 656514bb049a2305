// How one person addresses another at a point of the story. Every screen gets its answer here.
import ./identity { covers, real_self, sees_through }
import ./series {
  Address, EpisodeId, LanguageId, Name, NameId, Party, PersonId, Reveal, Rule, Series,
}

// One person speaking to another in the scene at `time`, each as they appear on screen.
pub data Exchange { language: LanguageId, time: Size, speaker: PersonId, listener: PersonId }

// The form and the name are settled separately, so a rule that gives one leaves the other alone.
// `story_name` is the name that they'd use if every name had been revealed.
pub type Question = form | name | story_name

fn Exchange.true_speaker(self, series: Series) -> PersonId {
  seen_as(series, @speaker, @listener, @time)
}

fn Exchange.true_listener(self, series: Series) -> PersonId {
  seen_as(series, @listener, @speaker, @time)
}

// Who `person` counts as with `viewer`. A disguise is a separate person until the viewer has seen
// through it and the audience has been told.
fn seen_as(series: Series, person: PersonId, viewer: PersonId, time: Size) -> PersonId {
  is_dropped = sees_through(series, viewer, person, time) and not is_masked_at(series, person, time)
  if is_dropped { real_self(series, person) } else { person }
}

// This goes by the order of airing. A flashback is no excuse, and nor is a scene set years later.
pub fn has_aired(series: Series, revelation: Reveal, episode: EpisodeId) -> Bool {
  match revelation {
    :known => true
    :episode(id) => {
      series.episode_place(id) is some(revealed)
        and series.episode_place(episode) is some(now)
        and revealed <= now
    }
    :not_yet => false
  }
}

pub fn is_revealed(series: Series, name: Name, episode: EpisodeId) -> Bool {
  has_aired(series, name.revealed, episode)
}

// Whether this is a disguise whose wearer the audience doesn't know yet.
pub fn is_masked(series: Series, id: PersonId, episode: EpisodeId) -> Bool {
  series.person(id) is some(person) and not has_aired(series, person.unmasked, episode)
}

pub fn is_masked_at(series: Series, id: PersonId, time: Size) -> Bool {
  series.scenes.get(time) is some(scene) and is_masked(series, id, scene.episode)
}

pub fn Exchange.has_mask(self, series: Series) -> Bool {
  is_masked_at(series, @speaker, @time) or is_masked_at(series, @listener, @time)
}

// The weights make a rule that names one person beat any rule that names none.
table weight(party: Party) -> Int {
  :person(_) => 3
  :group(_)  => 1
  :anyone    => 0
}

pub fn closeness(rule: Rule) -> Int { weight(rule.speaker) + weight(rule.listener) }

// The closer rule wins, and of two that are as close, the one that began later in the story.
pub fn beats(series: Series, rule: Rule, other: Rule) -> Bool {
  if closeness(rule) != closeness(other) { return closeness(rule) > closeness(other) }
  series.time_of(rule.since) > series.time_of(other.since)
}

// Whether a rule is about these two people, and has begun.
fn is_in_force(series: Series, rule: Rule, exchange: Exchange) -> Bool {
  rule.language == exchange.language
    and covers(series, rule.speaker, exchange.true_speaker(series), exchange.time)
    and covers(series, rule.listener, exchange.true_listener(series), exchange.time)
    and series.time_of(rule.since) <= exchange.time
}

fn can_offer(series: Series, id: NameId, exchange: Exchange, question: Question) -> Bool {
  name = series.name(id) else return false
  scene = series.scenes.get(exchange.time) else return false
  covers(series, name.owner, exchange.true_listener(series), exchange.time)
    and (question == :story_name or is_revealed(series, name, scene.episode))
}

pub fn answers(series: Series, rule: Rule, exchange: Exchange, question: Question) -> Bool {
  is_in_force(series, rule, exchange) and match question {
    :form => rule.form is not none
    :name | :story_name => rule.name is some(id) and can_offer(series, id, exchange, question)
  }
}

// The position of the rule that settles a question. A tie goes to the rule that was recorded last.
pub fn deciding_rule(series: Series, exchange: Exchange, question: Question) -> Size? {
  claim (result is none) == series.rules.all(rule => not answers(series, rule, exchange, question))
  claim if result is some(best) {
    best < series.rules.size
      and answers(series, series.rules[best], exchange, question)
      and every at, rule in series.rules {
        if answers(series, rule, exchange, question) {
          not beats(series, rule, series.rules[best])
            and (at <= best or beats(series, series.rules[best], rule))
        }
      }
  }

  var best: Size? = none
  for at, rule in series.rules {
    if not answers(series, rule, exchange, question) { continue }
    if best is some(leader) and beats(series, series.rules[leader], rule) { continue }
    best = at
  }

  best
}

pub fn rule_for(series: Series, exchange: Exchange, question: Question) -> read Rule? {
  series.rules[try deciding_rule(series, exchange, question)]
}

// What the guide recommends. A name that's still a secret gives way to the best one that isn't.
pub fn advice(series: Series, exchange: Exchange) -> Address {
  Address {
    form: rule_for(series, exchange, :form)?.form,
    name: rule_for(series, exchange, :name)?.name,
  }
}
