// The brief's rules, each stated of `advice` and proved for every series. Nothing here runs.
import ./address { Exchange, advice, is_revealed }
import ./identity { real_self }
import ./precedence_promises { is_masked_at_spec, is_masked_spec, sees_through_spec, wearer_of }
import ./series { EpisodeId, NameId, Person, PersonId, Reveal, Rule, Series }

spec fn is_disguise(series: Series, id: PersonId) -> Bool { real_self(series, id) != id }

// These two are talking as themselves, in a scene of the series.
spec fn is_undisguised(series: Series, exchange: Exchange) -> Bool {
  exchange.time < series.scenes.size
    and not is_disguise(series, exchange.speaker)
    and not is_disguise(series, exchange.listener)
}

// The rule is for just these two people, in this direction, and has begun.
spec fn is_their_own(series: Series, rule: Rule, exchange: Exchange) -> Bool {
  rule.language == exchange.language
    and rule.speaker == :person(exchange.speaker)
    and rule.listener == :person(exchange.listener)
    and series.time_of(rule.since) <= exchange.time
}

// `after` is `before` with the rule at `at` rewritten, or with one added there at the end.
spec fn differs_in_one_rule(before: Series, after: Series, at: Size) -> Bool {
  identical(after, Series { ..before, rules: after.rules })
    and at < after.rules.size
    and after.rules.size == max(before.rules.size, at + 1)
    and at <= before.rules.size
    and every other in 0..before.rules.size {
      other == at or after.rules[other] == before.rules[other]
    }
}

// Address runs one way: adding, changing or moving a rule for one speaker changes nothing for
// anyone else, and so it leaves the reply alone.
pub proof fn address_runs_one_way(
  before: Series,
  after: Series,
  at: Size,
  speaker: PersonId,
  reply: Exchange,
) {
  require differs_in_one_rule(before, after, at)
  require after.rules[at].speaker == :person(speaker)
  require at == before.rules.size or before.rules[at].speaker == :person(speaker)
  require reply.speaker != speaker and real_self(before, reply.speaker) != speaker
  claim advice(after, reply) == advice(before, reply)
}

// Adding or changing a rule in one language changes nothing in another.
pub proof fn languages_are_separate(before: Series, after: Series, at: Size, exchange: Exchange) {
  require differs_in_one_rule(before, after, at)
  require after.rules[at].language != exchange.language
  require at == before.rules.size or before.rules[at].language != exchange.language
  claim advice(after, exchange) == advice(before, exchange)
}

// A turning point changes nothing in a scene that's set before it, whenever that scene airs.
pub proof fn flashbacks_follow_the_story(
  before: Series,
  after: Series,
  at: Size,
  exchange: Exchange,
) {
  require differs_in_one_rule(before, after, at)
  require before.time_of(after.rules[at].since) > exchange.time
  require at == before.rules.size or before.time_of(before.rules[at].since) > exchange.time
  claim advice(after, exchange) == advice(before, exchange)
}

// If two people have a rule of their own for the form, the latest such rule in the story is the one
// that's followed, whatever their groups' rules say.
pub proof fn a_pair_beats_its_groups_on_form(series: Series, exchange: Exchange, own: Rule) {
  require is_undisguised(series, exchange) and series.rules.has(own)
  require is_their_own(series, own, exchange) and own.form is not none
  require every other in series.rules {
    other == own
      or not is_their_own(series, other, exchange)
      or other.form is none
      or series.time_of(other.since) < series.time_of(own.since)
  }

  claim advice(series, exchange).form == own.form
}

// The same goes for a name of the listener's, once it has been revealed.
pub proof fn a_pair_beats_its_groups_on_name(series: Series, exchange: Exchange, own: Rule) {
  require is_undisguised(series, exchange) and series.rules.has(own)
  require is_their_own(series, own, exchange)
  require own.name is some(id)
    and series.name(id) is some(name)
    and name.owner == own.listener
    and is_revealed(series, name, series.scenes[exchange.time].episode)
  require every other in series.rules {
    other == own
      or not is_their_own(series, other, exchange)
      or other.name is none
      or series.time_of(other.since) < series.time_of(own.since)
  }

  claim advice(series, exchange).name == own.name
}

// The audience has known it from the start, or the episode that reveals it is in the series and
// `episode` doesn't air before that one. Unlike `has_aired_spec`, it doesn't rely on finding an
// episode's place.
spec fn is_known_by(series: Series, revelation: Reveal, episode: EpisodeId) -> Bool {
  match revelation {
    :known => true
    :not_yet => false
    :episode(id) => {
      any at in 0..series.episodes.size {
        series.episodes[at].id == id
          and every earlier in 0..at { series.episodes[earlier].id != episode }
      }
    }
  }
}

// A name is never recommended before the episode that reveals it.
pub proof fn no_name_comes_early(series: Series, exchange: Exchange, id: NameId) {
  require advice(series, exchange).name == id
  claim exchange.time < series.scenes.size
  claim series.name(id) is some(name)
    and is_known_by(series, name.revealed, series.scenes[exchange.time].episode)
}

// Nor is a disguise called by its wearer's name before the episode that unmasks it.
pub proof fn no_unmasking_comes_early(series: Series, exchange: Exchange, id: NameId) {
  require is_disguise(series, exchange.listener) and advice(series, exchange).name == id
  require series.name(id)?.owner == :person(real_self(series, exchange.listener))
  claim exchange.time < series.scenes.size
  claim series.person(exchange.listener) is some(disguise)
    and is_known_by(series, disguise.unmasked, series.scenes[exchange.time].episode)
}

// Someone who is fooled by a disguise is never told to use a name of the character under it.
pub proof fn a_disguise_is_not_given_away(series: Series, exchange: Exchange, id: NameId) {
  require is_disguise(series, exchange.listener) and advice(series, exchange).name == id
  require series.person(exchange.listener) is some(disguise)
    and every insight in disguise.insights {
      insight.who != real_self(series, exchange.speaker)
        or series.time_of(insight.since) > exchange.time
    }

  claim series.name(id) is some(name)
    and name.owner != :person(real_self(series, exchange.listener))
}

// Nor does a turning point that's about that character, as its speaker or its listener, change
// anything between the disguise and someone whom it fools, or anyone at all while it's masked.
pub proof fn a_disguise_has_its_own_rules(
  before: Series,
  after: Series,
  at: Size,
  exchange: Exchange,
  disguise: PersonId,
  other: PersonId,
  wearer: PersonId,
) {
  require differs_in_one_rule(before, after, at)
  require is_about(after.rules[at], wearer)
  require at == before.rules.size or is_about(before.rules[at], wearer)
  require wearer_of(before, disguise) == wearer and disguise != wearer
  require other != wearer and wearer_of(before, other) != wearer
  require is_masked_at_spec(before, disguise, exchange.time)
    or not sees_through_spec(before, other, disguise, exchange.time)
  require (exchange.speaker, exchange.listener) == (disguise, other)
    or (exchange.speaker, exchange.listener) == (other, disguise)
  claim advice(after, exchange) == advice(before, exchange)
}

spec fn is_about(rule: Rule, who: PersonId) -> Bool {
  rule.speaker == :person(who) or rule.listener == :person(who)
}

// `after` is `before` with any change to who has seen through the disguises that are still masked
// in this episode.
spec fn differs_in_who_knows(before: Series, after: Series, episode: EpisodeId) -> Bool {
  identical(after, Series { ..before, people: after.people })
    and after.people.size == before.people.size
    and every at, was in before.people {
      after.people[at] == was
        or (is_masked_spec(before, was.id, episode)
          and after.people[at] == Person { ..was, insights: after.people[at].insights })
    }
}

// Until a disguise is unmasked, who has seen through it changes no answer.
pub proof fn seeing_through_waits_for_the_audience(
  before: Series,
  after: Series,
  exchange: Exchange,
) {
  require exchange.time < before.scenes.size
  require differs_in_who_knows(before, after, before.scenes[exchange.time].episode)
  claim advice(after, exchange) == advice(before, exchange)
}
