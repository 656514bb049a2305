// Which rule settles a form or a name, for anyone, in or out of disguise. This says it again in the
// words of README.md's rules 2 to 5, and borrows nothing from the code but finding an entry by its
// id and a scene's place in the story. Nothing here runs.
import ./address { Exchange, advice }
import ./series { EpisodeId, LanguageId, Party, PersonId, Reveal, Rule, Series }

// The kinds of rule, from the weakest to the strongest.
spec fn rank(rule: Rule) -> Int {
  match (rule.speaker, rule.listener) {
    (:anyone, :anyone) => 0
    (:group(_), :anyone) | (:anyone, :group(_)) => 1
    (:group(_), :group(_)) => 2
    (:person(_), :anyone) | (:anyone, :person(_)) => 3
    (:person(_), :group(_)) | (:group(_), :person(_)) => 4
    (:person(_), :person(_)) => 5
  }
}

// Of the rules at two positions, the closer wins, then the later in the story, and then the one
// that was recorded last.
spec fn outranks(series: Series, one: Size, other: Size) -> Bool {
  require one < series.rules.size and other < series.rules.size

  (ours, theirs) = (series.rules[one], series.rules[other])
  if rank(ours) != rank(theirs) { return rank(ours) > rank(theirs) }
  (our_time, their_time) = (series.time_of(ours.since), series.time_of(theirs.since))
  if our_time != their_time { our_time > their_time } else { one > other }
}

// Someone is in a group from the scene in which they join, and not in the one in which they leave.
spec fn covers_spec(series: Series, party: Party, who: PersonId, time: Size) -> Bool {
  party == :anyone
    or party == :person(who)
    or (party is :group(id) and series.group(id) is some(group) and any member in group.members {
      member.who == who
        and series.time_of(member.since) <= time
        and (member.until is not some(end) or series.time_of(:scene(end)) > time)
    })
}

pub spec fn wearer_of(series: Series, who: PersonId) -> PersonId? { series.person(who)?.wearer }

// What a character has found out, they know in their own disguises too.
pub spec fn sees_through_spec(
  series: Series,
  viewer: PersonId,
  disguise: PersonId,
  time: Size,
) -> Bool {
  series.person(disguise) is some(worn) and any insight in worn.insights {
    insight.who == (wearer_of(series, viewer) else viewer) and series.time_of(insight.since) <= time
  }
}

// The audience doesn't know yet who is under this disguise.
pub spec fn is_masked_spec(series: Series, who: PersonId, episode: EpisodeId) -> Bool {
  series.person(who) is some(person) and not has_aired_spec(series, person.unmasked, episode)
}

// The scene at this time airs before the episode that tells the audience who is under the disguise.
pub spec fn is_masked_at_spec(series: Series, who: PersonId, time: Size) -> Bool {
  series.scenes.get(time) is some(scene)
    and series.person(who) is some(person)
    and not has_aired_spec(series, person.unmasked, scene.episode)
}

spec fn seen_as_spec(series: Series, who: PersonId, viewer: PersonId, time: Size) -> PersonId {
  wearer = wearer_of(series, who) else return who
  if is_masked_at_spec(series, who, time) { return who }
  if sees_through_spec(series, viewer, who, time) { wearer } else { who }
}

// The audience has known it from the start, or `episode` airs no sooner than the one that tells it.
pub spec fn has_aired_spec(series: Series, revelation: Reveal, episode: EpisodeId) -> Bool {
  revelation == :known
    or (revelation is :episode(id)
      and series.episode_place(id) is some(told)
      and series.episode_place(episode) is some(now)
      and told <= now)
}

// The rule has begun, and is for this language, this speaker and someone who counts as `listener`.
spec fn bears_on(series: Series, rule: Rule, exchange: Exchange, listener: PersonId) -> Bool {
  speaker = seen_as_spec(series, exchange.speaker, exchange.listener, exchange.time)
  rule.language == exchange.language
    and series.time_of(rule.since) <= exchange.time
    and covers_spec(series, rule.speaker, speaker, exchange.time)
    and covers_spec(series, rule.listener, listener, exchange.time)
}

spec fn offers_a_form(series: Series, rule: Rule, exchange: Exchange) -> Bool {
  listener = seen_as_spec(series, exchange.listener, exchange.speaker, exchange.time)
  rule.form is not none and bears_on(series, rule, exchange, listener)
}

spec fn offers_a_name(series: Series, rule: Rule, exchange: Exchange) -> Bool {
  scene = series.scenes.get(exchange.time) else return false
  listener = seen_as_spec(series, exchange.listener, exchange.speaker, exchange.time)
  rule.name is some(id)
    and series.name(id) is some(name)
    and has_aired_spec(series, name.revealed, scene.episode)
    and covers_spec(series, name.owner, listener, exchange.time)
    and bears_on(series, rule, exchange, listener)
}

// The form is that of the rule which outranks all the others that offer one.
pub proof fn the_closest_rule_gives_the_form(series: Series, exchange: Exchange, best: Size) {
  require best < series.rules.size and offers_a_form(series, series.rules[best], exchange)
  require every at, rule in series.rules {
    at == best or not offers_a_form(series, rule, exchange) or outranks(series, best, at)
  }

  claim advice(series, exchange).form == series.rules[best].form
}

// The name is settled in the same way, by itself, so a secret gives way to the best that's known.
pub proof fn the_closest_rule_gives_the_name(series: Series, exchange: Exchange, best: Size) {
  require best < series.rules.size and offers_a_name(series, series.rules[best], exchange)
  require every at, rule in series.rules {
    at == best or not offers_a_name(series, rule, exchange) or outranks(series, best, at)
  }

  claim advice(series, exchange).name == series.rules[best].name
}

// There's an answer just when a rule offers one.
pub proof fn nothing_is_made_up(series: Series, exchange: Exchange) {
  claim (advice(series, exchange).form is not none)
    == any rule in series.rules { offers_a_form(series, rule, exchange) }
  claim (advice(series, exchange).name is not none)
    == any rule in series.rules { offers_a_name(series, rule, exchange) }
}

// Once a disguise is unmasked, someone who has seen through it speaks with it as with its wearer.
pub proof fn a_seen_disguise_is_its_wearer(
  series: Series,
  language: LanguageId,
  time: Size,
  viewer: PersonId,
  disguise: PersonId,
  wearer: PersonId,
) {
  require wearer_of(series, disguise) == wearer and wearer_of(series, wearer) is none
  require sees_through_spec(series, viewer, disguise, time)
    and not is_masked_at_spec(series, disguise, time)
  claim advice(series, Exchange { language, time, speaker: viewer, listener: disguise })
    == advice(series, Exchange { language, time, speaker: viewer, listener: wearer })
  claim advice(series, Exchange { language, time, speaker: disguise, listener: viewer })
    == advice(series, Exchange { language, time, speaker: wearer, listener: viewer })
}
