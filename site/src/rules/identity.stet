// Who someone is at a point of the story: the groups that they're in, and whom they pass for.
import ./series { Membership, Name, Party, PersonId, Series }

// A speaker and a listener.
pub type Pair = (PersonId, PersonId)

pub fn is_current(series: Series, membership: Membership, time: Int) -> Bool {
  series.time_of(membership.since) <= time
    and (membership.until is not some(end) or time < series.time_of(:scene(end)))
}

// Whether a rule or a name that's for `party` is for this person at this time.
pub fn covers(series: Series, party: Party, person: PersonId, time: Int) -> Bool {
  match party {
    :person(id) => id == person
    :group(id) => {
      group = series.group(id) else return false
      group.members.any(member => member.who == person and is_current(series, member, time))
    }
    :anyone => true
  }
}

// The character behind a disguise. A character is just themselves.
pub fn real_self(series: Series, person: PersonId) -> PersonId {
  series.person(person)?.wearer else person
}

// What a character knows, they know in their own disguises too.
pub fn sees_through(series: Series, viewer: PersonId, disguise: PersonId, time: Int) -> Bool {
  worn = series.person(disguise) else return false
  worn.insights.any(insight => {
    insight.who == real_self(series, viewer) and series.time_of(insight.since) <= time
  })
}

// Nobody talks to themselves, or to one of their own disguises.
pub fn can_meet(series: Series, one: PersonId, other: PersonId) -> Bool {
  real_self(series, one) != real_self(series, other)
}

// The names that a rule could give this listener at some point of the story.
pub fn names_for(series: Series, listener: Party) -> List<Name> {
  claim if listener is :person(who) {
    every name in series.names {
      every time: Int {
        not covers(series, name.owner, who, time) or result.has(name)
      }
    }
  }

  claim every name in result { name.owner is not :person(_) or name.owner == listener }

  series.names.filter(
    name => name.owner == listener or match (name.owner, listener) {
      (:anyone, _) => true
      (:group(id), :person(who)) =>
        series.group(id) is some(group) and group.members.any(it => it.who == who)
      _ => false
    }
  )
}

// A subtitle may also call a disguise by the name of whoever is under it.
pub fn names_heard_by(series: Series, listener: PersonId) -> List<Name> {
  own = names_for(series, :person(listener))
  own + names_for(series, :person(real_self(series, listener))).filter(name => not own.has(name))
}

// They aren't the same character, in or out of disguise.
pub spec fn can_meet_spec(series: Series, one: PersonId, other: PersonId) -> Bool {
  (series.person(one)?.wearer else one) != (series.person(other)?.wearer else other)
}

// Everyone with everyone else, each followed by the reply.
pub fn pairs(series: Series, cast: [PersonId]) -> List<Pair> {
  claim every pair in result { is_pair_of(series, cast, pair) }
  claim every one in cast {
    every other in cast {
      result.has((one, other)) == can_meet_spec(series, one, other)
    }
  }

  var found = List<Pair>()
  for at, one in cast {
    invariant every pair in found { is_pair_of(series, cast, pair) }
    invariant every done in 0..at {
      every next in done + 1..cast.size { has_both_ways(series, found, cast[done], cast[next]) }
    }

    for other in cast[at + 1..] {
      invariant every pair in found { is_pair_of(series, cast, pair) }

      if can_meet(series, one, other) { found.extend([(one, other), (other, one)]) }
    }
  }

  found
}

spec fn is_pair_of(series: Series, cast: [PersonId], pair: Pair) -> Bool {
  cast.has(pair.0) and cast.has(pair.1) and can_meet_spec(series, pair.0, pair.1)
}

spec fn has_both_ways(series: Series, found: [Pair], one: PersonId, other: PersonId) -> Bool {
  not can_meet_spec(series, one, other) or (found.has((one, other)) and found.has((other, one)))
}
