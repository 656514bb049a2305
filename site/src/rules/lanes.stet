// Lays out one language's turning points along the story, with a lane for each speaker and
// listener.
import ./address { closeness }
import ./series { Address, LanguageId, Party, Rule, Series, Since }

// The columns from `from` up to `to`, in which `rule` is the lane's latest. `address` includes what
// earlier rules of the lane said and this one left alone.
pub data Band { rule: Rule, from: Int, to: Int, address: Address }

// The bands are in the order that their rules were recorded, so moving one doesn't shuffle them.
pub data Lane { speaker: Party, listener: Party, bands: List<Band> }

// Column 0 is the start, and each scene has the next.
pub fn column_count(series: Series) -> Int { series.scenes.size + 1 }

pub fn column_of(series: Series, since: Since) -> Int { series.time_of(since) + 1 }

// A column that's off either end stands for that end.
pub fn since_at(series: Series, column: Int) -> Since {
  time = min(column, series.scenes.size) - 1
  if time < 0 { :start } else { :scene(series.scenes[time].id) }
}

// The lanes that win come first, and a pair's lane is next to that of the reply.
pub fn lanes(series: Series, language: LanguageId) -> List<Lane> {
  rules = series.rules.filter(rule => rule.language == language)
  by_lane = rules.group_by(rule => (rule.speaker, rule.listener))
  ordered = by_lane.values().sorted_by(own => lane_order(series, own[0]))
  ordered.map(own => Lane {
    speaker: own[0].speaker,
    listener: own[0].listener,
    bands: own.map(rule => band(series, rule, own)),
  })
}

fn lane_order(series: Series, rule: Rule) -> (Int, Int, Int, Int) {
  (speaker, listener) = (party_order(series, rule.speaker), party_order(series, rule.listener))
  (-closeness(rule), min(speaker, listener), max(speaker, listener), speaker)
}

fn party_order(series: Series, party: Party) -> Int {
  match party {
    :person(id) => series.people.find_where(it => it.id == id) else panic("no person has this id")
    :group(id) => series.people.size
      + (series.groups.find_where(it => it.id == id) else panic("no group has this id"))
    :anyone => series.people.size + series.groups.size
  }
}

fn band(series: Series, rule: Rule, lane: [Rule]) -> Band {
  from = column_of(series, rule.since)
  earlier = lane.filter(other => column_of(series, other.since) < from)
  so_far = earlier.sorted_by(other => column_of(series, other.since)) + [rule]
  later_columns = lane.map(other => column_of(series, other.since)).filter(column => column > from)
  Band {
    rule,
    from,
    to: later_columns.min() else column_count(series),
    address: Address {
      form: so_far.last_where(other => other.form is not none)?.form,
      name: so_far.last_where(other => other.name is not none)?.name,
    },
  }
}
