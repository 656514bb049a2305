// Compares the order in which scenes air with the order in which they happen.
import ./series { Scene, SceneId, Series }

// The advice goes by a scene's place in the story, whatever it's called. The present matters only
// for where a new scene goes, and for a guide's "last time".
pub table Tense | label: Str {
  present       | ""
  flashback     | "Flashback"
  flash_forward | "Flash-forward"
}

pub data Airing { key time: Size, scene: Scene, episode_number: Int, tense: Tense }

// Sorting scenes by this puts them in the order that they air.
pub fn airing_key(series: Series, scene: Scene) -> (Int, Int) {
  (series.episode_place(scene.episode) else series.episodes.size, scene.starts)
}

// One scene airs no later than another. An episode that isn't in the series comes after them all.
pub spec fn airs_by(series: Series, one: Scene, other: Scene) -> Bool {
  ours = series.episode_place(one.episode) else series.episodes.size
  theirs = series.episode_place(other.episode) else series.episodes.size
  ours < theirs or (ours == theirs and one.starts <= other.starts)
}

// Every scene, in the order that it airs.
pub fn airings(series: Series) -> List<Airing> {
  claim result.size == series.scenes.size and result.all_distinct(it => it.time)
  claim every time in 0..series.scenes.size { result.any(it => it.time == time) }
  claim every airing in result { series.scenes.get(airing.time) == airing.scene }
  claim every later in 0..result.size {
    every earlier in 0..later { airs_by(series, result[earlier].scene, result[later].scene) }
  }

  keys = series.scenes.map(scene => airing_key(series, scene))
  times = List<Size>.filled_by(keys.size, time => time).sorted_by(time => keys[time])
  tenses = tenses_of(times, apart: times.filter(time => series.scenes[time].is_out_of_order))
  List.filled_by(times.size, at => {
    time = times[at]
    Airing { time, scene: series.scenes[time], episode_number: keys[time].0 + 1, tense: tenses[at] }
  })
}

// The present is the longest chain of scenes that air in the order that they happen, leaving out
// those that were set `apart`. Where there's a choice, the scene that airs first is the present,
// since flashbacks are the more common.
fn tenses_of(times: [Size], apart: [Size] = []) -> List<Tense> {
  lengths = chain_lengths(times, apart)
  var tenses = List<Tense>(), remaining = lengths.max() else 0
  var now = if remaining > 0 and lengths.find(remaining) is some(first) { times[first] } else { 0 }
  for at, time in times {
    if time < now {
      tenses.push(:flashback)
    } else if remaining > 0 and lengths[at] == remaining {
      tenses.push(:present)
      (now, remaining) = (time, remaining - 1)
    } else {
      tenses.push(:flash_forward)
    }
  }

  tenses
}

// For each scene, the length of the longest such chain that starts with it.
fn chain_lengths(times: [Size], apart: [Size]) -> List<Int> {
  var lengths = List.filled(times.size, 0)
  for at in reverse 0..times.size {
    if apart.has(times[at]) { continue }
    lengths[at] = 1
    for next in at + 1..times.size {
      if times[next] > times[at] { lengths[at] = max(lengths[at], lengths[next] + 1) }
    }
  }

  lengths
}

// The time at which a scene that isn't a flashback would go into the story: straight after the last
// scene of the present that airs before it.
pub fn time_as_aired(series: Series, scene: Scene) -> Size {
  present = airings(series).filter(airing => airing.tense == :present)
  place = airing_key(series, scene)
  if present.last_where(airing => airing_key(series, airing.scene) <= place) is some(previous) {
    return previous.time + 1
  }

  present.first()?.time else 0
}

// Whether a scene that's put just before `next`, or last, happens among the present's as it airs.
pub fn is_in_order(series: Series, scene: Scene, next: SceneId?) -> Bool {
  time = if next is some(id) { series.time_of(:scene(id)) } else { series.scenes.size }
  airings(series).all(other => {
    airs_first = airing_key(series, other.scene) < airing_key(series, scene)
    other.tense != :present or other.scene.id == scene.id or airs_first == (other.time < time)
  })
}
