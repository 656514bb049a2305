import ./helpers { episode_one, episode_three, episode_two, small_series }
import ./series { SceneId }

test "scenes air by episode and timecode, and those out of order are labeled" {
  aired = airings(small_series())
  expect aired.map(airing => airing.time) == [1, 4, 2, 3, 0]
  expect aired.map(airing => airing.episode_number) == [1, 1, 2, 3, 3]
  expect aired.map(airing => airing.tense)
    == [:present, :flash_forward, :present, :present, :flashback]
}

expect tenses_of([]).is_empty()
expect tenses_of([1, 0]) == [:present, :flashback]
expect tenses_of([0, 2, 1, 3]) == [:present, :present, :flashback, :present]

test "a new scene follows the present, and not the flashback that airs before it" {
  series = small_series()
  scene = Scene { id: SceneId(99), title: "New", episode: episode_three, starts: 900 }
  expect time_as_aired(series, scene) == 4
  expect time_as_aired(series, Scene { ..scene, episode: episode_two }) == 3
  expect time_as_aired(series, Scene { ..scene, episode: episode_one }) == 2
  expect time_as_aired(series, Scene { ..scene, episode: episode_one, starts: 0 }) == 1
  expect time_as_aired(Series { ..series, scenes: [] }, scene) == 0
}

test "a scene that's set apart is never the present, even if it airs first or alone" {
  expect tenses_of([0, 1], apart: [0]) == [:flashback, :present]
  expect tenses_of([1, 0], apart: [1]) == [:flash_forward, :present]
  expect tenses_of([0], apart: [0]) == [:flash_forward]
}
