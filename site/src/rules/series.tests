fn with_flashback() -> Series {
  (first, second) = (EpisodeId(1), EpisodeId(2))
  Series {
    title: "Test",
    episodes: [Episode { id: first, title: "One" }, Episode { id: second, title: "Two" }],
    scenes: [
      Scene { id: SceneId(10), title: "Flashback", episode: first, starts: 600 },
      Scene { id: SceneId(11), title: "Opening", episode: first, starts: 30 },
      Scene { id: SceneId(12), title: "Next week", episode: second, starts: 0 },
    ],
  }
}

test "a scene is on screen from its first second until the next one of its episode" {
  series = with_flashback()
  expect series.time_on_screen(EpisodeId(1), 29) is none
  expect series.time_on_screen(EpisodeId(1), 30) == 1
  expect series.time_on_screen(EpisodeId(1), 599) == 1
  expect series.time_on_screen(EpisodeId(1), 600) == 0
  expect series.time_on_screen(EpisodeId(2), 600) == 2
}

test "the start is before every scene, and an unknown scene is after them all" {
  series = with_flashback()
  expect series.time_of(:start) < series.time_of(:scene(SceneId(10)))
  expect series.time_of(:scene(SceneId(99))) > series.time_of(:scene(SceneId(12)))
}
