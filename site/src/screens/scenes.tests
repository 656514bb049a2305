import test_tabs { BrowserTab, css, open_tab, role }
import ../page_steps { retype }

with test_tabs

const story = css(".story .title")

test "scenes are listed in both orders, and a thread joins each one's two rows" {
  tab = open_tab("/?show=scenes")
  expect tab.texts(css(".aired .out-of-order .title"))
    == ["The nursery, 1904 Flashback", "The station platform Flashback"]
  expect tab.texts(story)[..3] == ["The nursery, 1904", "The station platform", "The front desk"]

  // The nursery is the fifth scene to air, under two headings, and the first to happen.
  expect tab.attribute(css(".threads path:nth-of-type(5)"), "d") == "M0 6.5 C5 6.5 5 0.5 10 0.5"
}

test "a new scene goes into the story where it airs, with its cast" {
  tab = open_tab("/?show=scenes")
  tab.click("Add a scene to Episode 2: Room Nineteen")
  expect tab.value("Starts at") == "34:00"
  tab.type("Title", "Back in the corridor")
  tab.type("Starts at", "soon")
  tab.click("Save")
  expect tab.is_visible("Write the start as minutes and seconds, such as 12:30.")
  tab.type("Starts at", "14:00")
  tab.click("Save")
  expect tab.is_visible("Another scene of that episode starts at the same time.")
  tab.type("Starts at", "17:30")
  tab.type("Who is in it", "lark")
  tab.click(role(:option, "Mr Lark"))
  tab.click("Save")
  expect tab.texts(story)[5..8] == ["The linen room", "Back in the corridor", "A pianist checks in"]
  expect tab.texts(css(".aired .scene small"))[5] == "Mr Lark"
}

test "a scene that's made a flashback takes the forms of its time" {
  tab = open_tab("/")
  retype(tab, "Scenes", "The quarrel", "In the story, it happens", "Just before On the roof (E2)")
  expect tab.texts(css(".aired .out-of-order .title"))[1] == "The quarrel Flashback"
  tab.click("Look up")
  tab.click("The quarrel")
  expect tab.texts(css(".said")) == ["vous Félix", "vous Mademoiselle Keller"]
}

test "dragging a scene changes the story, unless that would break a membership" {
  tab = open_tab("/?show=scenes")
  tab.resize(1400, 1200)
  tab.drag(css(".story li", showing: "The empty safe"), css(".story li", showing: "The front desk"))
  expect tab.texts(story)[2..5] == ["The empty safe", "The front desk", "Breakfast in the salon"]
  tab.drag(css(".story li", showing: "The locket"), css(".story li", showing: "The nursery"))
  expect tab.is_visible(
    "The locket can't go there. Someone would leave a group before they had been in it."
  )
  expect tab.texts(story)[12] == "The locket"
}

test "an episode can be added in the middle, and removed while it's empty" {
  tab = open_tab("/?show=scenes")
  tab.click("Add episode")
  tab.type("Airs", "Before Episode 4: The Heir")
  tab.click("Save")
  expect tab.texts(css(".aired h3"))[3..] == ["Episode 4", "Episode 5: The Heir"]
  tab.click("Edit Episode 1: The Night Train")
  tab.click("Remove")
  expect tab.is_visible(
    "This episode can't be removed yet. A scene would be left without its episode."
  )
  tab.click("Save")
  tab.click("Edit Episode 4")
  tab.click("Remove")
  expect tab.texts(css(".aired h3"))[2..] == ["Episode 3: Masks", "Episode 4: The Heir"]
}

test "the threads are as high as the rows that they join" {
  tab = open_tab("/?show=scenes")
  tab.resize(1400, 1200)
  threads = tab.bounding_box(css(".threads"))
  last_aired = tab.bounding_box(css(".aired .scene", showing: "The last ferry"))
  last_in_story = tab.bounding_box(css(".story li", showing: "The last ferry"))
  row_height = threads.height / 18.0
  expect (last_aired.y - threads.y, last_in_story.y - threads.y)
    == (17.0 * row_height, 13.0 * row_height)
}

const as_aired = "In the order that it airs"

fn add_scene(tab: BrowserTab, episode: Str, title: Str, placement: Str) {
  tab.click("Add a scene to {episode}")
  tab.type("Title", title)
  tab.type("In the story, it happens", placement)
  tab.click("Save")
}

test "the scene after a flash-forward goes back to the present" {
  tab = open_tab("/?show=scenes")
  add_scene(tab, "Episode 4: The Heir", "Years later", "After everything else")
  add_scene(tab, "Episode 4: The Heir", "The far shore", as_aired)
  expect tab.texts(story)[13..] == ["The last ferry", "The far shore", "Years later"]
}

// Each way that a scene can be placed, with the label that it should get.
const placings: List<(Text, Text)> = [
  (as_aired, ""),
  ("Just before First (E1)", " Flashback"),
  ("After everything else", " Flash-forward"),
]

const one_scene = `{"title":"New","languages":[{"id":1,"name":"French","forms":[{"id":1,"word":"tu","tone":"familiar"}]}],"episodes":[{"id":1,"title":""}],"scenes":[{"id":1,"title":"First","episode":1,"starts":0}]}`

test "whatever airs between them, the scenes of the present stay in order, and keep their labels" {
  set_time_limit(120s)
  tab = open_tab("/?show=scenes")
  for choices in 0..27 {
    tab.store(:local, "series", one_scene)
    tab.reload()
    var labeled: List<Text> = ["First"], present: List<Text> = ["First"]
    for at, choice in [choices % 3, choices / 3 % 3, choices / 9, 0] {
      (placement, label) = placings[choice]
      add_scene(tab, "Episode 1", "Scene {at}", placement)
      labeled.push("Scene {at}{label}")
      if placement == as_aired { present.push("Scene {at}") }
    }

    expect tab.texts(css(".aired .title")) == labeled
    expect tab.texts(story).join(", ").contains(present.join(", "))
  }
}

test "flashbacks that are dragged into place don't become the present, and can be dragged back" {
  tab = open_tab("/?show=scenes")
  tab.store(:local, "series", one_scene)
  tab.reload()
  for title in ["Youth", "Wedding"] {
    add_scene(tab, "Episode 1", title, as_aired)
    tab.drag(css(".story li", showing: title), css(".story li", showing: "First"))
  }

  add_scene(tab, "Episode 1", "Second", as_aired)
  expect tab.texts(story) == ["Youth", "Wedding", "First", "Second"]
  tab.drag(css(".story li", showing: "Wedding"), css(".story li", showing: "First"))
  expect tab.texts(css(".aired .title")) == ["First", "Youth Flashback", "Wedding", "Second"]
}
