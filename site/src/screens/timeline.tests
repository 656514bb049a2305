import test_tabs { BrowserTab, css, open_tab }
import ../page_steps { to_look_at }

with test_tabs

const first_lane = css(".lanes > h2:first-of-type + .lane .band")

test "a lane shows each turning point of one speaker, in the chosen language" {
  tab = open_tab("/?show=timeline")
  expect tab.texts(css(".who"))[1..3] == ["Nora → Felix", "Felix → Nora"]
  expect tab.texts(first_lane) == ["tu", "vous", "tu"]
  tab.type("Language", "German")
  expect tab.texts(first_lane) == ["du"]
}

test "a new turning point changes one speaker, in one language" {
  tab = open_tab("/?show=timeline")
  tab.click("Add turning point")
  tab.type("Name", "Félix")
  tab.type("Speaker", "Inspector Roux")
  tab.type("Listener", "Mrs Brandt")
  tab.type("From", "The linen room (E2)")
  tab.click("Save")
  expect tab.is_visible("Choose a form, a name or both.")
  tab.type("Form", "tu")
  tab.click("Save")
  tab.click("Look up")
  tab.click("Inspector Roux → Mrs Brandt: tu")
  expect tab.texts(css(".said")) == ["tu Madame Brandt", "vous Inspecteur"]
  tab.type("Language", "German")
  expect tab.texts(css(".said")) == ["Sie Frau Brandt", "Sie Herr Inspektor"]
}

const slip = "Felix → Nora: tu, Nora, from On the roof (E2)"

// Picks up Felix's switch, and holds it over the column with this number, counting from 1.
fn hold_slip_over(tab: BrowserTab, column: Int) {
  tab.resize(1440, 900)
  tab.point_at(slip, 10.0, 10.0)
  tab.pointer_down()
  tab.point_at(css("#axis > span:nth-child({column})"), 10.0, 10.0)
}

test "a drag lists the subtitles that it affects, and they stay listed after the drop" {
  tab = open_tab("/?show=timeline")
  hold_slip_over(tab, 11)
  expect tab.is_visible("From The masked ball (E3), this affects 3 subtitles")
  expect tab.texts(to_look_at) == ["E2 33:41", "E2 36:10", "E3 01:42"]
  expect tab.texts(css(".shift"))[1] == "Guide was tu now vous"
  expect tab.texts(css(".outcome")) == ["Wrong form", "Wrong form", "Wrong form"]
  expect tab.is_disabled("Undo")
  tab.pointer_up()
  expect tab.is_visible("3 subtitles need another look") and tab.count(css("dialog.editor")) == 0
  expect tab.texts(css(".shift"))[0] == "Guide was tu Nora now vous Mademoiselle Keller"

  band = tab.bounding_box("Felix → Nora: tu, Nora, from The masked ball (E3)")
  expect (band.x - tab.bounding_box(css("#axis > span:nth-child(11)")).x).abs() < 1.0
  tab.click("Undo")
  expect tab.count(to_look_at) == 0 and tab.is_visible(slip)
}

test "Escape calls off a drag" {
  tab = open_tab("/?show=timeline")
  hold_slip_over(tab, 11)
  expect tab.count(to_look_at) == 3
  tab.press("escape")
  tab.pointer_up()
  expect tab.count(to_look_at) == 0 and tab.is_visible(slip) and tab.is_disabled("Undo")
  expect tab.count(css("dialog.editor")) == 0
}

test "the arrow keys move a turning point, and moving it back clears the list" {
  tab = open_tab("/?show=timeline")
  tab.press_in(slip, "right")
  expect tab.texts(to_look_at) == ["E2 33:41", "E2 36:10"]
  tab.press("right")
  expect tab.count(to_look_at) == 3
  tab.press("left")
  tab.press("left")
  expect tab.count(to_look_at) == 0 and tab.is_focused(slip)
}

test "a turning point can't land on another in its lane, or leave the story" {
  tab = open_tab("/?show=timeline")
  tab.press_in("Nora → Felix: tu, from The last ferry (E4)", "right")
  expect tab.is_disabled("Undo")
  tab.press("left")
  tab.press("left")
  expect tab.is_visible(
    "It can't go there. These two already have a turning point there. Edit that one instead."
  )
  expect tab.is_focused("Nora → Felix: tu, from The locket (E4)")
}

test "a turning point can be moved or removed in its form" {
  tab = open_tab("/?show=timeline")
  tab.click(slip)
  tab.type("From", "The station platform (E4)")
  tab.click("Save")
  expect tab.texts(to_look_at) == ["E1 01:35", "E4 09:30"]
  tab.click("Felix → Nora: tu, Nora, from The station platform (E4)")
  tab.click("Remove")
  expect tab.texts(to_look_at) == ["E2 33:41", "E2 36:10", "E3 01:42"]
}

test "a band is drawn in its form's color, from its scene to the next turning point" {
  tab = open_tab("/?show=timeline")
  tab.resize(1440, 900)
  quarrel = css(".lanes > h2:first-of-type + .lane .band:nth-child(2)")
  band = tab.bounding_box(quarrel)
  expect tab.attribute(quarrel, "data-tone") == "formal"
  expect (band.x - tab.bounding_box(css("#axis > span", showing: "The quarrel")).x).abs() < 1.0
  expect (
    band.x + band.width - tab.bounding_box(css("#axis > span", showing: "The last ferry")).x
  ).abs() < 1.0
}

test "only a bare arrow key moves a turning point, and not a shortcut such as that for Back" {
  tab = open_tab("/?show=timeline")
  for modifier in ["alt", "ctrl", "meta", "shift"] {
    for arrow in ["left", "right"] {
      tab.press_in(slip, "{modifier}+{arrow}")
      expect tab.is_visible(slip) and tab.is_disabled("Undo")
    }
  }
}
