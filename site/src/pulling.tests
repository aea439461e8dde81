import test_tabs { css, open_tab, role, wait }
import ./driver { is_waving, lit, otis_arm, otis_hand, point_at, pull, speech, tucked, waving }
import ./rules/helpers { is_at }
import ./rules/vector { at }

with test_tabs

test "tucking in one lump turns the banker to the next" {
  tab = open_tab("/")
  pull(tab, waving, tucked)
  expect is_at(otis_hand(tab), 4.0, 90.0, within: 1.0)
  wait(1s)
  expect speech(tab) == "The bank does not lend to tails. Kindly explain your seat."
}

test "an arm that's pulled across the room keeps its length" {
  tab = open_tab("/")
  pull(tab, waving, at(180.0, 136.0))
  arm = otis_arm(tab)
  expect is_at(arm[0], -2.0, 136.0) and is_at(arm[1], 23.0, 136.0) and is_at(arm[2], 48.0, 136.0)
}

test "the part under the pointer is named" {
  tab = open_tab("/")
  tab.click("Hint")
  point_at(tab, at(48.0, 140.0))
  expect lit(tab) == ["Otis’s near hand"]
  point_at(tab, at(-34.0, 74.0))
  expect lit(tab) == ["Maud’s far hand"]
  point_at(tab, at(90.0, 40.0))
  expect tab.count(css(".lit")) == 0
}

test "a click, or a drag on the wall, moves nothing" {
  tab = open_tab("/")
  pull(tab, at(50.0, 140.0), at(50.0, 140.3))
  pull(tab, at(80.0, 60.0), tucked)
  expect is_waving(tab) and tab.is_disabled("Undo")
}

test "a whole drag is one step to undo, and so is starting over" {
  tab = open_tab("/")
  point_at(tab, waving)
  tab.pointer_down()
  for y in [120.0, 105.0, 90.0] { point_at(tab, at(4.0, y)) }
  tab.pointer_up()
  tab.click("Start over")
  expect is_waving(tab)
  tab.click("Undo")
  expect is_at(otis_hand(tab), 4.0, 90.0, within: 1.0)
  tab.press("ctrl+z")
  expect is_waving(tab) and tab.is_disabled("Undo")
}

test "Escape or Undo in the middle of a drag takes back that drag, and nothing before it" {
  tab = open_tab("/")
  pull(tab, waving, tucked)
  before = otis_hand(tab)
  point_at(tab, before)
  tab.pointer_down()
  point_at(tab, waving)
  expect otis_hand(tab) != before
  tab.press(each("escape", "ctrl+z"))
  point_at(tab, at(20.0, 100.0))
  tab.pointer_up()
  expect otis_hand(tab) == before
  tab.click("Undo")
  expect is_waving(tab) and tab.is_disabled("Undo")
}

test "a second finger is ignored, and an interrupted touch is put back" {
  tab = open_tab("/")
  stage = role(:img, "The bank")
  tab.finger_down(stage, waving.x, -waving.y)
  tab.finger_move(stage, 4.0, -90.0)
  tab.finger_down(stage, -34.0, -74.0, finger: 2)
  tab.finger_move(stage, 60.0, -170.0, finger: 2)
  tab.finger_up(finger: 2)
  expect is_at(otis_hand(tab), 4.0, 90.0, within: 1.0)
  tab.cancel_touch()
  expect is_waving(tab) and tab.is_disabled("Undo")
}
