import test_tabs { BrowserTab, css, open_tab, role, wait }
import ./driver {
  coat, has_fallen, is_waving, lean_and_hips, mark_count, on_lean, open_phone, point_at_lean,
  scroll_page, scroll_to_end, speech, stamp,
}
import ./rules/vector { at }

with test_tabs

test "Lean can be dragged past the hips' limit and back, and the legs come back too" {
  tab = open_tab("/")
  tab.click(role(:tab, "Maud"))
  point_at_lean(tab, 0.0)
  tab.pointer_down()
  for degrees in [-80.0, 0.0] { point_at_lean(tab, degrees) }
  tab.pointer_up()
  expect lean_and_hips(tab) == ["0", "0", "0"]
}

test "a touch on a slider that's interrupted is put back" {
  tab = open_tab("/")
  tab.click(role(:tab, "Maud"))
  (from, to) = (on_lean(tab, 0.0), on_lean(tab, 20.0))
  tab.finger_down("Lean", from.x, from.y)
  tab.finger_move("Lean", to.x, to.y)
  expect tab.value("Lean") != "0"
  tab.cancel_touch()
  expect tab.value("Lean") == "0" and tab.is_disabled("Undo")
}

fn open_mauds_sliders(title: Str) -> BrowserTab {
  tab = open_phone((390, 800), title)
  tab.click(role(:tab, "Maud"))
  tab
}

// Leaves every slider in view, with a little of the page still to scroll.
fn scroll_to_sliders(tab: BrowserTab) {
  scroll_to_end(tab)
  scroll_page(tab, -15.0)
}

fn page_top(tab: BrowserTab) -> F64 { tab.bounding_box(css("html")).y }

test "a swipe up from a slider scrolls the page and bends nobody, and a sideways drag sets it" {
  set_time_limit(120s)
  tab = open_mauds_sliders("The queue")
  scroll_to_sliders(tab)
  (top, spot) = (page_top(tab), on_lean(tab, 68.0))
  tab.finger_down("Lean", spot.x, spot.y)
  tab.finger_move("Lean", spot.x, spot.y - 120.0)
  tab.finger_up()
  expect page_top(tab) < top and tab.value("Lean") == "0" and tab.is_disabled("Undo")
  wait(3s)
  expect not has_fallen(tab)

  tab.finger_down("Lean", spot.x, spot.y)
  tab.finger_move("Lean", on_lean(tab, 10.0).x, spot.y)
  tab.finger_up()
  expect tab.value("Lean") == "10"
  tab.click("Undo")
  expect tab.value("Lean") == "0" and tab.is_disabled("Undo")
}

// A swipe that's exactly diagonal scrolls, and the browser goes on dragging the slider too.
const swipes = [at(0.0, -64.0), at(0.0, 64.0), at(-24.0, -64.0), at(-64.0, -64.0), at(64.0, 64.0)]

test "a swipe that scrolls changes nothing, whichever slider it starts on and way it goes" {
  set_time_limit(180s)
  tab = open_mauds_sliders(each("The queue", "The greeting"))
  tab.set_reduced_motion(true)
  tab.click("Face the banker")
  seen = (coat(tab), stamp(tab), speech(tab), mark_count(tab))
  for (label, x) in [("Lean", 200.0), ("Near elbow", 60.0), ("Far shoulder", 120.0)] {
    for swipe in swipes {
      scroll_to_sliders(tab)
      (top, angle) = (page_top(tab), tab.value(label))
      tab.finger_down(label, x, 10.0)
      tab.finger_move(label, x + swipe.x, 10.0 + swipe.y)
      tab.finger_up()
      expect page_top(tab) != top and tab.value(label) == angle and tab.is_disabled("Undo")
      expect (coat(tab), stamp(tab), speech(tab), mark_count(tab)) == seen
    }
  }

  tab.press_in("Lean", "right")
  expect tab.value("Lean") == "1"
}

type Ending = lifted | interrupted

test "a tap or a drag is one step if the finger is lifted, and none if it's interrupted" {
  set_time_limit(180s)
  tab = open_mauds_sliders("The queue")
  scroll_to_sliders(tab)
  before = coat(tab)

  // Where another finger comes and goes meanwhile.
  visit = each(none, some((css(".whole span"), 99.0, 2.0)), some((css(".room"), 46.0, -136.0)))
  for distance in [0.0, -40.0] {
    for ending in Ending.all {
      tab.finger_down("Near elbow", 120.0, 10.0)
      tab.finger_move("Near elbow", 120.0 + distance, 10.0)

      if visit is some((target, x, y)) {
        tab.finger_down(target, x, y, finger: 2)
        tab.finger_up(finger: 2)
      }

      if ending == :lifted {
        tab.finger_up()
        expect tab.value("Near elbow") != "30"
        tab.press("ctrl+z")
      } else {
        tab.cancel_touch()
      }

      expect coat(tab) == before and tab.value("Near elbow") == "30" and tab.is_disabled("Undo")
    }
  }
}

test "of two fingers on two sliders, only one that's lifted leaves its move" {
  tab = open_mauds_sliders("The queue")
  scroll_to_sliders(tab)
  tab.finger_down("Near elbow", 120.0, 10.0)
  tab.finger_move("Near elbow", 80.0, 10.0)
  tab.finger_down("Far elbow", 120.0, 10.0, finger: 2)
  tab.finger_up(finger: 2)
  expect tab.value("Near elbow") != "30" and tab.value("Far elbow") != "10"
  tab.cancel_touch()
  expect tab.value("Near elbow") == "30" and tab.value("Far elbow") != "10"
  tab.press("ctrl+z")
  expect tab.value("Far elbow") == "10" and tab.is_disabled("Undo")
}

test "a finger that lands beside the thumb and drags back to it changes nothing" {
  tab = open_mauds_sliders("The queue")
  scroll_to_sliders(tab)
  thumb = on_lean(tab, 0.0)
  tab.finger_down("Lean", thumb.x + 16.0, thumb.y)
  tab.finger_move("Lean", thumb.x, thumb.y)
  tab.finger_up()
  expect tab.value("Lean") == "0" and tab.is_disabled("Undo")
}

test "Escape puts a slider back" {
  tab = open_tab("/")
  tab.click(role(:tab, "Maud"))
  point_at_lean(tab, 0.0)
  tab.pointer_down()
  point_at_lean(tab, 20.0)
  expect tab.value("Lean") != "0"
  tab.press("escape")
  point_at_lean(tab, 30.0)
  expect tab.value("Lean") == "0"
  tab.pointer_up()
  expect tab.value("Lean") == "0" and is_waving(tab) and tab.is_disabled("Undo")
}

test "a slider that's been let go keeps its move, though another finger still rests on the controls" {
  tab = open_tab("/")
  tab.click(role(:tab, "Maud"))
  (from, to) = (on_lean(tab, 0.0), on_lean(tab, 10.0))
  tab.finger_down(css(".whole span"), 100.0, 2.0)
  tab.finger_down("Lean", from.x, from.y, finger: 2)
  tab.finger_move("Lean", to.x, to.y, finger: 2)
  tab.finger_up(finger: 2)
  moved = tab.value("Lean")
  tab.press("escape")
  expect moved != "0" and tab.value("Lean") == moved and tab.is_enabled("Undo")
}
