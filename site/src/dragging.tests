import test_tabs { BrowserTab, css, open_tab, role, wait }
import ./driver {
  coat, has_fallen, is_waving, lean_and_hips, lit, mark_count, on_lean, open_phone, otis_arm,
  otis_hand, point_at, point_at_lean, pull, scroll_page, scroll_to_end, speech, stamp, waving,
}
import ./rules/helpers { is_at }
import ./rules/vector { Vector, at }

with test_tabs

const tucked = at(4.0, 90.0)

test "tucking in one lump turns the banker to the next" {
  tab = open_tab("/")
  pull(tab, waving, tucked)
  expect is_at(otis_hand(tab), 4.0, 90.0, within: 1.0)
  wait(1s)
  expect speech(tab) == "The bank does not lend to tails. Kindly explain your seat."
}

test "an arm that's pulled across the room keeps its length" {
  tab = open_tab("/")
  pull(tab, waving, at(180.0, 136.0))
  arm = otis_arm(tab)
  expect is_at(arm[0], -2.0, 136.0) and is_at(arm[1], 23.0, 136.0) and is_at(arm[2], 48.0, 136.0)
}

test "the part under the pointer is named" {
  tab = open_tab("/")
  tab.click("Hint")
  point_at(tab, at(48.0, 140.0))
  expect lit(tab) == ["Otis’s near hand"]
  point_at(tab, at(-34.0, 74.0))
  expect lit(tab) == ["Maud’s far hand"]
  point_at(tab, at(90.0, 40.0))
  expect tab.count(css(".lit")) == 0
}

test "a click, or a drag on the wall, moves nothing" {
  tab = open_tab("/")
  pull(tab, at(50.0, 140.0), at(50.0, 140.3))
  pull(tab, at(80.0, 60.0), tucked)
  expect is_waving(tab) and tab.is_disabled("Undo")
}

test "a whole drag is one step to undo, and so is starting over" {
  tab = open_tab("/")
  point_at(tab, waving)
  tab.pointer_down()
  for y in [120.0, 105.0, 90.0] { point_at(tab, at(4.0, y)) }
  tab.pointer_up()
  tab.click("Start over")
  expect is_waving(tab)
  tab.click("Undo")
  expect is_at(otis_hand(tab), 4.0, 90.0, within: 1.0)
  tab.press("ctrl+z")
  expect is_waving(tab) and tab.is_disabled("Undo")
}

test "Escape or Undo in the middle of a drag takes back that drag, and nothing before it" {
  tab = open_tab("/")
  pull(tab, waving, tucked)
  before = otis_hand(tab)
  point_at(tab, before)
  tab.pointer_down()
  point_at(tab, waving)
  expect otis_hand(tab) != before
  tab.press(each("escape", "ctrl+z"))
  point_at(tab, at(20.0, 100.0))
  tab.pointer_up()
  expect otis_hand(tab) == before
  tab.click("Undo")
  expect is_waving(tab) and tab.is_disabled("Undo")
}

test "a second finger is ignored, and an interrupted touch is put back" {
  tab = open_tab("/")
  stage = role(:img, "The bank")
  tab.finger_down(stage, waving.x, -waving.y)
  tab.finger_move(stage, 4.0, -90.0)
  tab.finger_down(stage, -34.0, -74.0, finger: 2)
  tab.finger_move(stage, 60.0, -170.0, finger: 2)
  tab.finger_up(finger: 2)
  expect is_at(otis_hand(tab), 4.0, 90.0, within: 1.0)
  tab.cancel_touch()
  expect is_waving(tab) and tab.is_disabled("Undo")
}

test "Lean can be dragged past the hips' limit and back, and the legs come back too" {
  tab = open_tab("/")
  tab.click(role(:tab, "Maud"))
  point_at_lean(tab, 0.0)
  tab.pointer_down()
  for degrees in [-80.0, 0.0] { point_at_lean(tab, degrees) }
  tab.pointer_up()
  expect lean_and_hips(tab) == ["0", "0", "0"]
}

test "a touch on a slider that's interrupted is put back" {
  tab = open_tab("/")
  tab.click(role(:tab, "Maud"))
  (from, to) = (on_lean(tab, 0.0), on_lean(tab, 20.0))
  tab.finger_down("Lean", from.x, from.y)
  tab.finger_move("Lean", to.x, to.y)
  expect tab.value("Lean") != "0"
  tab.cancel_touch()
  expect tab.value("Lean") == "0" and tab.is_disabled("Undo")
}

fn open_mauds_sliders(title: Str) -> BrowserTab {
  tab = open_phone((390, 800), title)
  tab.click(role(:tab, "Maud"))
  tab
}

// Leaves every slider in view, with a little of the page still to scroll.
fn scroll_to_sliders(tab: BrowserTab) {
  scroll_to_end(tab)
  scroll_page(tab, -15.0)
}

fn page_top(tab: BrowserTab) -> F64 { tab.bounding_box(css("html")).y }

test "a swipe up from a slider scrolls the page and bends nobody, and a sideways drag sets it" {
  set_time_limit(120s)
  tab = open_mauds_sliders("The queue")
  scroll_to_sliders(tab)
  (top, spot) = (page_top(tab), on_lean(tab, 68.0))
  tab.finger_down("Lean", spot.x, spot.y)
  tab.finger_move("Lean", spot.x, spot.y - 120.0)
  tab.finger_up()
  expect page_top(tab) < top and tab.value("Lean") == "0" and tab.is_disabled("Undo")
  wait(3s)
  expect not has_fallen(tab)

  tab.finger_down("Lean", spot.x, spot.y)
  tab.finger_move("Lean", on_lean(tab, 10.0).x, spot.y)
  tab.finger_up()
  expect tab.value("Lean") == "10"
  tab.click("Undo")
  expect tab.value("Lean") == "0" and tab.is_disabled("Undo")
}

// A swipe that's exactly diagonal scrolls, and the browser goes on dragging the slider too.
const swipes = [at(0.0, -64.0), at(0.0, 64.0), at(-24.0, -64.0), at(-64.0, -64.0), at(64.0, 64.0)]

test "a swipe that scrolls changes nothing, whichever slider it starts on and way it goes" {
  set_time_limit(180s)
  tab = open_mauds_sliders(each("The queue", "The greeting"))
  tab.set_reduced_motion(true)
  tab.click("Face the banker")
  seen = (coat(tab), stamp(tab), speech(tab), mark_count(tab))
  for (label, x) in [("Lean", 200.0), ("Near elbow", 60.0), ("Far shoulder", 120.0)] {
    for swipe in swipes {
      scroll_to_sliders(tab)
      (top, angle) = (page_top(tab), tab.value(label))
      tab.finger_down(label, x, 10.0)
      tab.finger_move(label, x + swipe.x, 10.0 + swipe.y)
      tab.finger_up()
      expect page_top(tab) != top and tab.value(label) == angle and tab.is_disabled("Undo")
      expect (coat(tab), stamp(tab), speech(tab), mark_count(tab)) == seen
    }
  }

  tab.press_in("Lean", "right")
  expect tab.value("Lean") == "1"
}

type Ending = lifted | interrupted

test "a tap or a drag is one step if the finger is lifted, and none if it's interrupted" {
  set_time_limit(180s)
  tab = open_mauds_sliders("The queue")
  scroll_to_sliders(tab)
  before = coat(tab)

  // Where another finger comes and goes meanwhile.
  visit = each(none, some((css(".whole span"), 99.0, 2.0)), some((css(".room"), 46.0, -136.0)))
  for distance in [0.0, -40.0] {
    for ending in Ending.all {
      tab.finger_down("Near elbow", 120.0, 10.0)
      tab.finger_move("Near elbow", 120.0 + distance, 10.0)

      if visit is some((target, x, y)) {
        tab.finger_down(target, x, y, finger: 2)
        tab.finger_up(finger: 2)
      }

      if ending == :lifted {
        tab.finger_up()
        expect tab.value("Near elbow") != "30"
        tab.press("ctrl+z")
      } else {
        tab.cancel_touch()
      }

      expect coat(tab) == before and tab.value("Near elbow") == "30" and tab.is_disabled("Undo")
    }
  }
}

test "of two fingers on two sliders, only one that's lifted leaves its move" {
  tab = open_mauds_sliders("The queue")
  scroll_to_sliders(tab)
  tab.finger_down("Near elbow", 120.0, 10.0)
  tab.finger_move("Near elbow", 80.0, 10.0)
  tab.finger_down("Far elbow", 120.0, 10.0, finger: 2)
  tab.finger_up(finger: 2)
  expect tab.value("Near elbow") != "30" and tab.value("Far elbow") != "10"
  tab.cancel_touch()
  expect tab.value("Near elbow") == "30" and tab.value("Far elbow") != "10"
  tab.press("ctrl+z")
  expect tab.value("Far elbow") == "10" and tab.is_disabled("Undo")
}

test "a finger that lands beside the thumb and drags back to it changes nothing" {
  tab = open_mauds_sliders("The queue")
  scroll_to_sliders(tab)
  thumb = on_lean(tab, 0.0)
  tab.finger_down("Lean", thumb.x + 16.0, thumb.y)
  tab.finger_move("Lean", thumb.x, thumb.y)
  tab.finger_up()
  expect tab.value("Lean") == "0" and tab.is_disabled("Undo")
}

test "Escape puts a slider back" {
  tab = open_tab("/")
  tab.click(role(:tab, "Maud"))
  point_at_lean(tab, 0.0)
  tab.pointer_down()
  point_at_lean(tab, 20.0)
  expect tab.value("Lean") != "0"
  tab.press("escape")
  point_at_lean(tab, 30.0)
  expect tab.value("Lean") == "0"
  tab.pointer_up()
  expect tab.value("Lean") == "0" and is_waving(tab) and tab.is_disabled("Undo")
}

type Draggable = part(Vector) | slider(child: Text, label: Text)

const draggables: List<Draggable> = [
  :part(waving),
  :part(at(10.7, 106.0)),
  :part(at(0.0, 61.0)),
  :slider("Maud", "Lean"),
  :slider("Otis", "Lean"),
  :slider("Otis", "Near shoulder"),
]

// Moves the pointer to a share of the way across the children, or along the slider.
fn Draggable.move_to(self, tab: BrowserTab, share: F64) {
  match self {
    :part(start) => point_at(tab, at(share * 200.0 - 100.0, start.y - 10.0))
    :slider(_, label) => {
      box = tab.bounding_box(label)
      tab.point_at(label, box.width * share, box.height / 2.0)
    }
  }
}

fn Draggable.drag_through(self, tab: BrowserTab, shares: [F64]) {
  match self {
    :part(start) => point_at(tab, start)
    :slider(child, _) => {
      tab.click(role(:tab, child))
      @move_to(tab, 0.5)
    }
  }

  tab.pointer_down()
  for share in shares { @move_to(tab, share) }
}

test "whatever is dragged, only where it's let go matters, and it's one step to undo" {
  set_time_limit(120s)
  (tab, held) = (open_tab("/"), each(draggables))
  before = coat(tab)
  var coats = List<Text?>()
  for shares in [[0.55].list(), [0.01, 0.99, 0.55].list(), [0.99, 0.01, 0.55].list()] {
    held.drag_through(tab, shares)
    tab.pointer_up()
    coats.push(coat(tab))
    tab.click("Undo")
    expect coat(tab) == before and tab.is_disabled("Undo")
  }

  expect coats[0] != before and coats.all(after => after == coats[0])
}

test "whatever is dragged, Escape or Undo takes back that whole drag, and the next one works" {
  set_time_limit(120s)
  (tab, held) = (open_tab("/"), each(draggables))
  tab.click("Maud in the far sleeve")
  before = coat(tab)
  for key in ["escape", "ctrl+z"] {
    held.drag_through(tab, [0.6])
    expect coat(tab) != before
    tab.press(key)
    expect coat(tab) == before
    held.move_to(tab, 0.7)
    tab.pointer_up()
    expect coat(tab) == before
  }

  tab.click("Undo")
  expect coat(tab) != before and tab.is_disabled("Undo")
}

test "a slider that's been let go keeps its move, though another finger still rests on the controls" {
  tab = open_tab("/")
  tab.click(role(:tab, "Maud"))
  (from, to) = (on_lean(tab, 0.0), on_lean(tab, 10.0))
  tab.finger_down(css(".whole span"), 100.0, 2.0)
  tab.finger_down("Lean", from.x, from.y, finger: 2)
  tab.finger_move("Lean", to.x, to.y, finger: 2)
  tab.finger_up(finger: 2)
  moved = tab.value("Lean")
  tab.press("escape")
  expect moved != "0" and tab.value("Lean") == moved and tab.is_enabled("Undo")
}

test "a finger on a slider wins over one in the picture, whichever began first" {
  set_time_limit(120s)
  tab = open_tab("/")
  tab.click(role(:tab, "Maud"))
  before = coat(tab)
  for finger in each([1, 2], [2, 1]) {
    if finger == 1 {
      tab.finger_down("Near elbow", 120.0, 10.0, finger: finger)
      tab.finger_move("Near elbow", 80.0, 10.0, finger: finger)
    } else {
      tab.finger_down(css(".room"), waving.x, -waving.y, finger: finger)
      tab.finger_move(css(".room"), tucked.x, -tucked.y, finger: finger)
    }
  }

  for finger in each([1, 2], [2, 1]) { tab.finger_up(finger: finger) }
  expect tab.value("Near elbow") != "30"
  tab.click(role(:tab, "Otis"))
  expect tab.value("Near shoulder") == "75" and tab.value("Near elbow") == "30"
  tab.click("Undo")
  expect coat(tab) == before and tab.is_disabled("Undo")
}
