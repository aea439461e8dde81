import test_tabs { BrowserTab, css, open_tab, role }
import ./driver { coat, point_at, tucked, waving }
import ./rules/vector { Vector, at }

with test_tabs

type Draggable = part(Vector) | slider(child: Text, label: Text)

const draggables: List<Draggable> = [
  :part(waving),
  :part(at(10.7, 106.0)),
  :part(at(0.0, 61.0)),
  :slider("Maud", "Lean"),
  :slider("Otis", "Lean"),
  :slider("Otis", "Near shoulder"),
]

// Moves the pointer to a share of the way across the children, or along the slider.
fn Draggable.move_to(self, tab: BrowserTab, share: F64) {
  match self {
    :part(start) => point_at(tab, at(share * 200.0 - 100.0, start.y - 10.0))
    :slider(_, label) => {
      box = tab.bounding_box(label)
      tab.point_at(label, box.width * share, box.height / 2.0)
    }
  }
}

fn Draggable.drag_through(self, tab: BrowserTab, shares: [F64]) {
  match self {
    :part(start) => point_at(tab, start)
    :slider(child, _) => {
      tab.click(role(:tab, child))
      @move_to(tab, 0.5)
    }
  }

  tab.pointer_down()
  for share in shares { @move_to(tab, share) }
}

test "whatever is dragged, only where it's let go matters, and it's one step to undo" {
  set_time_limit(120s)
  (tab, held) = (open_tab("/"), each(draggables))
  before = coat(tab)
  var coats = List<Text?>()
  for shares in [[0.55].list(), [0.01, 0.99, 0.55].list(), [0.99, 0.01, 0.55].list()] {
    held.drag_through(tab, shares)
    tab.pointer_up()
    coats.push(coat(tab))
    tab.click("Undo")
    expect coat(tab) == before and tab.is_disabled("Undo")
  }

  expect coats[0] != before and coats.all(after => after == coats[0])
}

test "whatever is dragged, Escape or Undo takes back that whole drag, and the next one works" {
  set_time_limit(120s)
  (tab, held) = (open_tab("/"), each(draggables))
  tab.click("Maud in the far sleeve")
  before = coat(tab)
  for key in ["escape", "ctrl+z"] {
    held.drag_through(tab, [0.6])
    expect coat(tab) != before
    tab.press(key)
    expect coat(tab) == before
    held.move_to(tab, 0.7)
    tab.pointer_up()
    expect coat(tab) == before
  }

  tab.click("Undo")
  expect coat(tab) != before and tab.is_disabled("Undo")
}

test "a finger on a slider wins over one in the picture, whichever began first" {
  set_time_limit(120s)
  tab = open_tab("/")
  tab.click(role(:tab, "Maud"))
  before = coat(tab)
  for finger in each([1, 2], [2, 1]) {
    if finger == 1 {
      tab.finger_down("Near elbow", 120.0, 10.0, finger: finger)
      tab.finger_move("Near elbow", 80.0, 10.0, finger: finger)
    } else {
      tab.finger_down(css(".room"), waving.x, -waving.y, finger: finger)
      tab.finger_move(css(".room"), tucked.x, -tucked.y, finger: finger)
    }
  }

  for finger in each([1, 2], [2, 1]) { tab.finger_up(finger: finger) }
  expect tab.value("Near elbow") != "30"
  tab.click(role(:tab, "Otis"))
  expect tab.value("Near shoulder") == "75" and tab.value("Near elbow") == "30"
  tab.click("Undo")
  expect coat(tab) == before and tab.is_disabled("Undo")
}
