import test_tabs { BrowserTab, css, open_tab, role, wait }
import ./driver {
  coat, earned, fall_and_climb_back, gap, gauge, has_fallen, is_waving, lift_row, on_lean,
  open_greeting, point_at, point_at_lean, points_of, pull, solve, speech, stamp, top_down,
}
import ./rules/helpers { is_at }
import ./rules/vector { at }

with test_tabs

const mauds_head = at(10.7, 106.0)
const far_forward = at(45.0, 85.0)

test "the gauge shows the weight over the shoes" {
  tab = open_tab("/")
  expect gauge(tab) == ["Steady"]
  expect points_of(tab, ".plumb-bottom .support") == [at(-9.0, -7.0), at(17.0, -7.0)]
  weight = tab.attribute(css(".bob"), "cx")?.to_float() else panic("the bob has a place")
  expect 0.0 < weight < 3.0
}

test "an unbalanced stack teeters, tumbles out, and climbs back to the last pose that stood" {
  tab = open_tab("/")
  pull(tab, mauds_head, far_forward)
  expect gauge(tab) == ["Off balance!"]
  wait(1500ms)
  expect not has_fallen(tab) and tab.count(css(".teetering")) == 1
  wait(1500ms)
  expect has_fallen(tab) and stamp(tab) == ["Three children"] and speech(tab) == "…"
  expect tab.attribute(css(".faller:has(.child-pip)"), "transform")
    == "translate(84 10) rotate(-360)"
  tab.click("Climb back up")
  expect not has_fallen(tab) and is_waving(tab) and gauge(tab) == ["Steady"]
}

test "a stack doesn't fall while it's held, or if it's put right in time" {
  tab = open_tab("/")
  point_at(tab, mauds_head)
  tab.pointer_down()
  point_at(tab, far_forward)
  wait(3s)
  tab.pointer_up()
  wait(1s)
  tab.click("Undo")
  wait(3s)
  expect not has_fallen(tab) and is_waving(tab)
}

// The children have 1.8 seconds from the moment that they're let go.
fn expect_fall_on_time(tab: BrowserTab) {
  wait(1750ms)
  expect not has_fallen(tab) and tab.count(css(".teetering")) == 1
  wait(100ms)
  expect has_fallen(tab)
}

fn expect_no_fall(tab: BrowserTab) {
  wait(3s)
  expect gauge(tab) == ["Off balance!"] and not has_fallen(tab)
  expect tab.count(css(".teetering")) == 0
}

test "nobody falls while a head is held, and the time runs from letting go" {
  tab = open_tab("/")
  point_at(tab, mauds_head)
  tab.pointer_down()
  point_at(tab, far_forward)
  expect_no_fall(tab)
  tab.pointer_up()
  expect_fall_on_time(tab)
}

test "nobody falls while a slider is held, wherever it's then let go" {
  tab = open_tab("/")
  tab.click(role(:tab, "Maud"))
  point_at_lean(tab, 0.0)
  tab.pointer_down()
  point_at_lean(tab, 72.0)
  expect_no_fall(tab)
  if each(false, true) { tab.point_at("Lean", -600.0, -200.0) }
  tab.pointer_up()
  expect_fall_on_time(tab)
}

test "nobody falls while a finger is on a slider, even if another finger comes and goes" {
  set_time_limit(120s)
  tab = open_tab("/")
  tab.click(role(:tab, "Maud"))
  (from, to) = (on_lean(tab, 0.0), on_lean(tab, 72.0))
  tab.finger_down("Lean", from.x, from.y)
  tab.finger_move("Lean", to.x, to.y)
  tab.finger_down(each(css("h2"), "Far knee"), 5.0, 5.0, finger: 2)
  tab.finger_up(finger: 2)
  expect_no_fall(tab)
  if each(false, true) {
    tab.cancel_touch()
    wait(3s)
    expect not has_fallen(tab) and gauge(tab) == ["Steady"] and tab.value("Lean") == "0"
  } else {
    tab.finger_up()
    expect_fall_on_time(tab)
  }
}

test "a stack that was already off balance falls on time after a touch that's interrupted" {
  tab = open_tab("/")
  tab.click(role(:tab, "Maud"))
  tab.type("Lean", "72")
  tab.finger_down("Near elbow", 100.0, 5.0)
  expect_no_fall(tab)
  tab.cancel_touch()
  expect_fall_on_time(tab)
}

test "nobody falls while a child's row is dragged" {
  tab = open_tab("/")
  pull(tab, mauds_head, far_forward)
  row = css(".seating li:has(.child-pip) .who")
  tab.point_at(row, 10.0, 10.0)
  tab.pointer_down()
  tab.point_at(css(".seating"), 100.0, 90.0)
  expect_no_fall(tab)
  tab.pointer_up()
  expect top_down(tab) == ["Otis", "Pip", "Maud"]
  expect_fall_on_time(tab)
}

test "nobody falls while a child's row is moved by the keys" {
  tab = open_tab("/")
  pull(tab, mauds_head, far_forward)
  lift_row(tab, :pip, up_by: -1)
  expect_no_fall(tab)
  tab.press("space")
  expect top_down(tab) == ["Otis", "Pip", "Maud"]
  expect_fall_on_time(tab)
}

test "however a row is picked up, nobody falls until it's put down or left, and then they do" {
  set_time_limit(120s)
  tab = open_tab("/")
  pull(tab, mauds_head, far_forward)
  each(lift_row(tab, :pip), tab.click("Move Pip"), tab.tap("Move Pip"))
  expect_no_fall(tab)
  each(tab.press("space"), tab.press("escape"), tab.click(role(:tab, "Otis")), tab.click(css("h2")))
  expect_fall_on_time(tab)
}

test "facing the banker while off balance is a tumble, however many bad moves led there" {
  tab = open_tab("/")
  tab.click(role(:tab, "Maud"))
  for lean in ["-40", "-45"] { tab.type("Lean", lean) }
  tab.click("Face the banker")
  wait(1s)
  expect tab.attribute(css(".faller:has(.child-pip)"), "transform")
    == "translate(-92 10) rotate(360)"
  tab.click("Climb back up")
  expect is_waving(tab) and tab.value("Lean") == "0"
}

test "a coat that fits earns nothing if the stack can't stand" {
  tab = open_tab("/")
  tab.click("The bow")
  solve(tab, :bow)
  tab.click(role(:tab, "Otis"))
  tab.type("Lean", "48")
  expect gap(tab) == "11 cm" and gauge(tab) == ["Off balance!"]
  if each(true, false) { tab.click("Face the banker") } else { wait(2s) }
  expect stamp(tab) == ["Three children"] and earned(tab) == [0, 0, 0, 0, 0, 0, 0]
}

test "children who fall off the chair climb back onto it" {
  tab = open_tab("/")
  tab.click("The chair")
  solve(tab, :sit)
  seated = coat(tab)
  tab.click(role(:tab, "Otis"))
  tab.type("Lean", "80")
  fall_and_climb_back(tab)
  expect coat(tab) == seated
}

test "a rider can slide off a pair of shoulders, which get a gauge of their own" {
  tab = open_tab("/")
  tab.click(role(:tab, "Otis"))
  expect tab.count(css(".plumb-middle")) == 0
  tab.type("Lean", "80")
  tab.click(role(:tab, "Pip"))
  tab.type("Lean", "80")
  expect tab.count(css(".plumb-middle.is-falling")) == 1 and gauge(tab) == ["Off balance!"]
  expect is_at(points_of(tab, ".plumb-middle .support")[1], 20.0, 97.0)
}

test "fallen children can't be dragged, and leaving the scene picks them up" {
  tab = open_tab("/")
  pull(tab, mauds_head, far_forward)
  wait(3s)
  pull(tab, far_forward, mauds_head)
  expect has_fallen(tab)
  tab.click("The bow")
  wait(3s)
  expect not has_fallen(tab)
  tab.click("The queue")
  expect is_waving(tab)
}

test "each move of a slider buys more time, so the keyboard can rescue a stack too" {
  tab = open_tab("/")
  tab.click(role(:tab, "Maud"))
  for lean in ["-45", "-42", "-40"] {
    tab.type("Lean", lean)
    wait(1500ms)
    expect not has_fallen(tab)
  }

  wait(500ms)
  expect has_fallen(tab)
}

test "a tumble moves the focus from a slider to Climb back up, every time" {
  set_time_limit(120s)
  tab = open_tab("/")
  tab.click(each("The queue", "The greeting"))
  tab.click(role(:tab, "Maud"))
  for _ in 0..2 {
    tab.press_in("Lean", "home")
    wait(3s)
    expect has_fallen(tab) and tab.is_focused("Climb back up")
    tab.press("enter")
    expect not has_fallen(tab) and tab.value("Lean") == "0"
  }
}

test "a tumble moves the focus from the timeline or a row too, but not from another button" {
  set_time_limit(120s)
  tab = open_greeting()
  pull(tab, mauds_head, far_forward)
  target = each("Timeline", "Move Pip", "Hint")
  tab.focus(target)
  wait(3s)
  expect has_fallen(tab) and tab.is_focused(if target == "Hint" { target } else { "Climb back up" })
}
