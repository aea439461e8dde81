// What Climb back up and leaving take back in a routine, and what they keep.
import test_tabs { BrowserTab, css, role, wait }
import ./driver {
  fall_and_climb_back, gap, gauge, go_to, has_fallen, leave_and_return, move_row, on_show,
  open_greeting, set_sliders, top_down,
}
import ./rules/moments { Cue }

with test_tabs

fn set_bow(tab: BrowserTab, cue: Cue) {
  set_sliders(tab, [
    (cue, :top, :lean, 67), (cue, :bottom, :lean, 5), (cue, :bottom, :near_hip, 14),
    (cue, :bottom, :far_hip, 14), (cue, :middle, :lean, 36),
  ])
}

// Putting Otis on top topples two poses. This steadies the one at moment 10, and shows the other.
fn rescue_one_of_two() -> BrowserTab {
  tab = open_greeting()
  set_bow(tab, :finish)
  set_bow(tab, :middle)
  expect gap(tab) == "49 cm"
  tab.click(role(:tab, "The stack"))
  move_row(tab, :otis, up_by: 1)
  expect gauge(tab) == ["Off balance!"]
  tab.click("Otis in the near sleeve")
  tab.click(role(:tab, "Otis"))
  tab.type("Lean", "0")
  tab.click(role(:tab, "The stack"))
  expect_rescue_kept(tab)
  go_to(tab, 20)
  tab
}

fn expect_rescue_kept(tab: BrowserTab) {
  go_to(tab, 10)
  expect gap(tab) == "15 cm" and gauge(tab) != ["Off balance!"]
  expect top_down(tab) == ["Otis", "Pip", "Maud"]
  expect tab.is_checked("Otis in the near sleeve")
}

test "climbing back up keeps the rescue of another pose, and Undo takes back the climb" {
  set_time_limit(120s)
  tab = rescue_one_of_two()
  for _ in 0..2 {
    fall_and_climb_back(tab)
    expect on_show(tab) == 20 and not has_fallen(tab) and gauge(tab) != ["Off balance!"]
    expect_rescue_kept(tab)
    tab.click("Undo")
    expect on_show(tab) == 20 and gauge(tab) == ["Off balance!"] and gap(tab) == "10 cm"
  }
}

test "leaving in place of the fall keeps the rescue too, and the pose that's off balance" {
  set_time_limit(120s)
  tab = rescue_one_of_two()
  leave_and_return(tab)
  expect_rescue_kept(tab)
  go_to(tab, 20)
  expect gauge(tab) == ["Off balance!"] and gap(tab) == "10 cm"
}

test "a sleeve that's changed while off balance outlasts the fall" {
  tab = open_greeting()
  set_sliders(tab, [(:middle, :bottom, :lean, 3), (:middle, :bottom, :lean, -45)])
  tab.click(role(:tab, "The stack"))
  tab.click("Otis in the near sleeve")
  fall_and_climb_back(tab)
  expect tab.is_checked("Otis in the near sleeve")
  tab.click(role(:tab, "Maud"))
  expect tab.value("Lean") == "3"
  tab.click("Undo")
  expect tab.value("Lean") == "-45"
}

test "Undo brings back a joint that was bent while off balance, on the pose that fell" {
  tab = open_greeting()
  set_sliders(tab, [(:middle, :bottom, :lean, -45), (:middle, :bottom, :near_elbow, 60)])
  fall_and_climb_back(tab)
  expect tab.value("Lean") == "0" and tab.value("Near elbow") == "30"
  tab.press("ctrl+z")
  expect tab.value("Lean") == "-45" and tab.value("Near elbow") == "60"
}

fn overdo_the_bow() -> BrowserTab {
  tab = open_greeting()
  set_bow(tab, :finish)
  expect gap(tab) == "5 cm"
  tab.type("Lean", "48")
  tab
}

fn expect_overdone_bow(tab: BrowserTab) {
  go_to(tab, 20)
  expect tab.value("Lean") == "48" and gap(tab) == "11 cm" and gauge(tab) == ["Off balance!"]
}

test "leaving keeps a pose that was only looked at, before or after it falls" {
  set_time_limit(120s)
  tab = overdo_the_bow()
  go_to(tab, 0)
  leave_and_return(tab)
  expect_overdone_bow(tab)
  leave_and_return(tab)
  expect_overdone_bow(tab)
  wait(2s)
  expect has_fallen(tab)
  leave_and_return(tab)
  expect_overdone_bow(tab)
}

test "leaving takes back a move that has just toppled the pose on show, before or after it falls" {
  set_time_limit(120s)
  tab = overdo_the_bow()
  wait(each(0s, 2s))
  leave_and_return(tab)
  go_to(tab, 20)
  expect tab.value("Lean") == "36" and gap(tab) == "5 cm"
}

test "after a second nudge of the same joint, getting up takes back both, and leaving neither" {
  set_time_limit(120s)
  tab = overdo_the_bow()
  tab.type("Lean", "49")
  wait(2s)
  expect has_fallen(tab)
  if each(true, false) {
    tab.click("Climb back up")
    expect tab.value("Lean") == "36" and gap(tab) == "5 cm"
  } else {
    leave_and_return(tab)
    go_to(tab, 20)
    expect tab.value("Lean") == "49" and gap(tab) == "12 cm" and gauge(tab) == ["Off balance!"]
  }
}

test "a pose teeters and falls as a still one does, and climbs back to where it last stood" {
  tab = open_greeting()
  set_sliders(tab, [
    (:middle, :bottom, :lean, 3), (:middle, :bottom, :lean, -40), (:middle, :bottom, :lean, -45),
  ])
  wait(1750ms)
  expect not has_fallen(tab) and tab.count(css(".teetering")) == 1
  wait(100ms)
  tab.click("Climb back up")
  expect on_show(tab) == 10 and tab.value("Lean") == "3"
  tab.click("Undo")
  expect tab.value("Lean") == "0" and tab.is_disabled("Undo")
}

test "a pose that was left off balance costs no work on the others" {
  tab = open_greeting()
  set_sliders(tab, [
    (:middle, :bottom, :lean, 3), (:middle, :bottom, :lean, -45),
    (:start, :bottom, :near_elbow, 60), (:start, :bottom, :near_elbow, 90),
  ])
  tab.click("Undo")
  expect on_show(tab) == 0 and tab.value("Near elbow") == "60"
  go_to(tab, 10)
  fall_and_climb_back(tab)
  expect on_show(tab) == 10 and tab.value("Lean") == "3" and gauge(tab) == ["Steady"]
  go_to(tab, 0)
  expect tab.value("Near elbow") == "60"
}

test "with no earlier pose to go back to, the children climb into the opening one" {
  tab = open_greeting()
  set_sliders(tab, [(:middle, :bottom, :lean, -45), (:start, :bottom, :near_elbow, 60)])
  leave_and_return(tab)
  go_to(tab, 10)
  fall_and_climb_back(tab)
  expect tab.value("Lean") == "0" and gauge(tab) == ["Steady"]
}
