import test_tabs { BrowserTab, css, open_tab, role, wait }
import ../driver {
  coat, dotted_line, gap, gauge, go_to, has_fallen, leave_and_return, move_row, on_show,
  open_greeting, otis_hand, pull, set_sliders, speech, top_down,
}
import ../rules/rehearsals { one_star, sitting, two_stars }
import ../rules/vector { at }

with test_tabs

fn shoulders(tab: BrowserTab) -> List<Text> {
  [tab.value("Near shoulder"), tab.value("Far shoulder")]
}

test "the angles move evenly between poses, and Undo shows the pose that it changes" {
  tab = open_greeting()
  set_sliders(tab, [(:middle, :top, :near_shoulder, 80), (:middle, :top, :far_shoulder, 0)])
  for (moment, near, far) in [(1, "31", "-22"), (5, "53", "-12"), (15, "53", "-12")] {
    go_to(tab, moment)
    expect shoulders(tab) == [near, far]
    expect tab.is_disabled("Near shoulder") and tab.count(css(".grip")) == 0
  }

  go_to(tab, 20)
  expect tab.is_enabled("Near shoulder") and tab.count(css(".grip")) == 19
  tab.click("Undo")
  expect on_show(tab) == 10 and shoulders(tab) == ["80", "-25"]
}

test "a routine opens as the bow does, and each pose has its own scene's dotted line" {
  tab = open_tab("/")
  tab.click("The bow")
  (opening, bow) = (coat(tab), dotted_line(tab))
  expect not tab.is_visible("Timeline")
  tab.click("The exit")
  exit = dotted_line(tab)
  tab.click("The getaway")
  expect tab.is_visible("Routine 3 of 3") and coat(tab) == opening and dotted_line(tab) == bow
  tab.click("20: exit")
  expect on_show(tab) == 20 and coat(tab) == opening and dotted_line(tab) == exit
  tab.click("Hint")
  expect tab.has_text(css(".whisper"), "folded in all three poses")
}

test "each moment has its own gap and remark, by the limits for motion" {
  set_time_limit(120s)
  tab = open_greeting()
  tab.click("Otis in the near sleeve")
  set_sliders(tab, one_star)
  go_to(tab, 14)
  expect gap(tab) == "14 cm" and tab.count(css(".banker-doubtful")) == 1
  wait(1s)
  expect speech(tab).starts_with("A little full about your hand.")
  expect tab.texts(css(".gauge li")) == ["★☆☆ ≤ 15 cm", "★★☆ ≤ 12 cm", "★★★ ≤ 9 cm"]
  expect tab.count(css(".reached")) == 1
  go_to(tab, 0)
  expect gap(tab) == "9 cm" and tab.count(css(".banker-satisfied")) == 1
}

test "the timeline works by pointer and by keys, and a limb can only be dragged at a pose" {
  tab = open_greeting()
  cell = tab.bounding_box("Timeline").width / 21.0
  for moment in [20, 0, 1, 19, 9] {
    tab.point_at("Timeline", (F64(moment) + 0.5) * cell, 10.0)
    tab.pointer_down()
    tab.pointer_up()
    expect on_show(tab) == moment
  }

  hand = otis_hand(tab)
  pull(tab, hand, at(40.0, 130.0))
  expect otis_hand(tab) == hand and tab.is_disabled("Undo")
  tab.press_in("Timeline", "right")
  pull(tab, hand, at(40.0, 130.0))
  expect on_show(tab) == 10 and otis_hand(tab).distance_to(at(40.0, 130.0)) < 1.0
}

test "order and sleeves serve the whole routine, and changing them between poses bends nothing" {
  tab = open_greeting()
  set_sliders(tab, [(:middle, :top, :near_shoulder, 80)])
  go_to(tab, 7)
  tab.click(role(:tab, "The stack"))
  tab.click("Otis in the near sleeve")
  move_row(tab, :pip, up_by: -1)
  for (moment, degrees) in [(0, "25"), (10, "80"), (20, "25")] {
    go_to(tab, moment)
    expect top_down(tab) == ["Otis", "Pip", "Maud"]
    expect tab.is_checked("Otis in the near sleeve")
    tab.click(role(:tab, "Otis"))
    expect tab.value("Near shoulder") == degrees
    tab.click(role(:tab, "The stack"))
  }
}

test "Start over resets all three poses as one step, and leaving keeps them" {
  tab = open_greeting()
  set_sliders(tab, [(:middle, :top, :near_shoulder, 80), (:finish, :top, :near_shoulder, 0)])
  go_to(tab, 0)
  tab.click("Start over")
  go_to(tab, 15)
  expect tab.value("Near shoulder") == "25"
  go_to(tab, 0)
  tab.click("Undo")
  expect on_show(tab) == 10
  leave_and_return(tab, by_way_of: "The signature")
  expect on_show(tab) == 0 and tab.is_disabled("Undo")
  go_to(tab, 15)
  expect tab.value("Near shoulder") == "40"
}

test "if Undo changes several poses, it shows the nearest, and the earlier on a tie" {
  tab = open_greeting()
  set_sliders(tab, [(:start, :top, :near_shoulder, 80), (:finish, :top, :near_shoulder, 0)])
  for (from, shown, degrees) in [(10, 0, "80"), (11, 20, "0")] {
    tab.click("Start over")
    go_to(tab, from)
    tab.click("Undo")
    expect on_show(tab) == shown and tab.value("Near shoulder") == degrees
  }
}

test "between poses the gauge can say that they're off balance, but nobody falls" {
  tab = open_greeting()
  set_sliders(tab, sitting)
  go_to(tab, 2)
  wait(5s)
  expect gauge(tab) == ["Off balance!"]
    and not has_fallen(tab)
    and tab.count(css(".teetering")) == 0

  // Nor does leaving from there take anything back.
  leave_and_return(tab)
  go_to(tab, 10)
  expect tab.value("Near hip") == "90" and tab.value("Far hip") == "90"
}

test "nobody falls while the timeline is held, and a press on a disabled slider doesn't stick" {
  tab = open_greeting()
  set_sliders(tab, [(:finish, :bottom, :lean, -45)])
  go_to(tab, 5)
  tab.point_at(css(".whole"), 20.0, tab.bounding_box(css(".whole")).height - 8.0)
  tab.pointer_down()
  tab.pointer_up()
  tab.point_at("Timeline", tab.bounding_box("Timeline").width - 4.0, 10.0)
  tab.pointer_down()
  wait(3s)
  expect on_show(tab) == 20 and not has_fallen(tab)
  tab.pointer_up()
  wait(2s)
  expect has_fallen(tab)
}
