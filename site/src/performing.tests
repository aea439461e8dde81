import test_tabs { BrowserTab, css, open_tab, role, wait }
import ./driver {
  coat, dotted_line, gap, gauge, go_to, has_fallen, leave_and_return, mark_count, named_places,
  on_show, open_greeting, set_sliders, speech, stamp,
}
import ./rules/rehearsals { one_star, sitting, two_stars }

with test_tabs

fn marks(tab: BrowserTab) -> Text { tab.texts(css(".mark")).join("") }

fn perform(tab: BrowserTab) {
  tab.click("Face the banker")
  wait(4300ms)
}

fn expect_closing(tab: BrowserTab, verdict: Str, moment: Int, centimeters: Int, place: Str) {
  expect stamp(tab) == [verdict] and on_show(tab) == moment
  expect gap(tab) == "{centimeters} cm" and named_places(tab) == [place]
}

test "a performance closes the coat, takes about four seconds, and ends on its worst moment" {
  set_time_limit(120s)
  tab = open_greeting()
  go_to(tab, 13)
  tab.click("Face the banker")
  expect on_show(tab) == 0 and tab.count(css(".disguise.closed")) == 1
  wait(4100ms)
  expect on_show(tab) == 20 and stamp(tab).is_empty()
  wait(200ms)
  expect_closing(tab, "Irregular", 20, 55, "shoulders")
}

test "under reduced motion, the result comes at once" {
  set_time_limit(120s)
  tab = open_tab("/")
  tab.set_reduced_motion(true)
  for (title, moment, centimeters, place) in [
    ("The signature", 20, 60, "hand"), ("The getaway", 0, 55, "shoulders"),
  ] {
    tab.click(title)
    expect marks(tab) == ""
    tab.click("Face the banker")
    expect_closing(tab, "Irregular", moment, centimeters, place)
    expect mark_count(tab) == 21
  }
}

test "the timeline's marks stay until the routine changes, and Try again keeps the poses" {
  set_time_limit(180s)
  tab = open_greeting()
  tab.set_reduced_motion(true)
  tab.click("Otis in the near sleeve")
  set_sliders(tab, one_star)
  tab.click("Face the banker")
  expect_closing(tab, "Adult ★☆☆", 14, 14, "hand")
  expect marks(tab) == "333322333333321233333"
  go_to(tab, 20)
  expect stamp(tab).is_empty() and mark_count(tab) == 21
  set_sliders(tab, two_stars)
  expect marks(tab) == ""
  tab.click("Face the banker")
  expect_closing(tab, "Adult ★★☆", 15, 11, "hand")
  tab.click("Undo")
  expect marks(tab) == "" and on_show(tab) == 20
  tab.click("Start over")
  set_sliders(tab, [(:middle, :top, :near_shoulder, 80)])
  tab.click("Face the banker")
  tab.click("Try again")
  go_to(tab, 10)
  expect tab.value("Near shoulder") == "80" and mark_count(tab) == 21
}

test "the children tumble at the first moment that's off balance, and keep their poses" {
  set_time_limit(120s)
  tab = open_greeting()
  set_sliders(tab, sitting)
  perform(tab)
  expect has_fallen(tab) and on_show(tab) == 2 and stamp(tab) == ["Three children"]
  expect speech(tab) == "…" and mark_count(tab) == 3
  expect tab.is_visible(role(:img, "Moment 2: tumbled"))
  tab.click("Climb back up")
  wait(3s)
  expect not has_fallen(tab)
  go_to(tab, 10)
  expect tab.value("Near hip") == "90" and tab.value("Far hip") == "90"
}

test "a tumble on one of the three poses keeps it too" {
  tab = open_greeting()
  set_sliders(tab, [(:start, :bottom, :lean, -45)])
  tab.click("Face the banker")
  expect has_fallen(tab) and on_show(tab) == 0 and marks(tab) == "↓"
  if each(true, false) { tab.click("Climb back up") } else { leave_and_return(tab) }

  expect tab.value("Lean") == "-45" and gauge(tab) == ["Off balance!"]
}

test "Escape, any change or leaving stops a performance, with no verdict" {
  set_time_limit(120s)
  tab = open_greeting()
  tab.click("Otis in the far sleeve")
  tab.click("Face the banker")
  wait(500ms)
  each(
    tab.press("escape"),
    tab.click("Stop"),
    tab.click("Maud in the near sleeve"),
    tab.click("Undo"),
    tab.click("Start over"),
    go_to(tab, 7),
    tab.click("The getaway"),
  )
  stopped_at = on_show(tab)
  wait(5s)
  expect stamp(tab).is_empty() and tab.count(css(".disguise.closed")) == 0
  expect on_show(tab) == stopped_at and tab.is_visible("Face the banker")
}

test "a stopped performance marks just what was played, and the next starts from the top" {
  set_time_limit(120s)
  tab = open_greeting()
  tab.click("Face the banker")
  wait(1100ms)
  tab.press("escape")
  expect on_show(tab) == 5 and mark_count(tab) == 6
  tab.click("Face the banker")
  wait(300ms)
  expect on_show(tab) == 1 and mark_count(tab) == 2
}

fn seen(tab: BrowserTab) -> List<Text?> {
  [coat(tab), dotted_line(tab), tab.attribute(css(".rule"), "d")]
}

test "each moment is performed exactly as it's rehearsed, even at one frame a second" {
  set_time_limit(180s)
  tab = open_greeting()
  set_sliders(tab, [(:middle, :middle, :near_shoulder, 90), (:finish, :top, :lean, 41)])
  tab.set_frame_rate(1)

  // Opening it again has him begin a remark at moment 0.
  leave_and_return(tab)
  tab.click("Face the banker")
  wait(100ms)
  var performed = List<(List<Text?>, Text)>()
  for _ in 0..=20 {
    performed.push((seen(tab), speech(tab)))
    wait(200ms)
  }

  // He makes a moment's own remark, unless he began another in the four moments before it. That one
  // stays up for as long as its place is the worst.
  var remark = "", place = List<Text>(), began = -5
  for moment, (picture, said) in performed {
    go_to(tab, moment)
    expect seen(tab) == picture
    wait(1s)
    worst = named_places(tab)
    if worst != place { remark = "…" }
    if speech(tab) != remark and moment - began >= 5 {
      (remark, place, began) = (speech(tab), worst, moment)
    }

    expect said == remark
  }
}

test "nothing that's clicked or typed at random breaks a routine" {
  set_time_limit(120s)
  open_greeting().run_random_steps(60)
}
