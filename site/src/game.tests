import json
import test_tabs { css, open_tab, role, wait }
import ./driver {
  coat, coat_in, dotted_line, gap, gauge, heading, is_waving, lean_and_hips, open_saved, points_of,
  pull, solve, speech, stamp, tucked, waving,
}
import ./rules/progress { Best, Progress }
import ./rules/solutions { solved }
import ./rules/vector { at }
import ./rules/disguise

with test_tabs

test "a lumpy coat is refused, and the player can go back under it" {
  tab = open_tab("/")
  expect gap(tab) == "28 cm" and tab.count(css(".reached")) == 0
  tab.click("Face the banker")
  expect stamp(tab) == ["Irregular"] and tab.count(css(".disguise.closed")) == 1
  expect speech(tab) == "I believe your stomach just waved at me, sir."
  tab.click("Try again")
  expect stamp(tab).is_empty() and tab.count(css(".disguise.closed")) == 0 and is_waving(tab)
}

test "the gauge, the stamp and the remark agree about a pose that only just passes" {
  tab = open_tab("/")
  solve(tab, :queue)
  expect tab.count(css(".banker-satisfied")) == 1 and tab.count(css(".reached")) == 3

  // Otis's hand ends up 25 cm from the middle of the paunch, which leaves it 10 cm proud.
  pull(tab, at(-1.0, 88.0), at(29.0, 131.0))
  expect gap(tab) == "10 cm" and tab.count(css(".banker-doubtful")) == 1
  expect tab.texts(css(".reached")) == ["★☆☆ ≤ 12 cm"]
  tab.click("Face the banker")
  expect stamp(tab) == ["Adult ★☆☆"]
  expect speech(tab).starts_with("A little full about your stomach.")
}

test "the two moves that README.md gives take the queue from 28 cm to 9, for two stars" {
  tab = open_tab("/")
  expect gap(tab) == "28 cm"
  for (child, slider) in [("Otis", "Near shoulder"), ("Maud", "Far shoulder")] {
    tab.click(role(:tab, child))
    tab.type(slider, "-15")
  }

  expect gap(tab) == "9 cm"
  tab.click("Face the banker")
  expect stamp(tab) == ["Adult ★★☆"]
  tab.click("Next scene")
  expect heading(tab) == "The handshake"
}

test "a change after the verdict takes the stamp away" {
  tab = open_tab("/")
  solve(tab, :queue)
  tab.click("Face the banker")
  expect stamp(tab) == ["Adult ★★★"]
  tab.click(each("Undo", "Start over", "Maud in the far sleeve"))
  expect stamp(tab).is_empty() and tab.is_visible("Face the banker")
}

test "a double click doesn't skip the verdict" {
  tab = open_tab("/")
  tab.double_click("Face the banker")
  expect stamp(tab) == ["Irregular"]
}

test "each scene keeps its pose, and Undo doesn't reach into another" {
  tab = open_tab("/")
  pull(tab, waving, tucked)
  wait(1s)
  said = speech(tab)
  tab.click("The bow")
  expect heading(tab) == "The bow" and tab.is_visible("Scene 3 of 7")
  expect tab.is_disabled("Undo") and speech(tab) != said
  tab.click("The queue")
  expect speech(tab) == said
}

test "the small silhouettes are the coat's and the adult's" {
  tab = open_tab("/")
  tab.click("The chair")
  expect coat_in(tab, ".seen") == coat(tab)
  expect coat_in(tab, ".expected") == coat_in(tab, ".wanted")
}

test "the same pose gives the same coat, whichever figure is asked for" {
  tab = open_tab("/")

  // These two scenes open with the same pose.
  tab.click("The bow")
  (worn, wanted) = (coat(tab), dotted_line(tab))
  tab.click("The chair")
  expect coat(tab) == worn
  expect dotted_line(tab) != wanted
}

test "every scene draws a pose's own garments, whatever was drawn before" {
  set_time_limit(120s)
  striding = solved(:exit)
  var saved = Progress {}
  for scene in Scene.all { saved.record(scene, Best { stars: 1, stack: striding }) }
  tab = open_saved(json.encode(saved))
  worn = disguise.dress(striding)
  for scene in Scene.all {
    tab.click(scene.title)
    for (selector, shape) in [
      (".cloth-coat", worn.coat),
      (".cloth-hat", worn.hat),
      ("#coat-edge + .cloth-glove", worn.far_sleeve.glove),
      ("#coat-edge + .cloth-glove + .cloth-sleeve", worn.far_sleeve.cloth),
      (".cloth-hat + .cloth-glove", worn.near_sleeve.glove),
      (".cloth-hat + .cloth-glove + .cloth-sleeve", worn.near_sleeve.cloth),
    ] {
      drawn = points_of(tab, selector)
      expect drawn.size == shape.corners.size
      expect every index, corner in shape.corners { drawn[index].distance_to(corner) < 0.01 }
    }

    tab.click("Start over")
  }
}

test "the first scene's hint shows until it's passed, and the others wait to be asked for" {
  tab = open_tab("/")
  expect tab.has_text(css(".whisper"), "Drag the hands that stick out")
  solve(tab, :queue)
  tab.click("Face the banker")
  tab.click("Next scene")
  expect tab.count(css(".whisper")) == 0
  tab.click("Hint")
  expect tab.has_text(css(".whisper"), "Give Otis the near sleeve")
  tab.click("The queue")
  expect tab.count(css(".whisper")) == 0
}

test "the key presses that topple the stack undo as one step, and those before them singly" {
  set_time_limit(120s)
  tab = open_tab("/")
  tab.click(role(:tab, "Maud"))
  tab.focus("Lean")
  for _ in 0..50 { tab.press("right") }
  expect tab.value("Lean") == "50" and gauge(tab) == ["Off balance!"]
  tab.press("ctrl+z")
  expect tab.value("Lean") == "35" and gauge(tab) == ["Wobbling"]
  tab.press("ctrl+z")
  expect tab.value("Lean") == "34"
}

test "legs that swung with the lean stay swung after a separate change, and one Undo mends both" {
  tab = open_tab("/")
  tab.click(role(:tab, "Maud"))
  tab.type("Lean", "-80")
  expect lean_and_hips(tab) == ["-80", "-45", "-45"]
  tab.type("Lean", "0")
  expect lean_and_hips(tab) == ["0", "35", "35"] and gauge(tab) == ["Off balance!"]
  tab.click("Undo")
  expect lean_and_hips(tab) == ["0", "0", "0"] and tab.is_disabled("Undo")
}

test "a click on the bare wall takes a refusal away, and changes nothing else" {
  tab = open_tab("/")
  before = coat(tab)
  tab.click("Face the banker")
  expect stamp(tab) == ["Irregular"] and tab.count(css(".disguise.closed")) == 1
  pull(tab, at(-90.0, 100.0), at(-90.0, 100.0))
  expect stamp(tab).is_empty() and tab.count(css(".disguise.closed")) == 0
  expect tab.is_visible("Face the banker") and coat(tab) == before and tab.is_disabled("Undo")
}
