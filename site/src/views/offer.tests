import json
import test_tabs { BrowserTab, css, open_tab, role, wait }
import ../driver { coat, coat_in, earned, heading, is_waving, open_saved, solve, speech, stamp }
import ../rules/progress { Best, BestAct, Progress }
import ../rules/routines

with test_tabs

test "a whole interview, played with the pointer, ends in the best offer" {
  set_time_limit(180s)
  tab = open_tab("/")
  for scene in Scene.all {
    expect heading(tab) == scene.title and not tab.is_visible(role(:button, "Offer"))
    solve(tab, scene)
    tab.click("Face the banker")
    expect stamp(tab) == ["Adult ★★★"]
    tab.click(if scene == :exit { "See the offer" } else { "Next scene" })
  }

  expect tab.texts(css(".rate b")) == ["2.0%"]
  expect tab.texts(css(".total"))
    == ["21 of 21 stars. Mr. Farthing has never met anyone so grown up."]
  tab.click("Back to the bank")
  expect tab.count(role(:dialog)) == 0 and tab.is_visible(role(:button, "Offer"))
}

// The scenes have 1, 2, 3, 1, 2, 3 and 1 stars, and the signature has 2.
fn open_offer() -> BrowserTab {
  var saved = Progress {}
  for index, scene in Scene.all {
    saved.record(scene, Best { stars: index % 3 + 1, stack: scene.opening() })
  }

  saved.routines[:signature] = BestAct { stars: 2, act: routines.opening() }
  tab = open_saved(json.encode(saved))
  tab.click("Offer")
  tab
}

test "eight missing stars cost four points, and the gallery shows each scene's own pose" {
  tab = open_offer()
  expect tab.texts(css(".rate b")) == ["6.0%"] and tab.has_text(css(".total"), "13 of 21 stars.")
  expect tab.texts(css(".gallery .stars")) == ["★☆☆", "★★☆", "★★★", "★☆☆", "★★☆", "★★★", "★☆☆"]
  expect coat_in(tab, ".gallery li:nth-child(1)") == coat(tab)
  expect coat_in(tab, ".gallery li:nth-child(2)") != coat(tab)
}

test "the offer shows the routines' stars" {
  expect open_offer().texts(css(".routines li"))
    == ["The greeting ☆☆☆", "The signature ★★☆", "The getaway ☆☆☆"]
}

test "opening the offer stops a performance" {
  tab = open_offer()
  tab.click("Back to the bank")
  tab.click("The greeting")
  tab.click("Face the banker")
  tab.click("Offer")
  wait(5s)
  expect stamp(tab).is_empty()
}

test "applying again asks first, and then forgets everything" {
  tab = open_offer()
  tab.click("Apply again")
  tab.click("Cancel")
  expect tab.texts(css(".rate b")) == ["6.0%"]
  tab.click("Apply again")
  tab.click("Tear it up")
  expect earned(tab) == [0, 0, 0, 0, 0, 0, 0] and is_waving(tab) and tab.count(role(:dialog)) == 0
  expect earned(tab, "Routines") == [0, 0, 0]

  solve(tab, :queue)
  tab.click("Face the banker")
  expect tab.is_visible("Next scene") and not tab.is_visible(role(:button, "Offer"))
}

test "applying again opens the queue with its own remark, even if the queue was on show" {
  tab = open_offer()
  tab.click("Back to the bank")
  wait(1s)
  solve(tab, :queue)
  expect speech(tab) != "I believe your stomach just waved at me, sir."
  tab.click("Offer")
  tab.click("Apply again")
  tab.click("Tear it up")
  expect speech(tab) == "I believe your stomach just waved at me, sir."
}
