import json
import test_tabs { css, open_blank_tab, open_tab, wait }
import ./driver { earned, is_waving, progress_key, pull, solve, stamp }
import ./rules/pose { Pose }
import ./rules/stack { Stack }
import ./rules/vector { at }

with test_tabs

test "stars and the pose that won them outlast a reload, which opens the next scene" {
  tab = open_tab("/")
  solve(tab, :queue)
  coat = tab.attribute(css(".cloth-coat"), "d")
  expect earned(tab) == [0, 0, 0, 0, 0, 0, 0]
  tab.click("Face the banker")
  tab.reload()
  expect earned(tab) == [3, 0, 0, 0, 0, 0, 0] and tab.texts(css("h2")) == ["The handshake"]
  tab.click("The queue")
  expect tab.attribute(css(".cloth-coat"), "d") == coat
}

test "a worse try, or a refusal, takes no stars away" {
  tab = open_tab("/")
  solve(tab, :queue)
  tab.click("Face the banker")
  pull(tab, at(-1.0, 88.0), at(29.0, 131.0))
  tab.click("Face the banker")
  expect stamp(tab) == ["Adult ★☆☆"]
  tab.click("Start over")
  tab.click("Face the banker")
  expect stamp(tab) == ["Irregular"] and earned(tab)[0] == 3
}

test "two tabs keep each other's stars" {
  (first, second) = (open_tab("/"), open_tab("/"))
  second.click("The bow")
  solve(second, :bow)
  solve(first, :queue)
  first.click("Face the banker")
  second.click("Face the banker")
  expect earned(first) == [3, 0, 3, 0, 0, 0, 0] and earned(second) == earned(first)
}

test "a save that can't be read, or whose pose can't stand, gives way to the opening pose" {
  var toppling = Progress {}
  toppling.record(:queue, Best { stars: 1, stack: Stack(bottom: Pose(lean: 70)) })
  tab = open_blank_tab()
  tab.store(:local, progress_key, each("nonsense", json.encode(toppling)))
  tab.visit("/")
  tab.click("The queue")
  wait(3s)
  expect is_waving(tab)
}
