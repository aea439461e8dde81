import json
import test_tabs { css, open_tab, role, wait }
import ./driver {
  coat, earned, gap, go_to, heading, is_waving, named_places, on_show, open_greeting, open_saved,
  progress_key, pull, set_sliders, solve, stamp, top_down,
}
import ./rules/act { Act }
import ./rules/pose { Pose }
import ./rules/progress { BestAct }
import ./rules/rehearsals { arm_raised, one_star, two_stars, with_otis_in_sleeve }
import ./rules/stack { Stack }
import ./rules/vector { at }

with test_tabs

test "stars and the pose that won them outlast a reload, which opens the next scene" {
  tab = open_tab("/")
  solve(tab, :queue)
  winning = coat(tab)
  expect earned(tab) == [0, 0, 0, 0, 0, 0, 0]
  tab.click("Face the banker")
  tab.reload()
  expect earned(tab) == [3, 0, 0, 0, 0, 0, 0] and heading(tab) == "The handshake"
  tab.click("The queue")
  expect coat(tab) == winning
}

test "a worse try, or a refusal, takes no stars away" {
  tab = open_tab("/")
  solve(tab, :queue)
  tab.click("Face the banker")
  pull(tab, at(-1.0, 88.0), at(29.0, 131.0))
  tab.click("Face the banker")
  expect stamp(tab) == ["Adult ★☆☆"]
  tab.click("Start over")
  tab.click("Face the banker")
  expect stamp(tab) == ["Irregular"] and earned(tab)[0] == 3
}

test "two tabs keep each other's stars" {
  (first, second) = (open_tab("/"), open_tab("/"))
  second.click("The bow")
  solve(second, :bow)
  solve(first, :queue)
  first.click("Face the banker")
  second.click("Face the banker")
  expect earned(first) == [3, 0, 3, 0, 0, 0, 0] and earned(second) == earned(first)
}

test "a save that can't be read, or whose pose can't stand, gives way to the opening pose" {
  var toppling = Progress {}
  toppling.record(:queue, Best { stars: 1, stack: Stack(bottom: Pose(lean: 70)) })
  tab = open_saved(each("nonsense", json.encode(toppling)))
  tab.click("The queue")
  wait(3s)
  expect is_waving(tab)
}

// The page wrote these before it had routines. Otis is on top in the oath and the pen.
const old_bests = [
  `["queue",{"stars":3,"stack":{"order":["maud","otis","pip"],"poses":[{"angles":[0,135,30,-13,1,0,0,0,0]},{"angles":[0,-15,32,-8,5,40,55,0,0]},{"angles":[4,25,30,-25,20,45,50,0,0]}],"near_sleeve":"pip","far_sleeve":"pip"}}]`,
  `["handshake",{"stars":3,"stack":{"order":["maud","otis","pip"],"poses":[{"angles":[0,2,30,-20,15,0,0,0,0]},{"angles":[0,91,0,-8,5,40,55,0,0]},{"angles":[16,54,0,-25,20,57,50,12,0]}],"near_sleeve":"otis","far_sleeve":"pip"}}]`,
  `["bow",{"stars":3,"stack":{"order":["maud","otis","pip"],"poses":[{"angles":[5,15,30,-20,15,14,0,14,0]},{"angles":[36,-20,45,-8,5,76,55,36,0]},{"angles":[67,25,30,-25,20,108,50,63,0]}],"near_sleeve":"pip","far_sleeve":"pip"}}]`,
  `["sit",{"stars":3,"stack":{"order":["maud","otis","pip"],"poses":[{"angles":[-80,3,0,-20,15,-45,41,-45,41]},{"angles":[5,-20,45,-8,5,71,105,5,0]},{"angles":[4,25,30,-25,20,45,50,0,0]}],"near_sleeve":"pip","far_sleeve":"pip"}}]`,
  `["oath",{"stars":3,"stack":{"order":["maud","pip","otis"],"poses":[{"angles":[0,-14,108,-20,15,0,0,0,0]},{"angles":[8,-20,45,97,0,48,55,8,0]},{"angles":[4,72,82,-25,20,45,50,0,0]}],"near_sleeve":"otis","far_sleeve":"pip"}}]`,
  `["pen",{"stars":3,"stack":{"order":["maud","pip","otis"],"poses":[{"angles":[19,15,30,-20,15,41,23,-45,0]},{"angles":[33,-20,45,-8,5,73,55,33,0]},{"angles":[33,75,27,-25,20,14,50,29,0]}],"near_sleeve":"otis","far_sleeve":"pip"}}]`,
  `["exit",{"stars":3,"stack":{"order":["maud","otis","pip"],"poses":[{"angles":[0,15,30,-20,15,-24,0,40,23]},{"angles":[0,66,64,-8,5,57,37,0,0]},{"angles":[4,25,30,-25,20,45,50,0,0]}],"near_sleeve":"otis","far_sleeve":"pip"}}]`,
]

const old_save = `{"bests":[` + old_bests.join(",") + "]}"

test "an old save keeps its offer, and lends its angles to a routine, place by place" {
  set_time_limit(120s)
  tab = open_saved(old_save)
  expect earned(tab) == [3, 3, 3, 3, 3, 3, 3] and earned(tab, "Routines") == [0, 0, 0]
  tab.click("Offer")
  expect tab.texts(css(".rate b")) == ["2.0%"]
  tab.click("Back to the bank")
  tab.click("The signature")
  go_to(tab, 9)
  expect tab.is_disabled("Use my best")
  go_to(tab, 10)
  tab.click("Use my best")
  expect top_down(tab) == ["Pip", "Otis", "Maud"]
  expect tab.is_checked("Pip in the near sleeve") and tab.is_checked("Pip in the far sleeve")
  for (child, angles) in [
    ("Maud", "0° -14° 108° -20° 15° 0° 0° 0° 0°"),
    ("Otis", "8° -20° 45° 97° 0° 48° 55°"),
    ("Pip", "4° 72° 82° -25° 20° 45° 50°"),
  ] {
    tab.click(role(:tab, child))
    expect tab.texts(css("output")).join(" ") == angles
  }

  go_to(tab, 20)
  expect tab.value("Near shoulder") == "25"
  tab.click("Undo")
  expect on_show(tab) == 10 and tab.value("Near shoulder") == "25" and tab.is_disabled("Undo")
}

test "Use my best is disabled for a pose whose still scene has nothing saved" {
  tab = open_saved(`{"bests":[` + old_bests[0] + "]}")
  tab.click("The signature")
  expect tab.is_enabled("Use my best")
  go_to(tab, 10)
  expect tab.is_disabled("Use my best")
}

test "a routine keeps its best stars and their poses, through a stop, a refusal and a reload" {
  set_time_limit(180s)
  tab = open_greeting()
  tab.click("Otis in the near sleeve")
  set_sliders(tab, one_star + two_stars)
  go_to(tab, 7)
  passing = coat(tab)
  tab.click("Face the banker")
  wait(1s)
  tab.press("escape")
  wait(5s)
  expect stamp(tab).is_empty() and tab.stored(:local, progress_key) is none

  tab.click("Face the banker")
  wait(5s)
  expect stamp(tab) == ["Adult ★★☆"] and earned(tab, "Routines") == [2, 0, 0]
  set_sliders(tab, arm_raised)
  expect gap(tab) == "6 cm"
  tab.click("Face the banker")
  wait(5s)
  expect stamp(tab) == ["Irregular"] and on_show(tab) == 7 and coat(tab) != passing
  expect gap(tab) == "22 cm" and named_places(tab) == ["stomach"]

  tab.reload()
  tab.click("The greeting")
  go_to(tab, 7)
  expect earned(tab, "Routines") == [2, 0, 0] and earned(tab).sum() == 0 and coat(tab) == passing
}

fn with_greeting(act: Act) -> Text {
  var saved = Progress {}
  saved.routines[:greeting] = BestAct { stars: 1, act }
  json.encode(saved)
}

test "a tab that's performing keeps the stars that another earns meanwhile" {
  set_time_limit(120s)
  first = open_saved(with_greeting(with_otis_in_sleeve(one_star + two_stars)))
  second = open_tab("/")
  solve(second, :queue)
  first.click("The greeting")
  first.click("Face the banker")
  second.click("Face the banker")
  wait(5s)
  expect [first, second].all(tab => earned(tab)[0] == 3 and earned(tab, "Routines") == [2, 0, 0])
  first.click("Next scene")
  expect first.texts(css("h2")) == ["The signature"]
}

test "a saved routine with a pose that can't stand gives way to the opening poses" {
  tab = open_saved(with_greeting(with_otis_in_sleeve([(:finish, :bottom, :lean, 70)])))
  tab.click("The greeting")
  expect tab.is_checked("Pip in the near sleeve") and earned(tab, "Routines") == [1, 0, 0]
}
