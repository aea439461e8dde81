import test_tabs { css, open_tab, role, wait }
import ./driver { coat, coat_in, gauge, is_under_coat, otis_arm, points_of, pull, speech }
import ./rules/adult { Place }
import ./rules/anatomy { could_be_called }
import ./rules/helpers { is_at }
import ./rules/scenes { Scene }
import ./rules/skeleton { Skeleton }
import ./rules/vector { at }

with test_tabs

test "the first scene shows Otis's arm poking the coat out past the dotted line" {
  tab = open_tab("/")

  // His bones are 25 cm long, and point 75 and 105 degrees up from straight down.
  arm = otis_arm(tab)
  expect is_at(arm[0], -2.0, 136.0) and is_at(arm[1], 22.15, 129.53) and is_at(arm[2], 46.3, 136.0)

  expect is_under_coat(tab, at(51.0, 136.0)) and not is_under_coat(tab, at(53.0, 136.0))

  // The adult's paunch is 21 cm round and 4 cm forward, and his hat is 20.3 cm above his head.
  dotted = points_of(tab, ".dotted")
  expect (dotted.map(dot => dot.x).max() else 0.0).is_near(25.0, 0.2)
  expect (dotted.map(dot => dot.y).max() else 0.0).is_near(203.3, 0.2)
}

test "the banker's remark, his ruler and its label all point at Otis's hand" {
  tab = open_tab("/")
  expect speech(tab) == "I believe your stomach just waved at me, sir."

  // The hand is 42.6 cm from the middle of the paunch. With their radii of 6 and 21, that's 27.6.
  ruler = points_of(tab, ".rule")
  expect is_at(ruler[0], 25.0, 133.0, within: 2.0) and is_at(ruler[1], 52.3, 136.5, within: 2.0)
  expect tab.texts(css(".ruler text")) == ["28 cm"]
  expect tab.count(css(".banker-suspicious")) == 1
}

test "in every scene, the banker says the word for the end of his ruler that's on the adult" {
  set_time_limit(120s)
  tab = open_tab("/")
  for scene in Scene.all {
    tab.click(scene.title)
    words = speech(tab).replace(".", " ").replace(",", " ").replace("?", " ")
    [place] = Place.all.filter(place => words.words().list().has(place.name))
      else panic("he should name one place, but says: {words}")
    on_adult = points_of(tab, ".rule")[tab.count(css(".ruler.hollow"))]
    expect points_of(tab, ".dotted").has(on_adult)
    expect could_be_called(place, on_adult, scene.posture())
  }
}

test "nothing that's clicked or typed at random breaks the page" {
  set_time_limit(120s)
  open_tab("/").run_random_steps(60)
}

test "the red hatching is the coat, with the adult cut out of it" {
  tab = open_tab("/")
  expect coat_in(tab, "g[mask]") == coat(tab)
  expect coat_in(tab, "mask") == coat_in(tab, ".wanted")
  expect coat_in(tab, ".wanted") != coat(tab)
}

test "where there's too little coat, the ruler is blue and ends on the adult" {
  tab = open_tab("/")
  tab.click("The handshake")
  tab.click(role(:tab, "Pip"))
  tab.type("Near shoulder", "0")
  wait(1s)
  expect speech(tab) == "I am waiting for your hand, sir. Adults can usually reach."
  expect tab.count(css(".ruler.hollow")) == 1

  // The adult's arm starts 4.6 cm forward, its bones add 15.4 and 28.9, and his glove adds 5.
  expect is_at(points_of(tab, ".rule")[1], 53.9, 136.1, within: 2.5)
}

test "the chair is drawn where it holds, and only in its own scene" {
  tab = open_tab("/")
  expect tab.count(css(".chair")) == 0
  tab.click("The chair")
  expect tab.attribute(css(".chair"), "transform") == "translate(-74 39)"
  pull(tab, at(10.7, 106.0), at(-62.0, 64.0))
  expect points_of(tab, ".plumb-bottom .support")[0].x == -74.0
  expect gauge(tab) == ["Steady"]
}

test "every limb is drawn where the skeleton has it, and every handle's dot is on its joint" {
  tab = open_tab("/")
  skeleton = Skeleton(Scene.queue.opening())
  for body in [skeleton.bottom, skeleton.middle, skeleton.top] {
    who = ".child-{body.child.name}"
    for (selector, limb) in [
      (".near-arm{who} .arm", body.near_arm),
      (".far{who} .arm", body.far_arm),
      (".near-leg{who} .leg", body.near_leg),
      (".far{who} .leg", body.far_leg),
    ] {
      drawn = points_of(tab, "{selector} .paint")
      for index, joint in [limb.root, limb.bend, limb.tip] {
        expect is_at(drawn[index], joint.x, joint.y)
      }
    }
  }

  expect tab.count(css(".grip")) == 19 and tab.count(css(".knob")) == 3
  for (child, place) in [("otis", "46.3 136"), ("maud", "0 61"), ("maud", "0 33")] {
    expect tab.count(css(".child-{child}[transform^='translate({place})'] > .grip")) == 1
  }
}
