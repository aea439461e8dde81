import test_tabs { open_tab }
import ./driver { points_of }
import ./rules/helpers { is_at }
import ./rules/shape { Shape }
import ./rules/vector { at }

with test_tabs

test "the first scene shows Otis's arm poking the coat out past the dotted line" {
  tab = open_tab("/")

  // His bones are 25 cm long, and point 85 and 120 degrees up from straight down.
  arm = points_of(tab, ".near-arm.child-otis .arm .paint")
  expect is_at(arm[0], -2.0, 136.0) and is_at(arm[1], 22.9, 133.82) and is_at(arm[2], 44.56, 146.32)

  coat = Shape(points_of(tab, ".stage .cloth-coat"))
  expect coat.contains(at(49.0, 146.0)) and not coat.contains(at(52.0, 146.0))

  // The adult's paunch is 21 cm round and 4 cm forward, and his hat is 20.3 cm above his head.
  dotted = points_of(tab, ".dotted")
  expect (dotted.map(dot => dot.x).max() else 0.0).is_near(25.0, 0.2)
  expect (dotted.map(dot => dot.y).max() else 0.0).is_near(203.3, 0.2)
}
