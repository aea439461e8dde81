fn dot(x: Millimeters, y: Millimeters) -> Dot { Dot { x, y } }

fn all_astray(dots: [Dot]) -> Tracing { Tracing { outline: dots.list(), strays: dots.list() } }

test "the widest gap is found on either side, and a lump wins a tie" {
  figure = all_astray([dot(0, 0), dot(0, 100)])
  expect greatest(all_astray([dot(30, 40), dot(10, 100)]), figure)
    == some(Difference.lump(Gap { stray: dot(30, 40), nearest: dot(0, 0) }))
  expect greatest(all_astray([dot(0, 10)]), figure)
    == some(Difference.hollow(Gap { stray: dot(0, 100), nearest: dot(0, 10) }))
}

test "a gap is given in centimeters" {
  expect Gap { stray: Dot(at(3.0, 4.04)), nearest: dot(0, 0) }.centimeters() == 5.0
}
