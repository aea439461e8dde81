// The letter L, 4 wide and 4 high.
fn letter() -> Shape {
  Shape([at(0.0, 0.0), at(4.0, 0.0), at(4.0, 2.0), at(2.0, 2.0), at(2.0, 4.0), at(0.0, 4.0)])
}

test "a notch isn't part of a shape" {
  expect letter().contains(at(1.0, 3.0)) and letter().contains(at(3.0, 1.0))
  expect letter().contains(at(1.0, 2.0))
  expect not letter().contains(at(3.0, 3.0)) and not letter().contains(at(-1.0, 1.0))
}

test "a shape surrounds what's 3 mm inside it, and not what's on its edge or 1 mm inside" {
  expect letter().surrounds(at(0.3, 0.3)) and not letter().surrounds(at(3.0, 3.0))
  expect not letter().surrounds(each(at(0.1, 1.0), at(3.9, 1.0), at(1.0, 0.1), at(1.0, 3.9)))
  expect letter().dotted(0.5).all(point => not letter().surrounds(point))
}

test "dots keep their spacing around corners" {
  expect letter().dotted(5.0) == [at(0.0, 4.0), at(1.0, 0.0), at(4.0, 2.0), at(1.0, 4.0)]
}
