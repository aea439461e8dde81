// Finds where two outlines differ most. It counts in whole millimeters, so that "most" is exact.
import ./vector { Vector, at }

pub type Millimeters = Int where -10_000 <= it <= 10_000
pub data Dot { x: Millimeters, y: Millimeters }

pub fn Dot.new(point: Vector) -> Dot {
  claim if point.x.abs() <= 999.0 { (F64(result.x) - point.x * 10.0).abs() <= 0.501 }
  claim if point.y.abs() <= 999.0 { (F64(result.y) - point.y * 10.0).abs() <= 0.501 }

  Dot {
    x: (point.x * 10.0).round().to_int_clamped(-10_000, 10_000),
    y: (point.y * 10.0).round().to_int_clamped(-10_000, 10_000),
  }
}

pub fn Dot.point(self) -> Vector {
  claim (result.x * 10.0 - F64(@x)).abs() <= 1e-6 and (result.y * 10.0 - F64(@y)).abs() <= 1e-6

  at(F64(@x), F64(@y)) / 10.0
}

fn squared_distance(a: Dot, b: Dot) -> Int {
  claim result == (a.x - b.x) * (a.x - b.x) + (a.y - b.y) * (a.y - b.y)

  (across, up) = (a.x - b.x, a.y - b.y)
  across * across + up * up
}

// A dot of one outline that's outside the other figure, and the nearest dot of that figure's.
pub data Gap { stray: Dot, nearest: Dot }

pub fn Gap.squared(self) -> Int { squared_distance(@stray, @nearest) }
pub fn Gap.centimeters(self) -> F64 { F64(@squared()).sqrt() / 10.0 }

// The gap runs from one of the strays to the outline, by the shortest way.
spec fn is_measured(gap: Gap, strays: [Dot], outline: [Dot]) -> Bool {
  strays.has(gap.stray)
    and outline.has(gap.nearest)
    and every dot in outline { squared_distance(gap.stray, dot) >= gap.squared() }
}

// No stray is further from the outline than the gap is wide.
spec fn are_within(strays: [Dot], outline: [Dot], gap: Gap) -> Bool {
  every stray in strays {
    any dot in outline { squared_distance(stray, dot) <= gap.squared() }
  }
}

fn measure(stray: Dot, outline: [Dot]) -> Gap {
  proved require outline.size > 0
  claim result.stray == stray and outline.has(result.nearest)
  claim every dot in outline { squared_distance(stray, dot) >= result.squared() }

  nearest = outline.min_by(dot => squared_distance(stray, dot)) else panic("it isn't empty")
  Gap { stray, nearest }
}

fn widest(strays: [Dot], outline: [Dot]) -> Gap? {
  claim (result is none) == (strays.is_empty() or outline.is_empty())
  claim if result is some(gap) { is_measured(gap, strays, outline) }
  claim if result is some(gap) { are_within(strays, outline, gap) }

  if outline.is_empty() { return none }
  gaps = strays.map(stray => measure(stray, outline))
  gaps.max_by(gap => gap.squared())
}

// A figure's outline, and those of its dots that are outside the other figure.
pub data Tracing { outline: List<Dot>, strays: List<Dot> }

// A lump is coat where there should be none, and a hollow is the opposite.
pub type Difference = lump(Gap) | hollow(Gap)

pub fn Difference.gap(self) -> Gap {
  match self {
    :lump(gap) | :hollow(gap) => gap
  }
}

// It's a real gap, on the side that it says, and there's no wider one on either side.
pub spec fn is_greatest(found: Difference, coat: Tracing, figure: Tracing) -> Bool {
  is_real = match found {
    :lump(gap) => is_measured(gap, coat.strays, figure.outline)
    :hollow(gap) => is_measured(gap, figure.strays, coat.outline)
  }

  is_real
    and are_within(coat.strays, figure.outline, found.gap())
    and are_within(figure.strays, coat.outline, found.gap())
}

// The one place where the coat and the figure are furthest apart. A lump wins a tie.
pub fn greatest(coat: Tracing, figure: Tracing) -> Difference? {
  require coat.outline.size > 0 and figure.outline.size > 0
  claim (result is none) == (coat.strays.is_empty() and figure.strays.is_empty())
  claim if result is some(found) { is_greatest(found, coat, figure) }

  match (widest(coat.strays, figure.outline), widest(figure.strays, coat.outline)) {
    (some(lump), some(hollow)) if hollow.squared() > lump.squared() => Difference.hollow(hollow)
    (some(lump), _) => Difference.lump(lump)
    (none, some(hollow)) => Difference.hollow(hollow)
    (none, none) => none
  }
}
