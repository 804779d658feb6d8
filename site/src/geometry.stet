// Points, and the placements that put one drawing inside another.

// y points down, as it does in SVG.
pub data Point { x: F64 = 0.0, y: F64 = 0.0 }
pub Point is vector

pub fn Point.new(x: F64, y: F64) -> Point { Point { x, y } }

pub fn Point.length(self) -> F64 { (@x * @x + @y * @y).sqrt() }
pub fn Point.distance_to(self, other: Point) -> F64 { (other - self).length() }
pub fn Point.with_length(self, length: F64) -> Point { self * (length / @length()) }

// Angles are in degrees, clockwise from straight up.
pub fn Point.heading(self) -> F64 { @x.atan2(-@y).to_degrees() }

pub fn Point.turned(self, angle: F64) -> Point {
  (sin, cos) = (angle.to_radians().sin(), angle.to_radians().cos())
  Point(@x * cos - @y * sin, @x * sin + @y * cos)
}

pub fn Point.svg(self) -> Text { "{@x.round_to(2)} {@y.round_to(2)}" }

pub fn toward(angle: F64, length: F64) -> Point { Point(0.0, -length).turned(angle) }

// A quadratic Bézier curve.
pub data Curve { start: Point, bend: Point, end: Point }

pub fn Curve.at(self, share: F64) -> Point {
  rest = 1.0 - share
  @start * (rest * rest) + @bend * (2.0 * rest * share) + @end * (share * share)
}

// Places a drawing on the curve, with its top pointing along it.
pub fn Curve.placement_at(self, share: F64) -> Placement {
  direction = (@bend - @start) * (1.0 - share) + (@end - @bend) * share
  Placement { origin: @at(share), angle: direction.heading() }
}

pub fn Curve.svg(self) -> Text { "M {@start.svg()} Q {@bend.svg()} {@end.svg()}" }

// A drawing is scaled and turned about its own origin, which is then put at `origin`.
pub data Placement { origin: Point = Point {}, angle: F64 = 0.0, scale: F64 = 1.0 }

pub fn Placement.apply(self, point: Point) -> Point { @origin + point.turned(@angle) * @scale }

// Where a drawing ends up if it's placed by `inner` within the one that this places.
pub fn Placement.nest(self, inner: Placement) -> Placement {
  Placement {
    origin: @apply(inner.origin),
    angle: @angle + inner.angle,
    scale: @scale * inner.scale,
  }
}

pub fn Placement.inverse(self) -> Placement {
  Placement { origin: @origin.turned(-@angle) / -@scale, angle: -@angle, scale: 1.0 / @scale }
}

pub fn Placement.svg(self) -> Text {
  "translate({@origin.svg()}) rotate({@angle.round_to(3)}) scale({@scale.round_to(4)})"
}
