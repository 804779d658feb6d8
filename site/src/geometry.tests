fn is_at(point: Point, x: F64, y: F64) -> Bool { point.distance_to(Point(x, y)) < 1e-9 }

const quarter_turn = Placement { origin: Point(10.0, 0.0), angle: 90.0, scale: 0.25 }

expect is_at(toward(90.0, 2.0), 2.0, 0.0)
expect Point(-1.0, 0.0).heading() == -90.0
expect is_at(quarter_turn.apply(Point(0.0, -8.0)), 12.0, 0.0)
expect is_at(quarter_turn.inverse().apply(Point(12.0, 0.0)), 0.0, -8.0)
expect is_at(quarter_turn.nest(quarter_turn).apply(Point(0.0, -8.0)), 10.0, 3.0)
