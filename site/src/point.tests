// Whether two segments cross, other than at their ends.
pub fn intersect(a: Segment, b: Segment) -> Bool {
  side(a, b.from) * side(a, b.to) < 0.0 and side(b, a.from) * side(b, a.to) < 0.0
}

fn side(line: Segment, point: Point) -> F64 {
  (line.to.x - line.from.x) * (point.y - line.from.y)
    - (line.to.y - line.from.y) * (point.x - line.from.x)
}

test "the distance to a segment is to its nearest point, which may be an end" {
  segment = Segment { from: Point(0.0, 0.0), to: Point(10.0, 0.0) }
  expect segment.distance_to(Point(4.0, -2.0)) == 2.0
  expect segment.distance_to(Point(13.0, 4.0)) == 5.0
}
