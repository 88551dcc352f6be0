test "the distance to a segment is to its nearest point, which may be an end" {
  segment = Segment { from: Point(0.0, 0.0), to: Point(10.0, 0.0) }
  expect segment.distance_to(Point(4.0, -2.0)) == 2.0
  expect segment.distance_to(Point(13.0, 4.0)) == 5.0
}
