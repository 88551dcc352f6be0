// Points and straight lines on the chart. A heading is in radians.

pub data Point { x: F64, y: F64 }

pub fn Point.new(x: F64, y: F64) -> Point { Point { x, y } }

pub fn Point.distance_to(self, other: Point) -> F64 { (other.x - @x).hypot(other.y - @y) }

pub fn Point.heading_to(self, other: Point) -> F64 { (other.y - @y).atan2(other.x - @x) }

pub fn Point.moved(self, heading: F64, distance: F64) -> Point {
  Point(@x + heading.cos() * distance, @y + heading.sin() * distance)
}

// The point that's this share of the way to `other`.
pub fn Point.toward(self, other: Point, share: F64) -> Point {
  Point(@x + (other.x - @x) * share, @y + (other.y - @y) * share)
}

pub data Segment { from: Point, to: Point }

pub fn Segment.at(self, share: F64) -> Point { @from.toward(@to, share) }

pub fn Segment.middle(self) -> Point { @at(0.5) }

pub fn Segment.length(self) -> F64 { @from.distance_to(@to) }

pub fn Segment.heading(self) -> F64 { @from.heading_to(@to) }

pub fn Segment.distance_to(self, point: Point) -> F64 {
  (dx, dy) = (@to.x - @from.x, @to.y - @from.y)
  share = ((point.x - @from.x) * dx + (point.y - @from.y) * dy) / (dx * dx + dy * dy)
  point.distance_to(@at(share.clamp(0.0, 1.0)))
}

// Rounds a line's corners by cutting them off twice over, beginning with this share of each side.
// Its two ends stay where they are.
pub fn rounded(line: [Point], share: F64 = 0.25) -> List<Point> {
  cut_corners(cut_corners(line, share), 0.25)
}

fn cut_corners(line: [Point], share: F64) -> List<Point> {
  var cut: List<Point> = [line[0]]
  for i in 1..line.size - 1 {
    cut.extend([line[i].toward(line[i - 1], share), line[i].toward(line[i + 1], share)])
  }

  cut + [line[line.size - 1]]
}
