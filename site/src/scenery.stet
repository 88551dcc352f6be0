// The shapes of the coasts and of what stands on them. They keep clear of the channels, and have no
// part in the rules.
import math { tau }
import random { Rng }
import ./chart { Chart, chart_height, chart_width }
import ./lands { islands }
import ./network { harbor }
import ./point { Point, rounded }

// No coast comes closer than this to the middle of a channel.
pub const clearance = 24.0

// Even the tightest gap between channels has room for a rock of this size.
const least_radius = 6.0

pub type Kind = pine | peak | house | lighthouse
pub data Landmark { kind: Kind, spot: Point, size: F64 }
pub data Scenery { coasts: List<List<Point>>, landmarks: List<Landmark> }

pub fn Scenery.new(chart: Chart) -> Scenery {
  var rng = random.new(chart.number)
  shore = mainland_coast(chart)
  var coasts = islands(chart).map(land => island_coast(chart, land.center(chart)))
  coasts.push(shore)
  var landmarks = harbor_town(chart.spots[harbor])
  landmarks.push(Landmark { kind: :lighthouse, spot: shore[0].moved(1.5, 30.0), size: 1.0 })
  scatter(edit landmarks, :peak, 500, chart, coasts, edit rng)
  scatter(edit landmarks, :pine, 2200, chart, coasts, edit rng)
  Scenery { coasts, landmarks }
}

// A smooth, uneven number from 0 to 1.
pub fn roughness(at: Point) -> F64 {
  broad = (at.x * 0.043 + 2.0 * (at.y * 0.031).sin()).sin()
  fine = (at.y * 0.11 + 2.5 * (at.x * 0.083).sin()).sin()
  0.5 + 0.3 * broad + 0.2 * fine
}

// How far a point is beyond the ice that lines the channels.
fn depth_inland(chart: Chart, point: Point) -> F64 {
  var nearest = point.distance_to(chart.spots[harbor]) - 10.0
  for at in 0..chart.channels.size { nearest = min(nearest, chart.course(at).distance_to(point)) }
  nearest - clearance - 1.0 - 11.0 * roughness(point)
}

fn walk_to_coast(chart: Chart, start: Point, heading: F64) -> Point {
  var at = start
  for _ in 0..60 {
    depth = depth_inland(chart, at)
    if depth < 0.5 { break }
    at = at.moved(heading, 0.6 * depth)
  }

  at
}

fn island_coast(chart: Chart, center: Point) -> List<Point> {
  rays = 40
  limits = List.filled_by(rays, i => walk_to_coast(chart, center, tau * F64(i) / F64(rays)))

  // Each ray stops short if those beside it do, which wears down the corners.
  List.filled_by(rays, i => {
    nearby = List.filled_by(5, j => center.distance_to(limits[(i + j - 2).floor_mod(rays)]))
    reach = min(nearby[2], ((nearby.min() else 0.0) + nearby.sum() / 5.0) / 2.0)
    inlet = 9.0 * roughness(Point(limits[i].y * 1.7, limits[i].x * 1.7))
    center.moved(tau * F64(i) / F64(rays), max(reach - min(inlet, 0.15 * reach), least_radius))
  })
}

// The mainland wraps round the archipelago, from a cape in the southeast to one in the northeast.
fn mainland_coast(chart: Chart) -> List<Point> {
  middle = Point(chart_width / 2.0, chart_height / 2.0)
  mouth = 0.33
  bays = List.filled_by(121, i => {
    bearing = mouth + (tau - 2.0 * mouth) * F64(i) / 120.0
    limit = walk_to_coast(chart, middle.moved(bearing, 600.0), bearing + tau / 2.0)

    // The bays die away toward the harbor, where the town needs the room.
    bay = roughness(Point(bearing * 260.0, bearing * 120.0 + F64(chart.number)))
    limit.moved(bearing, 75.0 * bay * bay * min(bearing.sin().abs() * 1.5, 0.7))
  })

  var coast = rounded(bays)
  (north_edge, south_edge) = (Point(935.0, -20.0), Point(935.0, chart_height + 20.0))
  coast.append(rough_line(coast[coast.size - 1], north_edge))
  coast.extend([Point(-20.0, north_edge.y), Point(-20.0, south_edge.y)])
  coast.append(rough_line(coast[0], south_edge).reversed())
  coast
}

fn rough_line(from: Point, to: Point) -> List<Point> {
  List.filled_by(12, i => {
    point = from.toward(to, F64(i + 1) / 12.0)
    point.moved(0.0, 26.0 * roughness(point))
  })
}

fn harbor_town(quay: Point) -> List<Landmark> {
  List.filled_by(9, i => {
    spot = quay.moved(1.5 + 0.41 * F64(i), if i % 2 == 0 { 74.0 } else { 58.0 })
    Landmark { kind: :house, spot, size: 0.9 + 0.1 * F64(i % 3) }
  })
}

// Tries random spots, and uses those that are on land and have room. Pines grow in groves.
fn scatter(
  edit landmarks: List<Landmark>,
  kind: Kind,
  tries: Int,
  chart: Chart,
  coasts: [List<Point>],
  edit rng: Rng,
) {
  for _ in 0..tries {
    spot = Point(rng.float() * 880.0, rng.float() * chart_height)
    if kind == :pine and roughness(Point(spot.y * 0.5, spot.x * 0.4)) < 0.38 { continue }
    depth = depth_inland(chart, spot)
    size = 0.7 + 0.5 * rng.float() + if kind == :peak { min(depth / 130.0, 1.0) } else { 0.0 }
    landmark = Landmark { kind, spot, size }
    if depth < 0.0 or landmarks.any(other => other.crowds(landmark)) { continue }
    coast = coasts.first_where(it => encloses(it, spot)) else continue
    if coast.all(point => point.distance_to(spot) > landmark.radius() + 5.0) {
      landmarks.push(landmark)
    }
  }
}

fn Landmark.radius(self) -> F64 {
  @size * if @kind == :pine { 5.0 } else { 17.0 }
}

fn Landmark.crowds(self, other: Landmark) -> Bool {
  @spot.distance_to(other.spot) < @radius() + other.radius()
}

// A point is inside an outline if a ray from it crosses that an odd number of times.
fn encloses(outline: [Point], point: Point) -> Bool {
  var is_inside = false
  for i, from in outline {
    to = outline[(i + 1) % outline.size]
    if (from.y > point.y) == (to.y > point.y) { continue }
    if from.toward(to, (point.y - from.y) / (to.y - from.y)).x > point.x {
      is_inside = not is_inside
    }
  }

  is_inside
}
