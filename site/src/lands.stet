// The land between the channels. A bottleneck is drawn as a line that hops over it, from the north
// shore to the south one.
import math { tau }
import ./chart { Chart, ranks }
import ./network { Channel, Place, harbor, sea }
import ./point { Point, Segment, rounded }

const least_island_room = 31.0

// A piece of land is known by the places that lie round it.
pub data Land { corners: List<Place> }

const north_shore = Land { corners: ranks.map(rank => rank[0]) }
const south_shore = Land { corners: ranks.map(rank => rank[rank.size - 1]) }

pub fn Land.center(self, chart: Chart) -> Point {
  count = F64(@corners.size)
  Point(
    @corners.sum(place => chart.spots[place].x) / count,
    @corners.sum(place => chart.spots[place].y) / count,
  )
}

fn Land.borders(self, channel: Channel) -> Bool {
  @corners.has(channel.from) and @corners.has(channel.to)
}

pub fn islands(chart: Chart) -> List<Land> {
  var found = List<Land>()
  for channel in chart.channels {
    land = sail_round(chart, channel)
    is_mainland = land.corners.has(harbor) and land.corners.has(sea)
    if not is_mainland and not found.has(land) { found.push(land) }
  }

  found
}

// A gap that's very thin or bent has no room at its center, which is where its island grows from.
pub fn has_room_for_islands(chart: Chart) -> Bool {
  centers = islands(chart).map(land => land.center(chart))
  for at in 0..chart.channels.size {
    if centers.any(center => chart.course(at).distance_to(center) < least_island_room) {
      return false
    }
  }

  true
}

// Taking the sharpest turn to the same side at every place leads round one piece of land.
fn sail_round(chart: Chart, first: Channel) -> Land {
  var corners: List<Place> = [first.from]
  var at = first.to
  while at != first.from {
    came_from = corners[corners.size - 1]
    corners.push(at)
    at = sharpest_turn(chart, came_from, at)
  }

  Land { corners: corners.sorted() }
}

fn sharpest_turn(chart: Chart, came_from: Place, at: Place) -> Place {
  here = chart.spots[at]
  astern = here.heading_to(chart.spots[came_from])
  ahead = chart.channels.filter(channel => channel.touches(at) and not channel.touches(came_from))
  places = ahead.map(channel => channel.other_end(at))
  places.min_by(place => (here.heading_to(chart.spots[place]) - astern + tau) % tau) else came_from
}

// A line from shore to shore, which crosses only channels that lead out of `is_inside`.
pub fn dividing_line(chart: Chart, is_inside: [Bool]) -> List<Point> {
  var unvisited = islands(chart) + [south_shore]
  var trails: List<(Land, List<Point>)> = [(north_shore, [])]
  while trails.pop() is some((land, trail)) {
    for at, channel in chart.channels {
      if not channel.crosses(is_inside) or not land.borders(channel) { continue }
      position = unvisited.find_where(other => other.borders(channel)) else continue
      next = unvisited.remove(position)
      longer = trail + ford(chart, at, land)
      if next == south_shore { return rounded(run_ashore(longer)) }
      trails.push((next, longer + [next.center(chart)]))
    }
  }

  panic("a divide has to reach both shores")
}

// Two points that lead squarely over the middle of a channel, from one land to the next.
fn ford(chart: Chart, at: Int, from: Land) -> List<Point> {
  course = chart.course(at)
  abeam = course.heading() + tau / 4.0
  sides = [course.middle().moved(abeam, 22.0), course.middle().moved(abeam, -22.0)]
  if from == north_shore { return sides.sorted_by(side => side.y) }
  sides.sorted_by(side => side.distance_to(from.center(chart)))
}

// Carries both ends of a line on, over the ice along the mainland.
fn run_ashore(line: [Point]) -> List<Point> {
  last = line.size - 1
  [line[1].toward(line[0], 2.0)] + line[1..last] + [line[last - 1].toward(line[last], 2.0)]
}
