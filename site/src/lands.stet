// The land between the channels. A bottleneck is drawn as a line that hops over it, from the north
// shore to the south one.
import math { tau }
import ./chart { Chart, ranks }
import ./network { Channel, Place, harbor, sea }
import ./point { Point }

// A piece of land is known by the places that lie round it.
pub data Land { corners: List<Place> }

const north_shore = Land { corners: ranks.map(rank => rank[0]) }
const south_shore = Land { corners: ranks.map(rank => rank[rank.size - 1]) }

pub fn Land.center(self, chart: Chart) -> Point {
  count = F64(@corners.size)
  Point(
    @corners.sum(place => chart.spots[place].x) / count,
    @corners.sum(place => chart.spots[place].y) / count,
  )
}

fn Land.borders(self, channel: Channel) -> Bool {
  @corners.has(channel.from) and @corners.has(channel.to)
}

pub fn islands(chart: Chart) -> List<Land> {
  var found = List<Land>()
  for channel in chart.channels {
    land = sail_round(chart, channel)
    is_mainland = land.corners.has(harbor) and land.corners.has(sea)
    if not is_mainland and not found.has(land) { found.push(land) }
  }

  found
}

// Taking the sharpest turn to the same side at every place leads round one piece of land.
fn sail_round(chart: Chart, first: Channel) -> Land {
  var corners: List<Place> = [first.from]
  var at = first.to
  while at != first.from {
    came_from = corners[corners.size - 1]
    corners.push(at)
    at = sharpest_turn(chart, came_from, at)
  }

  Land { corners: corners.sorted() }
}

fn sharpest_turn(chart: Chart, came_from: Place, at: Place) -> Place {
  here = chart.spots[at]
  astern = here.heading_to(chart.spots[came_from])
  ahead = chart.channels.filter(channel => channel.touches(at) and not channel.touches(came_from))
  places = ahead.map(channel => channel.other_end(at))
  places.min_by(place => (here.heading_to(chart.spots[place]) - astern + tau) % tau) else came_from
}

// A line from shore to shore, which crosses only channels that lead out of `is_inside`.
pub fn dividing_line(chart: Chart, is_inside: [Bool]) -> List<Point> {
  var unvisited = islands(chart) + [south_shore]
  var trails: List<(Land, List<Point>)> = [(north_shore, [])]
  while trails.pop() is some((land, trail)) {
    for at, channel in chart.channels {
      if not channel.crosses(is_inside) or not land.borders(channel) { continue }
      position = unvisited.find_where(other => other.borders(channel)) else continue
      next = unvisited.remove(position)
      ford = chart.course(at).middle()
      longer = match trail.last() {
        some(last) => trail + bend(last, land.center(chart), ford)
        none => [Point(ford.x, ford.y - inland), ford].list()
      }

      if next == south_shore { return longer + [Point(ford.x, ford.y + inland)] }
      trails.push((next, longer))
    }
  }

  panic("a divide has to reach both shores")
}

// How far the line runs on, beyond the first and the last of its channels.
const inland = 66.0

// The points after `from` on a curve that's pulled close to `center`.
fn bend(from: Point, center: Point, to: Point) -> List<Point> {
  (entry, exit) = (from.toward(center, 0.3), to.toward(center, 0.3))
  curve = List.filled_by(9, i => {
    share = F64(i) / 8.0
    entry.toward(center, share).toward(center.toward(exit, share), share)
  })

  curve + [to]
}
