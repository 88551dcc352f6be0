// Turns a convoy's traffic into a route for each ship, and says where they are as they sail.
import ./chart { Chart }
import ./network { Channel, Place, harbor, sea }
import ./point { Point, Segment, rounded }
import ./survey { Survey }

const ship_speed = 320.0
const seconds_between_ships = 0.16

// The places that each ship passes, from the harbor to the sea.
fn routes(channels: [Channel], survey: Survey) -> List<List<Place>> {
  var traffic = copy survey.traffic
  List.filled_by(survey.ships, _ => take_route(channels, edit traffic))
}

// Follows the traffic to the sea, and takes one ship out of it.
fn take_route(channels: [Channel], edit traffic: List<Int>) -> List<Place> {
  var route: List<Place> = [harbor]
  while not route.has(sea) {
    next = take_exit(channels, edit traffic, route[route.size - 1])

    // Traffic may go round an island and come back, which no ship needs to do.
    if route.find(next) is some(visit) { route.truncate(visit) }
    route.push(next)
  }

  route
}

fn take_exit(channels: [Channel], edit traffic: List<Int>, place: Place) -> Place {
  for at, channel in channels {
    direction = if channel.from == place { 1 } else { -1 }
    if channel.touches(place) and traffic[at] * direction > 0 {
      traffic[at] -= direction
      return channel.other_end(place)
    }
  }

  panic("in a convoy, every ship that enters a place leaves it")
}

pub data Ship { spot: Point, heading: F64 }
pub type Voyage { tracks: List<List<Segment>> }

pub fn Voyage.new(chart: Chart, survey: Survey) -> Voyage {
  var tracks = List<List<Segment>>()
  for number, route in routes(chart.channels, survey) {
    horizon = chart.spots[sea].moved(0.2 * F64(number % 5 - 2), 140.0)
    line = rounded(route.map(place => chart.spots[place]) + [horizon], share: 0.12)
    tracks.push(List.filled_by(line.size - 1, i => Segment { from: line[i], to: line[i + 1] }))
  }

  Voyage { tracks }
}

// How long it takes for the last ship to sail out of sight. Even an empty convoy gets a pause.
pub fn Voyage.duration(self) -> Duration {
  var seconds = 2.0
  for number, track in @tracks {
    seconds = max(seconds, departure(number) + track.sum(leg => leg.length()) / ship_speed)
  }

  Duration.from_ms((seconds * 1000.0).ceil().to_int_clamped(0, 60_000))
}

// The ships that are under way, this long after the first one left.
pub fn Voyage.ships_at(self, seconds: F64) -> List<Ship> {
  var ships = List<Ship>()
  for number, track in @tracks {
    if ship_on(track, (seconds - departure(number)) * ship_speed) is some(ship) { ships.push(ship) }
  }

  ships
}

fn departure(number: Int) -> F64 { seconds_between_ships * F64(number) }

fn ship_on(track: [Segment], distance: F64) -> Ship? {
  if distance < 0.0 { return none }
  var left = distance
  for leg in track {
    if left < leg.length() {
      return Ship { spot: leg.at(left / leg.length()), heading: leg.heading() }
    }

    left -= leg.length()
  }

  none
}
