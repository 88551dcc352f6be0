// Makes up an archipelago from a number. Its pools stand in four ranks, each from north to south,
// between the harbor in the west and the sea in the east.
import random { Rng }
import ./lands { has_room_for_islands }
import ./network { Channel, Place, harbor, sea }
import ./point { Point, Segment }
import ./survey { Survey }

pub const chart_width = 1000.0
pub const chart_height = 660.0
pub const chart_count = 9999
const smallest_first_convoy = 11

pub const ranks: List<List<Place>> = [
  [harbor],
  [2, 3, 4],
  [5, 6, 7, 8],
  [9, 10, 11, 12],
  [13, 14, 15],
  [sea],
]

pub const place_names: List<Text> = [
  "Harbor", "Sea", "Auk", "Bear", "Cod", "Dunlin", "Eider", "Fox",
  "Gull", "Hare", "Ivory", "Jaeger", "Krill", "Loon", "Mink", "Narwhal",
]

pub type ChartNumber = Int where 1 <= it <= chart_count, "Choose a chart from 1 to 9999."

// `spots` has the position of each place, and `channels` have the widths that a winter starts with.
pub data Chart { number: ChartNumber, spots: List<Point>, channels: List<Channel> }

pub fn Chart.new(number: ChartNumber) -> Chart {
  var rng = random.new(number)
  loop {
    spots = scatter_places(edit rng)
    chart = Chart { number, spots, channels: dig_channels(edit rng) }
    is_open = Survey(chart.channels).ships >= smallest_first_convoy
    if is_open and has_room_for_islands(chart) { return chart }
  }
}

pub fn Chart.course(self, at: Int) -> Segment { @course_of(@channels[at]) }

pub fn Chart.course_of(self, channel: Channel) -> Segment {
  Segment { from: @spots[channel.from], to: @spots[channel.to] }
}

// The channel that a click at this point is meant for. In a pool, there's no telling.
pub fn Chart.channel_near(self, point: Point) -> Int? {
  reach = 24.0
  if @spots.any(spot => spot.distance_to(point) < reach) { return none }
  distances = List.filled_by(@channels.size, at => @course(at).distance_to(point))
  least = try distances.min()
  if least < reach { distances.find(least) } else { none }
}

pub fn channel_name(channel: Channel) -> Text {
  "{place_names[channel.from]}–{place_names[channel.to]}"
}

fn scatter_places(edit rng: Rng) -> List<Point> {
  middle = chart_height / 2.0
  var spots: List<Point> = [Point(88.0, middle), Point(918.0, middle)]
  for column, rank in ranks[1..ranks.size - 1] {
    spacing = if rank.size == 3 { 185.0 } else { 164.0 }
    for row in 0..rank.size {
      x = 245.0 + 172.0 * F64(column)
      y = middle + spacing * (F64(row) - F64(rank.size - 1) / 2.0)
      spots.push(Point(x + F64(rng.between(-20, 20)), y + F64(rng.between(-15, 15))))
    }
  }

  spots
}

fn dig_channels(edit rng: Rng) -> List<Channel> {
  var channels = List<Channel>()

  // Every other rank lacks one of its crossings, which leaves room for a long island.
  parity = rng.below(2)
  for column in 1..ranks.size {
    rank = ranks[column]
    channels.append(join_ranks(ranks[column - 1], rank, edit rng))
    missing = if column % 2 == parity { rng.below(rank.size) } else { 0 }
    for row in 1..rank.size {
      if row == missing { continue }
      channels.push(Channel { from: rank[row - 1], to: rank[row], width: rng.between(2, 4) })
    }
  }

  channels
}

// Joins two ranks from north to south, so that no channels cross and no place is left out. Any two
// ranks get about the same width between them, which keeps the bottleneck on the move.
fn join_ranks(west: [Place], east: [Place], edit rng: Rng) -> List<Channel> {
  var channels = List<Channel>()
  var left = 0, right = 0
  while left < west.size {
    channels.push(Channel { from: west[left], to: east[right], width: 2 })
    (west_to_go, east_to_go) = (west.size - left, east.size - right)
    forks = west_to_go != east_to_go and rng.below(min(west_to_go, east_to_go)) == 0
    if not forks or west_to_go > east_to_go { left += 1 }
    if not forks or east_to_go > west_to_go { right += 1 }
  }

  for _ in 2 * channels.size..rng.between(13, 15) { channels[rng.below(channels.size)].width += 1 }
  channels
}
