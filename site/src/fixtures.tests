// The charts, winters and moves that tests share. What needs a browser is in page_helpers.tests.
// Whatever a helper sets up has supplies, unless its name or the test says otherwise.
import random
import ./chart { Chart, ChartNumber, channel_name, chart_count }
import ./game { Setup, Step }
import ./network { Channel, harbor, sea }
import ./opponent { Skill, choose }
import ./point { Point, Segment }
import ./winter { Move, Winter }

// There are few enough to try them all, and a fault may show on just one.
pub fn all_charts() -> List<Chart> { List.filled_by(chart_count, i => Chart(i + 1)) }

// Whether two segments cross, other than at their ends.
pub fn intersect(a: Segment, b: Segment) -> Bool {
  side(a, b.from) * side(a, b.to) < 0.0 and side(b, a.from) * side(b, a.to) < 0.0
}

fn side(line: Segment, point: Point) -> F64 {
  (line.to.x - line.from.x) * (point.y - line.from.y)
    - (line.to.y - line.from.y) * (point.x - line.from.x)
}

pub fn friends_on(chart: ChartNumber, has_supplies: Bool = true) -> Setup {
  Setup { chart, computer: none, has_supplies }
}

// The position of the channel with this name, such as "Harbor–Auk".
pub fn channel_named(channels: [Channel], name: Str) -> Int {
  channels.map(channel_name).find(name) else panic("there's no such channel")
}

// The steps that choose these channels in turn.
pub fn steps_on(number: ChartNumber, names: [Str]) -> List<Step> {
  channels = Chart(number).channels
  names.map(name => Step.choose(channel_named(channels, name)))
}

// A chart's winter after these channels have been chosen. It fails at a move that's refused.
pub fn winter_after(number: ChartNumber, names: [Str], has_supplies: Bool = true) -> Winter {
  var winter = Winter(Chart(number).channels, has_supplies: has_supplies)
  for name in names { winter.play(Move(channel_named(winter.channels, name))) }
  winter
}

// The captain sails Harbor–Bear before each of these nights.
pub fn shuttling(nights: [Str]) -> List<Str> { nights.flat_map(night => ["Harbor–Bear", night]) }

// A winter on chart 11, up to its last night. The icebreaker is then at the sea.
pub const voyage_to_sea: List<Str> = [
  "Harbor–Auk", "Eider–Ivory", "Auk–Dunlin", "Hare–Loon", "Dunlin–Eider", "Gull–Krill",
  "Eider–Ivory", "Mink–Narwhal", "Ivory–Mink", "Gull–Krill", "Ivory–Mink", "Fox–Jaeger",
  "Eider–Ivory", "Fox–Jaeger", "Eider–Ivory", "Loon–Mink", "Ivory–Mink", "Narwhal–Sea",
  "Loon–Mink", "Narwhal–Sea", "Loon–Sea",
]

// A winter on chart 9, up to its last night.
pub const voyage_by_gull: List<Str> = [
  "Harbor–Cod", "Dunlin–Hare", "Cod–Gull", "Dunlin–Hare", "Gull–Krill", "Fox–Jaeger",
  "Krill–Narwhal", "Fox–Jaeger", "Krill–Narwhal", "Eider–Ivory", "Gull–Krill", "Eider–Ivory",
  "Gull–Krill", "Eider–Ivory", "Krill–Narwhal", "Eider–Ivory", "Krill–Narwhal", "Fox–Gull",
  "Gull–Krill", "Bear–Cod", "Fox–Gull",
]

// A winter on chart 1, up to its last night, in which neither side spends anything.
pub const hoarding_winter: List<Str> = shuttling([
  "Mink–Sea", "Mink–Sea", "Mink–Sea", "Mink–Sea", "Fox–Jaeger",
  "Fox–Jaeger", "Fox–Jaeger", "Fox–Jaeger", "Krill–Narwhal", "Krill–Narwhal",
]) + ["Harbor–Bear"]

// Two lanes lead from the harbor to the sea, by pools 2 and 3, and the last channel joins those.
// There are no supplies. It fails at a move that's refused.
pub fn two_lanes_after(moves: [Int]) -> Winter {
  var winter = Winter([
    Channel { from: harbor, to: 2, width: 2 },
    Channel { from: harbor, to: 3, width: 30 },
    Channel { from: 2, to: sea, width: 30 },
    Channel { from: 3, to: sea, width: 3 },
    Channel { from: 2, to: 3, width: 1 },
  ])
  for at in moves { winter.play(Move(at)) }
  winter
}

// How many sacks or snaps a move spends.
pub fn spent(winter: Winter, move: Move) -> Int {
  next = winter.after(move) else panic("that move isn't allowed")
  winter.coal + winter.snaps - next.coal - next.snaps
}

pub fn free_moves(winter: Winter) -> List<Move> {
  winter.allowed_moves().filter(move => not move.is_snap and spent(winter, move) == 0)
}

// Every board of a winter, from the first to the last. The captain wanders at random, as a beginner
// might. The frost is the computer, or else moves at random too.
pub fn wandering_winter(
  number: ChartNumber,
  seed: u32,
  frost: Skill?,
  has_supplies: Bool = true,
) -> List<Winter> {
  var winter = Winter(Chart(number).channels, has_supplies: has_supplies)
  var rng = random.new(seed)
  var boards: List<Winter> = [winter]
  while not winter.is_over() {
    move = match (winter.turn(), frost) {
      (:frost, some(skill)) => choose(winter, skill)
      // Most moves would spend something, and then no supplies would last until late in the winter.
      _ if has_supplies and rng.below(6) > 0 => rng.choice(free_moves(winter))
      else => rng.choice(winter.allowed_moves())
    }

    winter.play(move else panic("there's always a move"))
    boards.push(winter)
  }

  boards
}

// A winter without supplies in which the deckhand locks every lane, as on the first three charts.
pub fn icebound_winter(number: ChartNumber) -> List<Winter> {
  boards = wandering_winter(number, u32(number), :deckhand, has_supplies: false)
  expect boards.last()?.survey.ships == 0
  boards
}
