// The picture follows the board a moment behind it, so that each change can be seen happening.
import math { pi, tau }
import ./game { Game }
import ./passage { are_joined }
import ./point { Point, Segment }

const icebreaker_speed = 260.0

// How long it takes to steam through a channel without breaking any ice.
pub const steaming_time = 400ms

pub data Motion {
  widths: List<F64>,
  icebreaker: Point,
  heading: F64 = 0.0,
  // This goes from 0 by day to 1 on the frost's turn.
  darkness: F64,
  seconds: F64 = 0.0,
}

// The picture once it has caught up.
pub fn at_rest(game: Game, is_night: Bool) -> Motion {
  Motion {
    widths: game.winter.channels.map(channel => F64(channel.width)),
    icebreaker: game.chart.spots[game.winter.icebreaker],
    darkness: if is_night { 1.0 } else { 0.0 },
  }
}

pub fn Motion.follow(edit self, game: Game, is_night: Bool, seconds: F64) {
  goal = at_rest(game, is_night)
  @seconds += seconds
  @darkness = step_toward(@darkness, goal.darkness, 1.6 * seconds)
  if @widths.size != goal.widths.size { @widths = goal.widths }
  for at, width in goal.widths {
    @widths[at] =
      step_toward(@widths[at], width, seconds * (3.0 + 2.0 * (width - @widths[at]).abs()))
  }

  // A new winter's icebreaker starts in the harbor, facing the sea.
  if game.winter.moves_made == 0 { (@icebreaker, @heading) = (goal.icebreaker, goal.heading) }
  if leg_of_route(@icebreaker, game) is some(leg) and leg.to != goal.icebreaker {
    @sail_toward(leg.to, leg.length() * 1000.0 / F64(steaming_time.ms()), seconds)
  } else if has_channel_to_berth(@icebreaker, game) {
    @sail_toward(goal.icebreaker, icebreaker_speed, seconds)
  } else {
    @icebreaker = goal.icebreaker
  }
}

// The furthest leg of the captain's latest route that this spot is on. The frost may have locked
// the route since, and then only the legs beyond the lock count.
fn leg_of_route(spot: Point, game: Game) -> Segment? {
  route = (try game.log.last_where(entry => entry.deed == :widen)).route
  for i in reverse 1..route.size {
    if not are_joined(game.winter.channels, route[i - 1], route[i]) { break }
    leg = Segment { from: game.chart.spots[route[i - 1]], to: game.chart.spots[route[i]] }
    if leg.distance_to(spot) < 1.0 { return leg }
  }

  none
}

// Whether this spot is on an open channel that leads to the icebreaker's place on the board.
fn has_channel_to_berth(spot: Point, game: Game) -> Bool {
  for at, channel in game.winter.channels {
    leads_there = channel.width > 0 and channel.touches(game.winter.icebreaker)
    if leads_there and game.chart.course(at).distance_to(spot) < 1.0 { return true }
  }

  false
}

fn Motion.sail_toward(edit self, berth: Point, speed: F64, seconds: F64) {
  distance = @icebreaker.distance_to(berth)
  if distance < 0.01 { return }
  turn = (@icebreaker.heading_to(berth) - @heading + 2.0 * tau + pi) % tau - pi
  @heading = (@heading + step_toward(0.0, turn, 14.0 * seconds)) % tau
  @icebreaker = @icebreaker.toward(berth, min(speed * seconds / distance, 1.0))
}

fn step_toward(value: F64, goal: F64, step: F64) -> F64 { goal.clamp(value - step, value + step) }
