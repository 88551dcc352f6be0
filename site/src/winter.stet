// The rules of one winter. The captain moves by day and the frost by night, and a convoy follows
// the captain's move on each sailing day.
import ./network { Channel, Place, harbor, has_set_width, place_count, wider_carries_it_too }
import ./passage { Approach, approach, is_in_reach, is_nearer_end, is_open_route, route }
import ./survey { Survey, old_bottleneck_limits_convoy }

pub const last_day = 12
pub const sailing_days = [4, 8, last_day]
pub const widening = 3
pub const widest_lockable = 2
pub const coal_per_winter = 6
pub const snaps_per_winter = 2

// There's no night after the last convoy.
pub const moves_per_winter = 2 * last_day - 1

pub type Role = captain | frost
pub type Deed = widen | narrow | lock

pub type Refusal =
  | winter_is_over
  | no_such_channel
  | locked
  | out_of_reach
  | cut_off
  | too_costly(cost: Int, coal: Int)
  | guarded
  | no_snap

// The choice of a channel, by its position. The frost may make it with a cold snap ready.
pub data Move { at: Int, is_snap: Bool }

pub fn Move.new(at: Int, is_snap: Bool = false) -> Move { Move { at, is_snap } }

pub type Winter {
  pub readonly channels: List<Channel>,
  pub readonly icebreaker: Place,
  pub readonly moves_made: Size,
  // The sizes of the convoys that have sailed, and a 0 for each that never will.
  pub readonly convoys: List<Int>,
  pub readonly survey: Survey,
  pub readonly has_supplies: Bool,
  // What the captain and the frost have left.
  pub readonly coal: Size,
  pub readonly snaps: Size,
}
  claim if @has_supplies { @coal <= 6 and @snaps <= 2 } else { @coal == 0 and @snaps == 0 }
  // The survey is never out of date, whoever reads it.
  claim @survey.describes(@channels)
  // The frost can never shut the icebreaker in.
  claim any channel in @channels { channel.touches(@icebreaker) and channel.width > 0 }
  // One convoy has sailed for each sailing day on which the captain has moved, so three in all.
  // Once no ship can get through, the rest have been counted too.
  claim @moves_made <= moves_per_winter
  claim @convoys.size == if @survey.ships == 0 { 3 } else { (@moves_made + 1) / 8 }

pub fn Winter.new(take channels: List<Channel>, has_supplies: Bool = false) -> Winter {
  require channels.any(channel => channel.touches(harbor) and channel.width > 0)
  claim result.channels == old channels and result.icebreaker == harbor and result.moves_made == 0
  claim result.day() == 1 and not result.is_over()
  claim result.has_supplies == has_supplies
  claim if has_supplies { result.coal == 6 and result.snaps == 2 }

  survey = Survey(channels)
  if survey.ships == 0 { panic("every chart starts with a lane to the sea") }
  coal: Size = if has_supplies { coal_per_winter } else { 0 }
  snaps: Size = if has_supplies { snaps_per_winter } else { 0 }
  Winter {
    channels,
    icebreaker: harbor,
    moves_made: 0,
    convoys: [],
    survey,
    has_supplies,
    coal,
    snaps,
  }
}

// Every lane is locked, and so no ship will ever get through.
pub fn Winter.is_iced_in(self) -> Bool { @survey.ships == 0 }

pub fn Winter.is_over(self) -> Bool {
  claim result == (@moves_made == 23 or @survey.ships == 0)
  claim result == (@convoys.size == 3)

  @moves_made == moves_per_winter or @is_iced_in()
}

pub fn Winter.day(self) -> Int { @moves_made / 2 + 1 }

pub fn Winter.turn(self) -> Role {
  if @moves_made % 2 == 0 { :captain } else { :frost }
}

pub fn Winter.is_last_night(self) -> Bool {
  claim result == (@day() == 11 and @turn() == :frost and not @is_over())

  @moves_made == moves_per_winter - 2 and not @is_iced_in()
}

pub fn Winter.total(self) -> Int { @convoys.sum() }

// The icebreaker's way to a channel. It burns a sack of coal for each step.
pub fn Winter.approach_to(self, channel: Channel) -> Approach {
  approach(@channels, @icebreaker, channel)
}

pub fn Winter.can_snap(self) -> Bool { @turn() == :frost and @snaps > 0 }

// Why the side whose turn it is can't make this move, or none if it can.
pub fn Winter.refusal(self, move: Move) -> Refusal? {
  if @is_over() { return :winter_is_over }
  if move.is_snap and not @can_snap() { return :no_snap }
  channel = @channels.get(move.at) else return :no_such_channel
  if channel.width == 0 { return :locked }
  match (@turn(), channel.touches(@icebreaker)) {
    (:captain, false) => @refusal_to_steam(channel)
    (:frost, true) => :guarded
    else => none
  }
}

fn Winter.refusal_to_steam(self, channel: Channel) -> Refusal? {
  if not @has_supplies { return :out_of_reach }
  cost = @approach_to(channel).steps
  if cost == place_count { return :cut_off }
  if cost > @coal { :too_costly(cost, @coal) } else { none }
}

pub fn Winter.allows(self, move: Move) -> Bool {
  // The captain has the open channels that there's coal enough to reach, and the frost has those
  // that aren't beside the icebreaker. A snap needs one to be left, and opens up no other channel.
  spec at = move.at
  spec is_open = 0 <= at < @channels.size and @channels[at].width > 0
  spec is_day = @moves_made % 2 == 0
  claim result
    == (not @is_over()
      and is_open
      and if is_day {
        not move.is_snap and is_in_reach(@channels, @icebreaker, @channels[at], @coal)
      } else {
        not @channels[at].touches(@icebreaker) and (@snaps > 0 or not move.is_snap)
      })

  @refusal(move) is none
}

pub fn Winter.allowed_moves(self) -> List<Move> {
  claim every move: Move { result.has(move) == @allows(move) }

  var moves = List<Move>()
  for at in 0..@channels.size {
    invariant every move: Move { moves.has(move) == (move.at < at and @allows(move)) }

    if not @allows(Move(at)) { continue }
    moves.push(Move(at))
    if @can_snap() { moves.push(Move(at, is_snap: true)) }
  }

  moves
}

// What choosing this channel would do to it.
pub fn Winter.deed(self, channel: Channel, is_snap: Bool) -> Deed {
  if @turn() == :captain { return :widen }
  if channel.width <= widest_lockable + (if is_snap { 1 } else { 0 }) { :lock } else { :narrow }
}

pub fn Winter.play(edit self, move: Move) {
  spec before = old self
  claim succeeds == before.allows(move)
  claim if fails { identical(self, before) } else { @follows(before, move) }

  // A night has the date of the day before it, and the next day begins once the frost has moved.
  claim @day() == before.day() + (if succeeds and before.turn() == :frost { 1 } else { 0 })

  // A lock is for good.
  claim every i, channel in before.channels {
    if channel.width == 0 { @channels[i].width == 0 }
  }

  // Neither side's move can ever help the other.
  claim if before.turn() == :captain {
    @survey.ships >= before.survey.ships
  } else {
    @survey.ships <= before.survey.ships
  }

  // The bottleneck is a true guide. Widening any other channel gains nothing, and whatever width
  // the frost takes from it costs as many ships.
  spec is_in_bottleneck = before.survey.bottleneck.has(move.at)
  claim if before.turn() == :captain and not is_in_bottleneck {
    @survey.ships == before.survey.ships
  }

  claim if before.turn() == :frost and is_in_bottleneck {
    before.survey.ships - @survey.ships >= before.channels[move.at].width - @channels[move.at].width
  }

  if @refusal(move) is some(refusal) { fail refusal }
  at = move.at
  is_sailing = @turn() == :captain and sailing_days.has(@day())

  // A snap is kept if the night would lock the channel anyway.
  if move.is_snap and @channels[at].width > widest_lockable { @snaps -= 1 }
  match @deed(@channels[at], move.is_snap) {
    :widen => {
      way = @approach_to(@channels[at])
      @coal -= way.steps
      @icebreaker = @channels[at].other_end(way.end)
      @channels[at].width += widening
    }
    :narrow => @channels[at].width -= if move.is_snap { 2 } else { 1 }
    :lock => @channels[at].width = 0
  }

  @survey = Survey(@channels)
  proof wider_carries_it_too(before.channels, @channels, before.survey.traffic, before.survey.ships)
  proof old_bottleneck_limits_convoy(before.channels, before.survey, @channels, @survey, at)
  @moves_made += 1
  if is_sailing { @convoys.push(@survey.ships) }
  if @survey.ships == 0 { @convoys.grow_by(sailing_days.size - @convoys.size, 0) }
}

// The winter as it would be after a move, or none if that isn't allowed.
pub fn Winter.after(self, move: Move) -> Winter? {
  claim if result is some(winter) { winter.follows(self, move) } else { not @allows(move) }

  var next = self
  next.play(move) catch _ { return none }
  next
}

// What a move does. `channel` is as it was before the move.
pub data Effect {
  day: Int,
  deed: Deed,
  channel: Channel,
  new_width: Int,
  old_ships: Int,
  new_ships: Int,
  coal_spent: Int,
  snaps_spent: Int,
  // The places that the icebreaker passed, from first to last. By night it stays at just one.
  route: List<Place>,
}

pub fn Winter.effect_of(self, move: Move) -> Effect? {
  claim (result is not none) == @allows(move)

  // A preview tells the truth about the move.
  claim if result is some(effect) and @after(move) returns some(winter) {
    effect.reports(self, winter, move.at)
  }

  next = try @after(move)
  channel = @channels[move.at]
  steamed: List<Place> = match @turn() {
    :captain => route(@channels, @icebreaker, channel.other_end(next.icebreaker))
    :frost => []
  }

  Effect {
    day: @day(),
    deed: @deed(channel, move.is_snap),
    channel,
    new_width: next.channels[move.at].width,
    old_ships: @survey.ships,
    new_ships: next.survey.ships,
    coal_spent: @coal - next.coal,
    snaps_spent: @snaps - next.snaps,
    route: steamed + [next.icebreaker],
  }
}

// Just this one move has been played, and a convoy has sailed after it if one was due. If it has
// locked the last lane, the convoys that were still to come count 0.
pub spec fn Winter.follows(self, before: Winter, move: Move) -> Bool {
  is_day = before.turn() == :captain
  is_sailing_day = before.day() is 4 | 8 | 12
  @moves_made == before.moves_made + 1
    and @has_supplies == before.has_supplies
    and (if is_day { has_sailed(before, self, move.at) } else { has_frozen(before, self, move) })
    and if is_day and is_sailing_day {
      @convoys == before.convoys + [Int(@survey.ships)]
    } else if @survey.ships == 0 {
      @convoys == (before.convoys + [0, 0, 0])[..3]
    } else {
      @convoys == before.convoys
    }
}

// Whether this is a true account of the move that led from one board to the other.
pub spec fn Effect.reports(self, before: Winter, after: Winter, at: Int) -> Bool {
  @day == before.day()
    and (@deed == :widen) == (@new_width > @channel.width)
    and (@deed == :lock) == (@new_width == 0)
    and before.channels.get(at) == @channel
    and at < after.channels.size
    and @new_width == after.channels[at].width
    and @old_ships == before.survey.ships
    and @new_ships == after.survey.ships
    and @coal_spent == before.coal - after.coal
    and @snaps_spent == before.snaps - after.snaps
    and @route.first() == before.icebreaker
    and @route.last() == after.icebreaker
    and @route.size == (if @deed == :widen { @coal_spent + 2 } else { 1 })
    and is_open_route(before.channels, @route)
}

// The icebreaker has steamed to the nearer end of an open channel, for a sack of coal a step. Then
// it has gone to the other end, and widened that one channel by 3.
spec fn has_sailed(before: Winter, after: Winter, at: Int) -> Bool {
  channel = before.channels.get(at) else return false
  near_end = channel.other_end(after.icebreaker)
  channel.width > 0
    and after.coal <= before.coal
    and after.snaps == before.snaps
    and is_nearer_end(
      before.channels,
      before.icebreaker,
      channel,
      near_end,
      before.coal - after.coal,
    )
    and channel.touches(after.icebreaker)
    and after.icebreaker != before.icebreaker
    and has_set_width(before.channels, after.channels, at, channel.width + 3)
}

// A night takes 1 from a channel's width, or all of it if it's narrow.
spec fn after_one_night(width: Int) -> Int {
  if width <= 2 { 0 } else { width - 1 }
}

// An open channel away from the icebreaker has had a night's frost. A snap has given it a second,
// and been spent, unless the first locked it.
spec fn has_frozen(before: Winter, after: Winter, move: Move) -> Bool {
  channel = before.channels.get(move.at) else return false
  once = after_one_night(channel.width)
  is_twice = move.is_snap and once > 0
  width = if is_twice { after_one_night(once) } else { once }
  channel.width > 0
    and not channel.touches(before.icebreaker)
    and after.icebreaker == before.icebreaker
    and after.coal == before.coal
    and after.snaps == before.snaps - (if is_twice { 1 } else { 0 })
    and has_set_width(before.channels, after.channels, move.at, width)
}
