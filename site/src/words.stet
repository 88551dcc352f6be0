// What the page says about the game.
import ./chart { channel_name }
import ./game { Game, Player, Setup }
import ./network { Channel }
import ./winter { Effect, Refusal, Role, last_day, widening }

pub fn refusal(reason: Refusal) -> Text {
  match reason {
    :winter_is_over => "This winter is over."
    :no_such_channel => "There's no channel there."
    :locked => "That channel is locked for good."
    :out_of_reach => "The icebreaker can only sail a channel that's beside it."
    :cut_off => "Locks have cut that channel off from the icebreaker."
    :too_costly(cost, 0) => "That channel would cost {sacks(cost)} of coal, and there's none left."
    :too_costly(cost, coal) =>
      "That channel would cost {sacks(cost)} of coal, with only {coal} left."
    :no_snap => "There's no cold snap to use."
    :guarded => "The frost can't touch a channel that's beside the icebreaker."
  }
}

pub fn player_name(setup: Setup, player: Player) -> Text {
  match (setup.computer, player) {
    (some(_), :one) => "You"
    (some(skill), :two) => skill.title
    (none, :one) => "Player 1"
    (none, :two) => "Player 2"
  }
}

pub fn turn(setup: Setup, player: Player, role: Role) -> Text {
  if setup.computer is not none and player == :one { return "Your move, as {role.name}" }
  "{player_name(setup, player)}'s move, as {role.name}"
}

type Instruction = sail | steam | freeze | snap

table wording(instruction: Instruction) -> Text {
  :sail   => "Pick a red number to sail that channel. It gets {widening} wider."
  :steam  => "Pick a number to widen by {widening}. Red ones are free, and pink tags cost coal."
  :freeze => "Pick a blue number to narrow it by 1. A square one gets locked."
  :snap   => "A snap is ready. A blue number loses 2, and a square one gets locked."
}

pub fn instruction(game: Game, is_snap_ready: Bool) -> Text {
  if game.awaits_computer() { return "Studying the bottleneck…" }
  match game.winter.turn() {
    :captain => wording(if game.winter.coal > 0 { :steam } else { :sail })
    :frost => wording(if is_snap_ready { :snap } else { :freeze })
  }
}

pub fn channel_label(channel: Channel, cost: Int = 0, change: Int? = none) -> Text {
  state = if channel.width == 0 { "locked" } else { "width {channel.width}" }
  price = if cost > 0 { ", costs {sacks(cost)}" } else { "" }
  figure = if change is some(count) { ", convoy {signed(count)}" } else { "" }
  "{channel_name(channel)}, {state}{price}{figure}"
}

pub fn widths(effect: Effect) -> Text { "{effect.channel.width} → {effect.new_width}" }

pub fn preview(effect: Effect, is_snap_ready: Bool = false) -> Text {
  name = channel_name(effect.channel)
  move = match effect.deed {
    :widen => "Sail {name}, {widths(effect)}"
    :narrow => "Narrow {name}, {widths(effect)}"
    :lock => "Lock {name} for good"
  }

  cost = if is_snap_ready and effect.snaps_spent == 0 {
    ", keeping the snap"
  } else {
    spending(effect)
  }

  "{move}{cost}. The convoy {trend(effect.old_ships, effect.new_ships)}."
}

fn spending(effect: Effect) -> Text {
  if effect.coal_spent > 0 { return ", for {sacks(effect.coal_spent)}" }
  if effect.snaps_spent > 0 { ", with a snap" } else { "" }
}

pub fn last_convoy_limit(count: Int) -> Text {
  "Then at most {ships(count)} can sail on day {last_day}."
}

fn trend(before: Int, after: Int) -> Text {
  if after == before { return "stays at {after}" }
  if after > before { "grows to {after}" } else { "shrinks to {after}" }
}

// What the turn's panel tells the side that's to move. `text` is an instruction or a preview, and
// the last night's hint also has the most ships that can then sail.
pub data Advice { text: Text, is_hint: Bool = false, most_ships: Int? = none }

// No width or convoy has more than two digits, and no digit is wider than an 8.
const widest_number = 88

// Word for word, any preview is as short as one of these, and so it takes no more lines. Narwhal is
// the longest name, and each number is the widest.
const longest_previews: List<Text> = [
  "Sail Narwhal–Narwhal, 88 → 88, for 8 sacks. The convoy grows to 88.",
  "Narrow Narwhal–Narwhal, 88 → 88, with a snap. The convoy shrinks to 88.",
  "Lock Narwhal–Narwhal for good, with a snap. The convoy shrinks to 88.",
  "Lock Narwhal–Narwhal for good, keeping the snap. The convoy shrinks to 88.",
]

// Any advice fits in the room that these take. Which is the tallest depends on how lines break.
pub fn longest_advice(is_last_night: Bool) -> List<Advice> {
  most_ships: Int? = if is_last_night { widest_number } else { none }
  Instruction.all.map(it => Advice { text: wording(it) })
    + longest_previews.map(text => Advice { text, is_hint: true, most_ships })
}

pub fn log_entry(effect: Effect) -> Text {
  name = channel_name(effect.channel)
  change = match effect.deed {
    :widen => "{name} widened to {effect.new_width}"
    :narrow => "{name} narrowed to {effect.new_width}"
    :lock => "{name} locked"
  }

  change + spending(effect)
}

pub fn announcement(effect: Effect) -> Text {
  "{log_entry(effect)}. The convoy is {effect.new_ships}."
}

// A sign always means a change in the convoy, so this isn't for widths.
pub fn signed(change: Int) -> Text {
  if change == 0 { return "" }
  if change > 0 { "+{change}" } else { "−{-change}" }
}

pub fn ships(count: Int) -> Text { count.with_noun("ship", "ships") }

pub fn sacks(count: Int) -> Text { count.with_noun("sack", "sacks") }

pub fn departure(count: Int) -> Text { "A convoy of {ships(count)} puts to sea." }

pub fn iced_in(night: Int) -> Text {
  "Iced in on night {night}. Every lane to the sea is locked, so the remaining convoys count 0."
}

pub fn outcome(game: Game) -> Text {
  spec lead = game.convoys_of(:one).sum() - game.convoys_of(:two).sum()
  claim if game.stage() == :half_time { result == "The first winter is over" }
  claim if game.stage() == :finished {
    match game.setup.computer {
      _ if lead == 0 => result == "It's a draw"
      some(_) if lead > 0 => result == "You win!"
      some(skill) => result == "{skill.title} wins"
      none if lead > 0 => result == "Player 1 wins"
      none => result == "Player 2 wins"
    }
  }

  if game.stage() == :half_time { return "The first winter is over" }
  winner = game.leader() else return "It's a draw"
  if game.setup.computer is not none and winner == :one { return "You win!" }
  "{player_name(game.setup, winner)} wins"
}

pub fn outcome_detail(game: Game) -> Text {
  spec first = game.convoys_of(game.setup.first_captain).sum()
  spec second = game.convoys_of(game.setup.first_captain.other()).sum()
  claim if game.stage() == :half_time { result == "The total to beat is {ships(first)}." }
  claim if game.stage() == :finished {
    result == "The final count is {ships(max(first, second))} to {min(first, second)}."
  }

  (one, two) = (game.total_of(:one), game.total_of(:two))
  if game.stage() == :half_time { return "The total to beat is {ships(game.winter.total())}." }
  "The final count is {ships(max(one, two))} to {min(one, two)}."
}
