import ./chart { ChartNumber, channel_name }
import ./fixtures {
  channel_named, hoarding_winter, voyage_by_gull, voyage_to_sea, wandering_winter, winter_after,
}
import ./opponent { Skill, choose }

fn ships_after(night: Winter, name: Str) -> Int {
  most_ships_after(night, Move(channel_named(night.channels, name)))
}

fn name_of_move(night: Winter, move: Move?) -> Text? { channel_name(night.channels[try move?.at]) }

test "the ice master looks outside the bottleneck on the last night, and the pilot doesn't" {
  night = winter_after(11, voyage_to_sea, has_supplies: false)
  expect name_of_move(night, choose(night, :ice_master)) == "Fox–Jaeger"
  expect name_of_move(night, choose(night, :pilot)) == "Loon–Mink"
  expect ships_after(night, "Fox–Jaeger") == 11 and ships_after(night, "Loon–Mink") == 13
}

test "of two moves that hold the last convoy as low, the ice master takes the bottleneck's" {
  night = winter_after(9, voyage_by_gull, has_supplies: false)
  expect ships_after(night, "Harbor–Cod") == 11 and ships_after(night, "Jaeger–Narwhal") == 11
  expect name_of_move(night, choose(night, :ice_master)) == "Harbor–Cod"
}

test "the last night's move allows for the captain's coal, and keeps a snap that it doesn't need" {
  night = winter_after(9, voyage_by_gull)
  chosen = choose(night, :ice_master) else panic("there's always a move")
  expect name_of_move(night, chosen) == "Jaeger–Narwhal" and not chosen.is_snap
  expect most_ships_after(night, chosen) == 11
}

test "on the last night, a snap is spent where no move without one does as well" {
  night = winter_after(1, hoarding_winter)
  chosen = choose(night, :ice_master) else panic("there's always a move")
  expect name_of_move(night, chosen) == "Gull–Krill" and chosen.is_snap
  expect most_ships_after(night, chosen) == 6
  plain = night.allowed_moves().filter(move => not move.is_snap)
  expect plain.map(move => most_ships_after(night, move)).min() == 8
}

// Plays the winter out with every channel as the reply, and reads the last convoy from the score.
fn plain_most_ships(night: Winter, move: Move) -> Int? {
  var most: Int? = none
  for reply in 0..night.channels.size {
    var winter = night
    winter.play(move) catch _ { return none }
    if not winter.is_over() {
      winter.play(Move(reply)) catch _ { continue }
    }

    most = max(most else 0, winter.convoys[2])
  }

  most
}

test "no move holds the last convoy lower than the ice master's" (
  number: ChartNumber,
  seed: u32,
  faces_deckhand: Bool,
  has_supplies: Bool,
) {
  frost: Skill? = if faces_deckhand { :deckhand } else { none }
  boards = wandering_winter(number, seed, frost, has_supplies: has_supplies)

  // A winter that's iced in earlier has no last night.
  night = boards.get(21) else return
  chosen = choose(night, :ice_master) else panic("there's always a move")
  ships = most_ships_after(night, chosen)
  expect plain_most_ships(night, chosen) == ships
  for at in 0..night.channels.size {
    for other in [Move(at), Move(at, is_snap: true)] {
      its_ships = plain_most_ships(night, other) else continue
      expect ships <= its_ships
      if ships == its_ships {
        expect rank_in_tie(night, chosen) <= rank_in_tie(night, other)
      }
    }
  }
}

fn rank_in_tie(night: Winter, move: Move) -> Int {
  (if night.survey.bottleneck.has(move.at) { 0 } else { 1000 })
    + (if move.is_snap { 100 } else { 0 })
    + night.channels[move.at].width
}
