import test_tabs { css, wait }
import ./fixtures { friends_on, hoarding_winter, shuttling, voyage_by_gull }
import ./game { Setup }
import ./page_helpers {
  convoy_size, is_icebreaker_at, is_snap_readied, marker, open_match, open_page,
  open_without_supplies, play_to_first_convoy, supplies_left, turn_says,
}

with test_tabs

test "a click on the computer's turn does nothing" {
  tab = open_without_supplies()
  tab.double_click("Harbor–Auk, width 5")
  tab.click("Bear–Fox, width 5")
  wait(1s)
  expect tab.is_visible("Harbor–Auk, width 8") and tab.is_visible("Bear–Fox, width 5")
}

test "a channel that can't be chosen says why" {
  tab = open_without_supplies()
  tab.click("Bear–Fox, width 5")
  expect tab.is_visible("The icebreaker can only sail a channel that's beside it.")
  tab.click("Harbor–Auk, width 5")
  wait(1s)
  tab.click("Eider–Ivory, locked")
  expect tab.is_visible("That channel is locked for good.")
}

test "a channel that costs too much is refused with the reason, and changes nothing" {
  set_time_limit(120s)
  tab = open_match(friends_on(1))
  tab.click("Mink–Sea, width 5, costs 4 sacks")
  expect is_icebreaker_at(tab, "Sea")
  tab.click("Eider–Ivory, width 2, convoy −2")
  saved = tab.stored(:local, "match")
  tab.click("Auk–Dunlin, width 3")
  expect tab.is_visible("That channel would cost 3 sacks of coal, with only 2 left.")
  expect tab.stored(:local, "match") == saved and supplies_left(tab)[0] == "2 sacks"
  tab.click("Dunlin–Hare, width 3, costs 2 sacks, convoy +3")
  expect supplies_left(tab)[0] == "0 sacks"
  tab.click("Fox–Gull, width 4")
  tab.click("Harbor–Auk, width 5")
  expect tab.is_visible("That channel would cost 1 sack of coal, and there's none left.")
  expect tab.count(css(".cost")) == 0
}

test "a channel that locks have cut off is refused with the reason" {
  nights = [
    "Dunlin–Hare", "Dunlin–Hare", "Ivory–Mink", "Ivory–Mink", "Ivory–Mink",
    "Eider–Ivory", "Hare–Loon", "Hare–Loon", "Hare–Loon",
  ]
  tab = open_match(friends_on(1), shuttling(nights))
  tab.click("Hare–Ivory, width 3")
  expect tab.is_visible("Locks have cut that channel off from the icebreaker.")
  expect supplies_left(tab)[0] == "6 sacks"
}

test "the squares and the preview follow the snap, which Undo puts away and gives back" {
  tab = open_match(friends_on(1), ["Harbor–Auk"])
  expect Set.of(tab.texts(css(".is-lockable .width"))) == Set.of<Text>(["2"])
  tab.focus("Dunlin–Hare, width 3, convoy −1")
  tab.press("c")
  expect Set.of(tab.texts(css(".is-lockable .width"))) == Set.of<Text>(["2", "3"])
  expect turn_says(tab)[1] == "Lock Dunlin–Hare for good, with a snap. The convoy shrinks to 9."
  tab.press("c")
  expect turn_says(tab)[1] == "Narrow Dunlin–Hare, 3 → 2. The convoy shrinks to 11."
  for key in ["c", "enter"] { tab.press(key) }
  expect supplies_left(tab)[1] == "1"
  tab.press("u")
  expect supplies_left(tab)[1] == "2" and not is_snap_readied(tab)
  for key in ["c", "u"] { tab.press(key) }
  expect not is_snap_readied(tab)
}

test "no snap can be readied by day, under a convoy, for the computer or without supplies" {
  set_time_limit(120s)
  (setup, moves) = each(
    (friends_on(1), 1),
    (friends_on(1), 6),
    (Setup { has_supplies: true }, 0),
    (friends_on(1, has_supplies: false), 0),
  )
  tab = open_match(setup, hoarding_winter[..moves])
  tab.click(marker(hoarding_winter[moves]))
  instruction = turn_says(tab)
  tab.press("c")
  expect turn_says(tab) == instruction
    and tab.count(css(".supplies button:enabled, .is-ready")) == 0
}

test "a move in another tab puts a readied snap away" {
  set_time_limit(120s)
  tab = open_match(friends_on(1), ["Harbor–Auk"])
  tab.press("c")
  other = open_page()
  expect is_snap_readied(tab) and not is_snap_readied(other)
  other.click("Mink–Sea, width 5")
  other.click("Harbor–Auk, width 8")
  wait(1s)
  expect not is_snap_readied(tab)
  tab.click("Mink–Sea, width 4")
  expect tab.is_visible("Mink–Sea, width 3, costs 4 sacks") and supplies_left(tab)[1] == "2"
}

test "a hint names a move without making it, and lasts for one turn" {
  tab = open_without_supplies()
  play_to_first_convoy(tab)
  expect tab.is_disabled("Hint")
  tab.click("Undo")
  tab.click("Hint")
  expect turn_says(tab)[1] == "Hint: Sail Jaeger–Narwhal, 4 → 7. The convoy grows to 9."
  tab.click(css(".is-previewed"))
  tab.press("h")
  expect tab.count(css(".is-previewed")) == 0
}

test "a hint says what its move costs in coal" {
  tab = open_match(friends_on(1), hoarding_winter + ["Gull–Krill"])
  tab.click("Hint")
  expect turn_says(tab)[1] == "Hint: Sail Gull–Krill, 2 → 5, for 2 sacks. The convoy grows to 9."
}

test "a hint outlasts a choice that's refused" {
  tab = open_match(friends_on(9, has_supplies: false))
  tab.click("Hint")
  tab.click(marker("Mink–Sea"))
  expect tab.is_visible("The icebreaker can only sail a channel that's beside it.")
  expect turn_says(tab)[1] == "Hint: Sail Harbor–Cod, 3 → 6. The convoy grows to 14."
}

test "if the icebreaker guards the whole bottleneck, the frost's hint is for another channel" {
  moves = ["Harbor–Cod", "Hare–Loon", "Cod–Fox", "Mink–Sea", "Narwhal–Sea"]
  tab = open_match(friends_on(165), moves)
  expect tab.count(css(".in-bottleneck")) > 0 and tab.count(css(".in-bottleneck.is-allowed")) == 0
  tab.click("Hint")
  expect turn_says(tab)[1] == "Hint: Lock Bear–Cod for good. The convoy stays at 10."
}

test "a hint readies the snap that its move needs, and goes if that's put away" {
  set_time_limit(120s)
  tab = open_match(friends_on(1), hoarding_winter)
  expect convoy_size(tab) == 8
  tab.click("Hint")
  expect is_snap_readied(tab)
  expect turn_says(tab)[1]
    == "Hint: Lock Gull–Krill for good, with a snap. The convoy shrinks to 5. "
      + "Then at most 6 ships can sail on day 12."
  tab.click("Put it away")
  expect turn_says(tab)[1].starts_with("Pick a blue number")
  tab.click("Hint")
  tab.click(css(".is-previewed"))
  expect convoy_size(tab) == 5 and supplies_left(tab)[1] == "1"
  tab.click("Hint")
  tab.click(css(".is-previewed"))
  expect turn_says(tab)[1] == "A convoy of 6 ships puts to sea."
}

test "a hint puts away a snap that its move doesn't need" {
  tab = open_match(friends_on(9), voyage_by_gull)
  tab.press("c")
  expect is_snap_readied(tab)
  tab.press("h")
  expect not is_snap_readied(tab)
  expect turn_says(tab)[1]
    == "Hint: Lock Jaeger–Narwhal for good. The convoy stays at 11. "
      + "Then at most 11 ships can sail on day 12."
}
