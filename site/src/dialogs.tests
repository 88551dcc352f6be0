import test_tabs { BrowserTab, css, wait }
import ./page_helpers { marker, open_without_supplies, start_match, turn_says }

with test_tabs

// The captain shuttles between the harbor and Auk, which never helps, while the frost takes the
// channels that are named, until the winter is over.
fn play_winter(tab: BrowserTab, nights: [Str]) {
  for day in 1..=12 {
    if tab.count(css("dialog")) > 0 { return }
    tab.click(marker("Harbor–Auk"))
    if day % 4 == 0 { tab.click("Skip") }
    if nights.get(day - 1) is some(name) { tab.click(marker(name)) }
  }
}

// This leaves 11, then 6, and then 0 for the three channels to the sea, which begin at 4, 5 and 5.
const hard_frost: List<Str> = [
  "Mink–Sea", "Mink–Sea", "Mink–Sea",
  "Mink–Sea", "Narwhal–Sea", "Narwhal–Sea", "Narwhal–Sea",
  "Narwhal–Sea", "Loon–Sea", "Loon–Sea", "Loon–Sea",
]

// Even with these channels locked, 5 ships can go by Auk, 5 by Bear and 2 by Cod.
const mild_frost: List<Str> = [
  "Bear–Cod", "Auk–Bear", "Bear–Cod",
  "Auk–Bear", "Hare–Ivory", "Hare–Ivory", "Dunlin–Eider",
  "Dunlin–Eider", "Dunlin–Eider", "Eider–Fox", "Eider–Fox",
]

test "two friends play both winters, and the larger total wins" {
  set_time_limit(300s)
  tab = open_without_supplies()
  start_match(tab, "A friend", has_supplies: false)
  play_winter(tab, hard_frost)
  expect tab.texts(css("dialog > :is(h2, p)")) == [
    "The first winter is over",
    "Iced in on night 11. Every lane to the sea is locked, so the remaining convoys count 0.",
    "The total to beat is 17 ships.",
  ]
  expect tab.texts(css(".forecast p")) == ["0 ships", "Every lane to the sea is locked."]
  tab.click(css("dialog button", text: "Swap roles"))
  expect turn_says(tab)[0] == "Player 2's move, as captain"
  expect tab.is_visible("Mink–Sea, width 5") and tab.count(css(".logbook li")) == 0

  play_winter(tab, mild_frost)
  expect tab.texts(css(".fleet")) == ["Player 1 17 11 6 0", "Player 2 36 12 12 12"]
  expect tab.count(css(".fleet svg")) == 17 + 36
  tab.click("See the chart")
  expect turn_says(tab) == ["Player 2 wins", "The final count is 36 ships to 17."]
  expect tab.texts(css("tbody tr")) == ["Player 1 11 6 0 17", "Player 2 12 12 12 36"]
  expect tab.count(css(".is-allowed")) == 0
  tab.click("Play again")
  tab.click("Cast off")
  expect tab.texts(css("tbody tr")) == ["Player 1 – – – 0", "Player 2 – – – 0"]
}

test "with Player 2 as the first captain, each total goes to its own player, and a tie is a draw" {
  set_time_limit(300s)
  is_tie = each(false, true)
  tab = open_without_supplies()
  start_match(tab, "A friend", role: "Frost", has_supplies: false)
  play_winter(tab, mild_frost)
  tab.click(css("dialog button", text: "Swap roles"))
  tab.reload()
  play_winter(tab, if is_tie { mild_frost } else { hard_frost })
  tab.click("See the chart")
  if is_tie {
    expect turn_says(tab) == ["It's a draw", "The final count is 36 ships to 36."]
    expect tab.texts(css("tbody tr")) == ["Player 2 12 12 12 36", "Player 1 12 12 12 36"]
  } else {
    expect turn_says(tab)
      == ["Player 2 wins", words.iced_in(11), "The final count is 36 ships to 17."]
    expect tab.texts(css("tbody tr")) == ["Player 2 12 12 12 36", "Player 1 11 6 0 17"]
  }
}

test "a beginner whose every lane is locked is told so at once, and no convoy sets out" {
  set_time_limit(120s)
  tab = open_without_supplies()
  for day in 1..=8 {
    expect tab.count(css("dialog")) == 0
    tab.click(marker("Harbor–Auk"))
    if day % 4 == 0 { tab.click("Skip") }
    wait(1s)
  }

  reason = "Iced in on night 8. Every lane to the sea is locked, so the remaining convoys count 0."
  expect tab.texts(css("dialog > :is(h2, p)"))
    == ["The first winter is over", reason, "The total to beat is 10 ships."]
  tab.click("See the chart")
  expect turn_says(tab) == ["The first winter is over", reason, "The total to beat is 10 ships."]
  expect tab.texts(css(".forecast p")) == ["0 ships", "Every lane to the sea is locked."]
  expect tab.count(css(".in-bottleneck")) == 0 and tab.is_disabled("Hint")
  expect tab.texts(css(".is-sailing"))[2] == "12 0 ships"
  expect tab.texts(css("[aria-current=step] span")) == ["8"]
}

// Opens the page at half time, and puts the result away.
fn look_at_final_board() -> BrowserTab {
  tab = open_without_supplies()
  start_match(tab, "A friend", has_supplies: false)
  play_winter(tab, mild_frost)
  tab.click("See the chart")
  tab
}

test "a result that was put away doesn't come back when the rules are closed" {
  set_time_limit(120s)
  tab = look_at_final_board()
  tab.click("How to play")
  tab.click("Aye aye")
  expect tab.texts(css("dialog h2")) == []
}

test "a result shows once each time a winter ends, however other dialogs come and go" {
  set_time_limit(120s)
  tab = look_at_final_board()
  for other in Topic.all {
    (opener, closer) = match other {
      :rules => ("How to play", "Aye aye")
      :new_match => ("New match", "Cancel")
    }

    for is_by_key in [false, true] {
      tab.click(opener)
      expect tab.count(css("dialog")) == 1
      if is_by_key { tab.press("escape") } else { tab.click(closer) }
      expect tab.texts(css("dialog h2")) == []
    }
  }

  tab.click("Undo")
  tab.click(marker("Harbor–Auk"))
  tab.click("Skip")
  expect tab.texts(css("dialog h2")) == ["The first winter is over"]
}
