import test_tabs { css, wait }
import ./page_helpers {
  marker, open_without_supplies, play_to_first_convoy, start_match, turn_says,
}

with test_tabs

test "the first convoy is scored, and the frost waits until it has gone" {
  tab = open_without_supplies()
  play_to_first_convoy(tab)
  expect tab.texts(css("tbody tr")) == ["You 9 – – 9", "Deckhand – – – 0"]
  expect tab.texts(css(".is-sailing")) == ["4 9 ships", "8 Convoy", "12 Convoy"]
  expect tab.texts(css(".forecast li")) == ["Dunlin–Hare 2", "Mink–Narwhal 2", "Narwhal–Sea 5"]
  wait(3s)
  expect turn_says(tab) == ["Day 4 is a sailing day", "A convoy of 9 ships puts to sea."]
  expect tab.texts(css(".logbook li"))[0] == "Day 4 Jaeger–Narwhal widened to 7 +1"
  wait(4s)
  expect tab.texts(css(".logbook li"))[0] == "Night 4 Dunlin–Hare locked −2"
  expect tab.texts(css("tbody tr"))[0] == "You 9 – – 9"
}

test "Skip lets the game go on, and keeps the score" {
  tab = open_without_supplies()
  play_to_first_convoy(tab)
  tab.click("Skip")
  wait(1s)
  expect turn_says(tab)[0] == "Your move, as captain"
  expect tab.texts(css("tbody tr"))[0] == "You 9 – – 9"
}

test "a friend can't freeze a channel under a convoy" {
  tab = open_without_supplies()
  start_match(tab, "A friend", has_supplies: false)
  for state in ["width 5", "width 4", "width 3, convoy −1", "width 2"] {
    tab.click(marker("Harbor–Auk"))
    tab.click("Mink–Sea, {state}")
  }

  tab.click("Skip")
  tab.click("Mink–Sea, width 2, convoy −2")
  expect tab.is_visible("Mink–Sea, locked")
}

test "a new match calls off a convoy that's under way" {
  tab = open_without_supplies()
  play_to_first_convoy(tab)
  start_match(tab, "Pilot", has_supplies: false)
  expect turn_says(tab)[0] == "Your move, as captain"
  wait(7s)
  expect tab.count(css(".logbook li")) == 0
}
