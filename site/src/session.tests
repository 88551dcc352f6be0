import test_tabs { css, wait }
import ./chart { Chart }
import ./helpers { color_at, open_game, play_to_first_convoy, turn_says }

with test_tabs

test "the first convoy is scored, and the frost waits until it has gone" {
  tab = open_game()
  play_to_first_convoy(tab)
  expect tab.texts(css("tbody tr")) == ["You 9 – – 9", "Deckhand – – – 0"]
  expect tab.texts(css(".is-sailing")) == ["4 9 ships", "8 Convoy", "12 Convoy"]
  expect tab.texts(css(".forecast li")) == ["Dunlin–Hare 2", "Mink–Narwhal 2", "Narwhal–Sea 5"]
  wait(3s)
  expect turn_says(tab) == ["Day 4 is a sailing day", "A convoy of 9 ships puts to sea."]
  expect tab.texts(css(".logbook li"))[0] == "Day 4 Jaeger–Narwhal widened to 7 +1"
  wait(4s)
  expect tab.texts(css(".logbook li"))[0] == "Night 4 Dunlin–Hare locked −2"
  expect tab.texts(css("tbody tr"))[0] == "You 9 – – 9"
}

test "Skip lets the game go on, and keeps the score" {
  tab = open_game()
  play_to_first_convoy(tab)
  tab.click("Skip")
  wait(1s)
  expect turn_says(tab)[0] == "Your move, as captain"
  expect tab.texts(css("tbody tr"))[0] == "You 9 – – 9"
}

test "the canvas shows ships in a channel that the convoy takes, and none in one that it doesn't" {
  tab = open_game()
  play_to_first_convoy(tab)
  wait(1500ms)
  for (at, is_taken) in [(7, true), (8, false)] {
    course = Chart(1).course(at)
    colors = List.filled_by(25, i => color_at(tab, course.at(0.3 + 0.015 * F64(i))))
    expect colors.has("#23806b") == is_taken
  }
}
