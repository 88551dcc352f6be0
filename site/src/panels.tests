import test_tabs { css, wait }
import ./helpers { open_game }

with test_tabs

test "the forecast, the log and the calendar follow the board" {
  tab = open_game()
  expect tab.texts(css(".figure")) == ["12 ships"]
  expect tab.texts(css(".forecast li b")) == ["3", "2", "4", "3"]
  expect tab.texts(css(".is-sailing")) == ["4 Convoy", "8 Convoy", "12 Convoy"]
  expect tab.texts(css("tbody tr")) == ["You – – – 0", "Deckhand – – – 0"]
  tab.click("Harbor–Auk, width 5")
  wait(1s)
  expect tab.texts(css(".figure")) == ["10 ships"]
  expect tab.texts(css(".forecast li")) == ["Dunlin–Hare 3", "Jaeger–Narwhal 4", "Krill–Narwhal 3"]
  expect tab.texts(css(".logbook li"))
    == ["Night 1 Eider–Ivory locked −2", "Day 1 Harbor–Auk widened to 8"]
  expect tab.texts(css("[aria-current=step]")) == ["2"]
}
