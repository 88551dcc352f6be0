import test_tabs { css, role, wait }
import ./page_helpers { open_without_supplies, play_to_first_convoy, turn_says }

with test_tabs

test "Undo takes back a move, whether or not the computer has answered" {
  tab = open_without_supplies()
  expect tab.is_disabled("Undo")
  start = tab.texts(css(".marker"))
  tab.click("Harbor–Auk, width 5")
  wait(each(500ms, 1s))
  tab.press("u")
  tab.press("u")
  wait(2s)
  expect tab.texts(css(".marker")) == start and tab.is_disabled("Undo")
}

test "holding U a moment too long takes back just one move" {
  tab = open_without_supplies()
  play_to_first_convoy(tab)
  tab.key_down("u")
  for _ in 0..5 { tab.key_repeat("u") }
  tab.key_up("u")
  expect tab.count(css(".logbook li")) == 6
  tab.press("u")
  expect tab.count(css(".logbook li")) == 4
}

test "holding any command's key does no more than its first press did" {
  set_time_limit(120s)
  key = each(commands).keys
  tab = open_without_supplies()
  play_to_first_convoy(tab)
  tab.click("Undo")
  tab.key_down(key)
  after_one_press = tab.screen()
  for _ in 0..3 {
    tab.key_repeat(key)
    expect tab.screen() == after_one_press
  }
}

test "Undo calls back a convoy, along with its score" {
  tab = open_without_supplies()
  play_to_first_convoy(tab)
  tab.click("Undo")
  expect turn_says(tab)[0] == "Your move, as captain"
  expect tab.texts(css("tbody tr"))[0] == "You – – – 0"
  tab.click("Jaeger–Krill, width 4")
  expect tab.texts(css("tbody tr"))[0] == "You 8 – – 8"
}

test "the rules open by their key, and other keys don't reach the game behind them" {
  tab = open_without_supplies()
  tab.click("Harbor–Auk, width 5")
  tab.press("?")
  expect tab.has_text(role(:dialog), "On days 4, 8 and 12, a convoy")
  tab.press("u")
  tab.click("Aye aye")
  expect tab.count(role(:dialog)) == 0 and tab.is_visible("Harbor–Auk, width 8")
}

test "on a phone, each command still has its words" {
  tab = open_without_supplies()
  tab.resize(each(320, 640), 640)
  expect tab.texts(css(".toolbar span")) == ["Undo", "Hint", "How to play", "New match"]
  expect not tab.overflows_horizontally(css("html, .toolbar"))
}
