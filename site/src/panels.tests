import test_tabs { BrowserTab, css, wait }
import ./fixtures { hoarding_winter, steps_on }
import ./game { Setup }
import ./page_helpers { open_game, open_saved, saved_match }

with test_tabs

test "the forecast, the log and the calendar follow the board" {
  tab = open_game()
  expect tab.texts(css(".figure")) == ["12 ships"]
  expect tab.texts(css(".forecast li b")) == ["3", "2", "4", "3"]
  expect tab.texts(css(".is-sailing")) == ["4 Convoy", "8 Convoy", "12 Convoy"]
  expect tab.texts(css("tbody tr")) == ["You – – – 0", "Deckhand – – – 0"]
  tab.click("Harbor–Auk, width 5")
  wait(1s)
  expect tab.texts(css(".figure")) == ["10 ships"]
  expect tab.texts(css(".forecast li")) == ["Dunlin–Hare 3", "Jaeger–Narwhal 4", "Krill–Narwhal 3"]
  expect tab.texts(css(".logbook li"))
    == ["Night 1 Eider–Ivory locked −2", "Day 1 Harbor–Auk widened to 8"]
  expect tab.texts(css("[aria-current=step]")) == ["2"]
}

fn headings(tab: BrowserTab) -> List<Text> { tab.texts(css("hgroup p, .forecast h2")) }

test "the page says which winter it is, and forecasts no convoy once that's over" {
  set_time_limit(120s)
  steps = steps_on(1, hoarding_winter + ["Gull–Krill"])
  tab = open_saved(saved_match(Setup { computer: none }, steps))
  expect headings(tab) == ["First winter", "If the convoy sailed now"]
  tab.click(css("[aria-label^='Harbor–Bear']"))
  expect headings(tab) == ["First winter", "Room at the winter's end"]
  tab.click("Skip")
  tab.click(css("dialog button", text: "Swap roles"))
  expect headings(tab) == ["Second winter", "If the convoy sailed now"]
  tab.click("Undo")
  expect headings(tab) == ["First winter", "Room at the winter's end"]
}
