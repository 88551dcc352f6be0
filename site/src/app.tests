import test_tabs { BrowserTab, css, role, wait }
import ./page_helpers {
  convoy_size, log_of, marker, open_page, open_without_supplies, play_to_first_convoy,
  supplies_left, turn_says,
}

with test_tabs

// This is the example in README.md.
test "on a first visit, sailing Eider–Ivory gains two ships, and the deckhand takes one back" {
  tab = open_page()
  expect convoy_size(tab) == 12
  tab.hover(marker("Eider–Ivory"))
  expect turn_says(tab)[1] == "Sail Eider–Ivory, 2 → 5, for 2 sacks. The convoy grows to 14."
  tab.click(marker("Eider–Ivory"))
  expect tab.texts(css(".logbook li")) == ["Day 1 Eider–Ivory widened to 5, for 2 sacks +2"]
  expect supplies_left(tab)[0] == "4 sacks"
  wait(2s)
  expect log_of(tab)[1..] == ["Auk–Dunlin narrowed to 2"] and convoy_size(tab) == 13
}

fn sum_of(tab: BrowserTab, selector: Str) -> Int {
  tab.texts(css(selector)).sum(text => text.to_int() else panic("that isn't a number"))
}

// Takes every hint until the winter is over. All along, what's highlighted has to add up.
fn follow_hints(tab: BrowserTab) {
  while tab.count(role(:dialog)) == 0 {
    width = sum_of(tab, ".in-bottleneck .width")
    expect convoy_size(tab) == width
    expect sum_of(tab, ".forecast li b") == width
    if tab.is_visible("Skip") {
      expect tab.texts(css("[aria-current=step] b")) == tab.texts(css(".convoy-size"))
      tab.click("Skip")
    } else if tab.is_enabled("Hint") {
      tab.click("Hint")
      tab.click(css(".is-previewed"))
    } else {
      wait(1s)
    }
  }
}

test "someone who follows the hints beats the deckhand" {
  set_time_limit(300s)
  tab = if each(false, true) { open_page() } else { open_without_supplies() }
  follow_hints(tab)
  tab.press("enter")
  follow_hints(tab)
  expect tab.texts(css("dialog h2")) == ["You win!"]
}

test "the page fits a small phone, and the chart says how many ships there's room for" {
  tab = open_without_supplies()
  tab.resize(320, 640)
  tab.set_reduced_motion(each(false, true))
  play_to_first_convoy(tab)
  wait(1s)
  expect tab.texts(css(".tally")) == ["Room for 9 ships"]
  expect not tab.overflows_horizontally(css("html"))
}

test "clicking about at random breaks nothing" {
  set_time_limit(300s)
  tab = if each(false, true) { open_page() } else { open_without_supplies() }
  tab.run_random_steps(80)
}
