import test_tabs { css }
import ./fixtures { friends_on, voyage_by_gull, voyage_to_sea }
import ./page_helpers { click_here, is_snap_readied, marker, open_match, turn_says }

with test_tabs

test "the last night's hint says how many ships can still sail, and that many do" {
  tab = open_match(friends_on(11, has_supplies: false), voyage_to_sea)
  tab.click("Hint")
  expect turn_says(tab)[1]
    == "Hint: Lock Fox–Jaeger for good. The convoy stays at 11. "
      + "Then at most 11 ships can sail on day 12."
  tab.hover(marker("Loon–Mink"))
  expect turn_says(tab)[1] == "Narrow Loon–Mink, 5 → 4. The convoy shrinks to 10."
  tab.click("Fox–Jaeger, width 2")
  tab.click("Hint")
  expect not turn_says(tab)[1].contains("at most")
  tab.click(css(".is-previewed"))
  expect turn_says(tab)[1] == "A convoy of 11 ships puts to sea."
}

test "the most ships in the last night's hint allow for the captain's reply" {
  tab = open_match(friends_on(9, has_supplies: false), voyage_by_gull)
  tab.click("Hint")
  expect turn_says(tab)[1]
    == "Hint: Narrow Harbor–Cod, 6 → 5. The convoy shrinks to 10. "
      + "Then at most 11 ships can sail on day 12."
}

test "a hint on night 10 says nothing of the last convoy" {
  tab = open_match(friends_on(11, has_supplies: false), voyage_to_sea[..19])
  tab.click("Hint")
  expect turn_says(tab)[1] == "Hint: Narrow Narwhal–Sea, 3 → 2. The convoy shrinks to 11."
}

test "the longest previews of what's spent move nothing on the page" {
  set_time_limit(120s)
  tab = open_match(friends_on(1))
  tab.resize(each(320, 1280), 800)
  top = tab.bounding_box(css(".turn")).height
  for name in ["Jaeger–Narwhal", "Harbor–Auk", "Jaeger–Narwhal", "Harbor–Auk", "Mink–Narwhal"] {
    tab.press("c")
    expect tab.bounding_box(css(".turn")).height == top
    tab.hover(marker(name))
    expect tab.bounding_box(css(".turn")).height == top
    if name != "Jaeger–Narwhal" or is_snap_readied(tab) { tab.click(marker(name)) }
  }
}

test "the last night's longer hint moves nothing on the page" {
  set_time_limit(120s)
  tab = open_match(friends_on(11, has_supplies: false), voyage_to_sea)
  tab.resize(each(320, 390, 1280), 800)
  height = tab.bounding_box(css(".turn")).height
  tab.click("Hint")
  expect tab.bounding_box(css(".turn")).height == height
}

test "in a narrow window, the chart stays under the pointer, and a click makes the previewed move" {
  tab = open_match(friends_on(1))
  tab.resize(280, 800)
  chart = tab.bounding_box(css(".board"))
  tab.hover("Auk–Eider, width 3, costs 1 sack")
  expect tab.bounding_box(css(".board")) == chart
  expect turn_says(tab)[1] == "Sail Auk–Eider, 3 → 6, for 1 sack. The convoy stays at 12."
  click_here(tab)
  expect tab.texts(css(".logbook li span")) == ["Auk–Eider widened to 6, for 1 sack"]
  expect tab.texts(css(".supplies .captain b")) == ["5 sacks"]
}
