import test_tabs { BrowserTab, css, wait }
import ./fixtures { friends_on, hoarding_winter }
import ./page_helpers { marker, open_match, open_without_supplies }

with test_tabs

test "the forecast, the log and the calendar follow the board" {
  tab = open_without_supplies()
  expect tab.texts(css(".convoy-size")) == ["12 ships"]
  expect tab.texts(css(".forecast li b")) == ["3", "2", "4", "3"]
  expect tab.texts(css(".is-sailing")) == ["4 Convoy", "8 Convoy", "12 Convoy"]
  expect tab.texts(css("tbody tr")) == ["You – – – 0", "Deckhand – – – 0"]
  tab.click("Harbor–Auk, width 5")
  wait(1s)
  expect tab.texts(css(".convoy-size")) == ["10 ships"]
  expect tab.texts(css(".forecast li")) == ["Dunlin–Hare 3", "Jaeger–Narwhal 4", "Krill–Narwhal 3"]
  expect tab.texts(css(".logbook li"))
    == ["Night 1 Eider–Ivory locked −2", "Day 1 Harbor–Auk widened to 8"]
  expect tab.texts(css("[aria-current=step]")) == ["2"]
}

fn headings(tab: BrowserTab) -> List<Text> { tab.texts(css("hgroup p, .forecast h2")) }

test "the page says which winter it is, and forecasts no convoy once that's over" {
  set_time_limit(120s)
  tab = open_match(friends_on(1, has_supplies: false), hoarding_winter + ["Gull–Krill"])
  expect headings(tab) == ["First winter", "If the convoy sailed now"]
  tab.click(marker("Harbor–Bear"))
  expect headings(tab) == ["First winter", "Room at the winter's end"]
  tab.click("Skip")
  tab.click(css("dialog button", text: "Swap roles"))
  expect headings(tab) == ["Second winter", "If the convoy sailed now"]
  tab.click("Undo")
  expect headings(tab) == ["First winter", "Room at the winter's end"]
}

test "a long list of figures scrolls, moves nothing on the page, and starts again from its top" {
  set_time_limit(120s)
  tab = open_match(friends_on(1), ["Eider–Ivory"])
  tab.resize(each(320, 1280), 800)
  list = css(".figures div")
  height = tab.bounding_box(css(".figures")).height
  for key in ["c", "u"] {
    tab.scroll_by(list, 0, 500)
    expect tab.bounding_box(css(".figures li:first-child")).y < tab.bounding_box(list).y
    expect tab.bounding_box(css(".figures li:last-child")).overlaps(tab.bounding_box(list))
    tab.press(key)
    expect tab.bounding_box(css(".figures li:first-child")).y == tab.bounding_box(list).y
    expect tab.bounding_box(css(".figures")).height == height
  }

  expect not tab.overflows_horizontally(css("html, .figures div"))
}
