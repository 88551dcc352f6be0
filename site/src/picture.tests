import math { tau }
import test_tabs { BrowserTab, css, wait }
import ./chart { Chart }
import ./fixtures { friends_on, voyage_to_sea }
import ./page_helpers {
  channels_matching, color_at, marker, open_match, open_without_supplies, play_to_first_convoy,
  start_match,
}

with test_tabs

// The colors on a line from the middle of a channel out over its bank.
fn cross_section(tab: BrowserTab, at: Int) -> List<Text> {
  course = Chart(1).course(at)
  List.filled_by(
    11,
    i => color_at(tab, course.at(0.4).moved(course.heading() + tau / 4.0, 2.0 * F64(i))),
  )
}

test "the canvas shows the icebreaker's move and the frost's lock" {
  tab = open_without_supplies()
  wait(2s)
  water = "#123a5c"

  // This is just off the middle of Cod, where the ends of its channels are blended together.
  berth = Chart(1).course(2).at(1.01)
  before = cross_section(tab, 2).count(color => color == water)
  expect cross_section(tab, 13).has(water) and color_at(tab, berth) == water
  tab.click("Harbor–Cod, width 3")
  wait(3s)
  expect cross_section(tab, 2).count(color => color == water) > before
  expect not cross_section(tab, 13).has(water)
  expect color_at(tab, berth) == "#fff6e6"
}

// Whether the icebreaker's deckhouse is drawn here, whichever way it faces.
fn has_icebreaker_at(tab: BrowserTab, spot: Point) -> Bool {
  List.filled_by(6, i => color_at(tab, spot.moved(tau * F64(i) / 6.0, 3.0))).has("#fff6e6")
}

test "when a swap of roles is undone, the icebreaker is back at Narwhal in the very next frame" {
  set_time_limit(120s)
  (harbor, narwhal) = (Chart(11).spots[0], Chart(11).spots[15])
  tab = open_without_supplies()
  start_match(tab, "A friend", chart: 11, has_supplies: false)
  for name in voyage_to_sea + ["Loon–Mink", "Narwhal–Sea"] {
    tab.click(marker(name))
    if tab.is_visible("Skip") { tab.click("Skip") }
  }

  tab.click(css("dialog button", text: "Swap roles"))
  wait(1s)
  expect has_icebreaker_at(tab, harbor) and not has_icebreaker_at(tab, narwhal)
  tab.click("Undo")
  wait(500ms)
  expect has_icebreaker_at(tab, narwhal) and not has_icebreaker_at(tab, harbor)
}

test "the canvas highlights the bottleneck, and no other channel" {
  set_time_limit(120s)
  tab = open_without_supplies()
  tab.resize(1280, 800, pixel_ratio: 2.0)
  tab.click("Harbor–Cod, width 3")
  wait(3s)

  // These are Dunlin–Hare, Jaeger–Narwhal and Krill–Narwhal, now that Eider–Ivory is locked.
  for at in 0..27 {
    expect cross_section(tab, at).has("#ffb020") == (at is 12 | 20 | 21)
  }

  expect tab.texts(css(".in-bottleneck")) == ["3", "4", "3"]
}

// The channels that have this color along a bank.
fn edged_in(tab: BrowserTab, color: Str) -> List<Int> {
  List.filled_by(27, at => at).filter(at => cross_section(tab, at).has(color))
}

test "the canvas highlights just the channels with figures, and the bottleneck keeps its amber" {
  set_time_limit(180s)
  (violet, amber) = ("#9526c9", "#ffb020")
  tab = open_match(friends_on(1), ["Eider–Ivory"])
  tab.resize(1280, 800, pixel_ratio: 2.0)
  wait(1s)
  with_figures = channels_matching(tab, ":has(.figure)")
  expect edged_in(tab, violet) == with_figures

  // The frost has many channels that would cost ships, but may not touch Eider–Ivory.
  expect with_figures.size > 4 and not with_figures.has(13)
  tab.click("Undo")
  wait(3s)

  // Of the bottleneck's four channels, only Dunlin–Hare and Eider–Ivory are worth widening.
  expect edged_in(tab, violet) == [12, 13]
  expect edged_in(tab, amber) == [12, 13, 20, 21]
}

// Whether the dashed line runs ashore beside a channel of the north coast.
fn has_line_beside(tab: BrowserTab, at: Int) -> Bool {
  course = Chart(1).course(at)
  north = course.heading() - tau / 4.0
  colors = List.filled_by(10, i => color_at(tab, course.middle().moved(north, 30.0 + 2.0 * F64(i))))
  colors.has("#d97400")
}

test "the dashed line moves with the bottleneck" {
  tab = open_without_supplies()
  start_match(tab, "A friend", has_supplies: false)
  wait(1s)
  expect has_line_beside(tab, 12) and not has_line_beside(tab, 24)

  // The channels to the sea come down from 14 to 11.
  for state in ["width 5", "width 4", "width 3, convoy −1"] {
    tab.click(marker("Harbor–Auk"))
    tab.click("Mink–Sea, {state}")
  }

  tab.click("Harbor–Auk, width 14")
  wait(2s)
  expect has_line_beside(tab, 24) and not has_line_beside(tab, 12)
}

test "the canvas shows ships in a channel that the convoy takes, and none in one that it doesn't" {
  tab = open_without_supplies()
  play_to_first_convoy(tab)
  wait(1500ms)
  for (at, is_taken) in [(7, true), (8, false)] {
    course = Chart(1).course(at)
    colors = List.filled_by(25, i => color_at(tab, course.at(0.3 + 0.015 * F64(i))))
    expect colors.has("#23806b") == is_taken
  }
}
