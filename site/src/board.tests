import math { tau }
import random
import test_tabs { BrowserTab, css, wait }
import ./chart { Chart }
import ./fixtures { channel_named, friends_on, hoarding_winter, shuttling, voyage_to_sea }
import ./game { Game, Setup }
import ./page_helpers {
  channels_matching, click_here, color_at, log_of, marker, on_canvas, open_match,
  open_without_supplies, point_to, start_match, turn_says,
}
import ./winter { Move }

with test_tabs

// The colors on a line from the middle of a channel out over its bank.
fn cross_section(tab: BrowserTab, at: Int) -> List<Text> {
  course = Chart(1).course(at)
  List.filled_by(
    11,
    i => color_at(tab, course.at(0.4).moved(course.heading() + tau / 4.0, 2.0 * F64(i))),
  )
}

test "the captain sails, and the computer answers at the bottleneck" {
  tab = open_without_supplies()
  expect tab.texts(css(".is-allowed")) == ["5", "7", "3"]
  tab.hover("Harbor–Auk, width 5")
  expect turn_says(tab)
    == ["Your move, as captain", "Sail Harbor–Auk, 5 → 8. The convoy stays at 12."]
  tab.click("Harbor–Auk, width 5")
  expect tab.is_visible("Harbor–Auk, width 8")
  expect tab.texts(css(".splash.widen")) == ["5 → 8"]
  expect turn_says(tab) == ["Deckhand's move, as frost", "Studying the bottleneck…"]
  wait(1s)
  expect tab.is_visible("Eider–Ivory, locked")
  expect tab.texts(css(".is-allowed")) == ["8", "3", "3", "3"]
}

test "a click on the computer's turn does nothing" {
  tab = open_without_supplies()
  tab.double_click("Harbor–Auk, width 5")
  tab.click("Bear–Fox, width 5")
  wait(1s)
  expect tab.is_visible("Harbor–Auk, width 8") and tab.is_visible("Bear–Fox, width 5")
}

test "a channel that can't be chosen says why" {
  tab = open_without_supplies()
  tab.click("Bear–Fox, width 5")
  expect tab.is_visible("The icebreaker can only sail a channel that's beside it.")
  tab.click("Harbor–Auk, width 5")
  wait(1s)
  tab.click("Eider–Ivory, locked")
  expect tab.is_visible("That channel is locked for good.")
}

test "a click on a channel's water sails it, whichever way the chart is turned" {
  tab = open_without_supplies()
  tab.resize(each(1280, 390), 800)
  (x, y) = on_canvas(tab, Chart(1).course(2).at(0.75))
  tab.point_at(css("canvas"), x, y)
  click_here(tab)
  expect tab.is_visible("Harbor–Cod, width 6")
}

test "a pointer that has stayed on a number since the last move gets its preview" {
  tab = open_without_supplies()
  tab.click("Harbor–Auk, width 5")
  wait(1s)
  point_to(tab, Chart(1).course(0).at(0.51))
  expect turn_says(tab)[1] == "Sail Harbor–Auk, 8 → 11. The convoy stays at 10."
}

test "a hint doesn't make the land look as if it could be clicked" {
  tab = open_without_supplies()
  tab.click("Hint")
  point_to(tab, Point(50.0, 50.0))
  expect tab.count(css("canvas.is-pointing")) == 0
}

test "wherever the pointer moves, it offers just the move that a click there makes" {
  set_time_limit(120s)
  winter = Game(Setup {}).winter
  var rng = random.new(1)
  tab = open_without_supplies()
  for _ in 0..16 {
    // Only the first three channels are allowed. A number is at 0.5, and a pool at 1.
    at = rng.below(5)
    share = [0.5, 0.72, 1.0][rng.below(3)]
    effect = if share < 1.0 { winter.effect_of(Move(at)) } else { none }
    point_to(tab, Chart(1).course(at).at(share - 0.02))
    if rng.below(2) == 0 { tab.press("h") }
    point_to(tab, Chart(1).course(at).at(share))
    expect (tab.count(css("canvas.is-pointing")) == 1) == (effect is not none)
    if effect is some(move) { expect turn_says(tab)[1].ends_with(words.preview(move)) }

    click_here(tab)
    expect tab.texts(css(".logbook li span")).first() == effect.map(words.log_entry)
    tab.press("u")
  }
}

test "each number stands on its own channel" {
  tab = open_without_supplies()
  tab.resize(each(1280, 390), 800)
  canvas = tab.bounding_box(css("canvas"))
  for at, box in tab.bounding_boxes(css(".marker")) {
    (x, y) = on_canvas(tab, Chart(1).course(at).middle())
    center = Point(box.x + box.width / 2.0 - canvas.x, box.y + box.height / 2.0 - canvas.y)
    expect center.distance_to(Point(x, y)) < 1.0
  }
}

test "the keyboard reaches the channels that can be chosen" {
  tab = open_without_supplies()
  tab.focus("Harbor–Auk, width 5")
  tab.press("tab")
  expect turn_says(tab)[1] == "Sail Harbor–Bear, 7 → 10. The convoy stays at 12."
  tab.press("enter")
  expect tab.is_visible("Harbor–Bear, width 10")
}

test "the canvas shows the icebreaker's move and the frost's lock" {
  tab = open_without_supplies()
  wait(2s)
  water = "#123a5c"

  // This is just off the middle of Cod, where the ends of its channels are blended together.
  berth = Chart(1).course(2).at(1.01)
  before = cross_section(tab, 2).count(color => color == water)
  expect cross_section(tab, 13).has(water) and color_at(tab, berth) == water
  tab.click("Harbor–Cod, width 3")
  wait(3s)
  expect cross_section(tab, 2).count(color => color == water) > before
  expect not cross_section(tab, 13).has(water)
  expect color_at(tab, berth) == "#fff6e6"
}

// Whether the icebreaker's deckhouse is drawn here, whichever way it faces.
fn has_icebreaker_at(tab: BrowserTab, spot: Point) -> Bool {
  List.filled_by(6, i => color_at(tab, spot.moved(tau * F64(i) / 6.0, 3.0))).has("#fff6e6")
}

test "when a swap of roles is undone, the icebreaker is back at Narwhal in the very next frame" {
  set_time_limit(120s)
  (harbor, narwhal) = (Chart(11).spots[0], Chart(11).spots[15])
  tab = open_without_supplies()
  start_match(tab, "A friend", chart: 11, has_supplies: false)
  for name in voyage_to_sea + ["Loon–Mink", "Narwhal–Sea"] {
    tab.click(marker(name))
    if tab.is_visible("Skip") { tab.click("Skip") }
  }

  tab.click(css("dialog button", text: "Swap roles"))
  wait(1s)
  expect has_icebreaker_at(tab, harbor) and not has_icebreaker_at(tab, narwhal)
  tab.click("Undo")
  wait(500ms)
  expect has_icebreaker_at(tab, narwhal) and not has_icebreaker_at(tab, harbor)
}

test "the canvas highlights the bottleneck, and no other channel" {
  set_time_limit(120s)
  tab = open_without_supplies()
  tab.resize(1280, 800, pixel_ratio: 2.0)
  tab.click("Harbor–Cod, width 3")
  wait(3s)

  // These are Dunlin–Hare, Jaeger–Narwhal and Krill–Narwhal, now that Eider–Ivory is locked.
  for at in 0..27 {
    expect cross_section(tab, at).has("#ffb020") == (at is 12 | 20 | 21)
  }

  expect tab.texts(css(".in-bottleneck")) == ["3", "4", "3"]
}

// The channels that have this color along a bank.
fn edged_in(tab: BrowserTab, color: Str) -> List<Int> {
  List.filled_by(27, at => at).filter(at => cross_section(tab, at).has(color))
}

test "the canvas highlights just the channels with figures, and the bottleneck keeps its amber" {
  set_time_limit(180s)
  (violet, amber) = ("#9526c9", "#ffb020")
  tab = open_match(friends_on(1), ["Eider–Ivory"])
  tab.resize(1280, 800, pixel_ratio: 2.0)
  wait(1s)
  with_figures = channels_matching(tab, ":has(.change)")
  expect edged_in(tab, violet) == with_figures

  // The frost has many channels that would cost ships, but may not touch Eider–Ivory.
  expect with_figures.size > 4 and not with_figures.has(13)
  tab.click("Undo")
  wait(3s)

  // Of the bottleneck's four channels, only Dunlin–Hare and Eider–Ivory are worth widening.
  expect edged_in(tab, violet) == [12, 13]
  expect edged_in(tab, amber) == [12, 13, 20, 21]
}

// Whether the dashed line runs ashore beside a channel of the north coast.
fn has_line_beside(tab: BrowserTab, at: Int) -> Bool {
  course = Chart(1).course(at)
  north = course.heading() - tau / 4.0
  colors = List.filled_by(10, i => color_at(tab, course.middle().moved(north, 30.0 + 2.0 * F64(i))))
  colors.has("#d97400")
}

test "the dashed line moves with the bottleneck" {
  tab = open_without_supplies()
  start_match(tab, "A friend", has_supplies: false)
  wait(1s)
  expect has_line_beside(tab, 12) and not has_line_beside(tab, 24)

  // The channels to the sea come down from 14 to 11.
  for state in ["width 5", "width 4", "width 3, convoy −1"] {
    tab.click(marker("Harbor–Auk"))
    tab.click("Mink–Sea, {state}")
  }

  tab.click("Harbor–Auk, width 14")
  wait(2s)
  expect has_line_beside(tab, 24) and not has_line_beside(tab, 12)
}

test "a double click or tap by the frost leaves the captain's move to the captain" {
  tab = open_match(friends_on(10), ["Harbor–Auk"])
  if each(false, true) {
    for _ in 0..2 { tab.tap(marker("Mink–Sea")) }
  } else {
    tab.double_click(marker("Mink–Sea"))
  }

  expect log_of(tab) == ["Harbor–Auk widened to 7", "Mink–Sea narrowed to 3"]
  expect turn_says(tab)[0] == "Player 1's move, as captain"
  expect tab.texts(css("[aria-current=step] span, .supplies .captain b")) == ["6 sacks", "2"]
  wait(1s)
  tab.click(marker("Mink–Sea"))
  expect log_of(tab)[2] == "Mink–Sea widened to 6, for 4 sacks"
  expect tab.texts(css(".supplies .captain b")) == ["2 sacks"]
}

test "a double click by the captain shows no refusal, and another channel works at once" {
  tab = open_match(friends_on(10))
  tab.double_click(marker("Harbor–Auk"))
  expect log_of(tab) == ["Harbor–Auk widened to 7"] and tab.count(css(".toast")) == 0
  tab.click(marker("Mink–Sea"))
  expect log_of(tab)[1] == "Mink–Sea narrowed to 3"
}

test "wherever a double click lands, it makes just the move that was previewed there" {
  set_time_limit(300s)
  var rng = random.new(1)
  tab = open_match(friends_on(1300))
  tab.resize(280, 800)
  var moves_made = 0
  for _ in 0..24 {
    if tab.is_visible("Skip") { tab.click("Skip") }
    spot = Chart(1300).course(rng.below(27)).middle().moved(tau * rng.float(), 45.0 * rng.float())
    point_to(tab, spot)
    if tab.count(css(".is-pointed")) == 0 { continue }
    aimed_at = tab.name_of(css(".is-pointed")).cut(',').0
    click_here(tab)
    wait(Duration.from_ms(rng.below(500)))
    click_here(tab)
    moves_made += 1
    log = log_of(tab)
    expect log.size == moves_made and log[moves_made - 1].starts_with(aimed_at)
    expect tab.count(css(".toast")) == 0
    wait(500ms)
  }

  expect moves_made >= 8
}

// The room for the last night's hint goes with that night, and Bear–Cod slides under the pointer.
test "a double click makes one move, even if its first half shifts the chart" {
  tab = open_match(friends_on(1), hoarding_winter)
  tab.resize(280, 800)
  point_to(tab, Point(222.0, 469.0))
  for _ in 0..2 { click_here(tab) }
  expect log_of(tab)[hoarding_winter.size..] == ["Harbor–Cod narrowed to 2"]
}

fn point_to_water(tab: BrowserTab, chart: Chart, name: Str) {
  point_to(tab, chart.course(channel_named(chart.channels, name)).at(0.25))
}

test "a double click that ices the winter in leaves its result open" {
  nights = ["Eider–Ivory", "Dunlin–Hare", "Dunlin–Hare", "Krill–Narwhal", "Krill–Narwhal"]
    + List.filled(2, "Jaeger–Narwhal")
  tab = open_match(friends_on(1), shuttling(nights) + ["Harbor–Bear"])
  point_to_water(tab, Chart(1), "Jaeger–Narwhal")
  tab.double_click(css(".board"))
  expect tab.texts(css("dialog h2")) == ["The first winter is over"]
}

type Gesture = click | tap | click_on_water | enter

fn choose_mink_sea(tab: BrowserTab, gesture: Gesture) {
  match gesture {
    :click => tab.click(marker("Mink–Sea"))
    :tap => tab.tap(marker("Mink–Sea"))
    :enter => tab.press_in(marker("Mink–Sea"), "enter")
    :click_on_water => {
      point_to_water(tab, Chart(10), "Mink–Sea")
      click_here(tab)
    }
  }
}

test "only the pointer waits for a channel, for half a second after its own move, or until Undo" {
  set_time_limit(300s)
  first = each(Gesture.all)
  tab = open_match(friends_on(10), ["Harbor–Auk"])
  for second in Gesture.all {
    choose_mink_sea(tab, first)
    wait(480ms)
    choose_mink_sea(tab, second)
    is_ignored = first != :enter and second != :enter
    expect log_of(tab).size == if is_ignored { 2 } else { 3 }
    if is_ignored {
      wait(20ms)
      choose_mink_sea(tab, second)
      expect log_of(tab).size == 3
    }

    for _ in 0..2 { tab.press("u") }
  }
}
