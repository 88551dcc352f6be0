import random
import test_tabs { css, wait }
import ./chart { Chart }
import ./fixtures { friends_on, winter_after }
import ./page_helpers {
  click_here, is_icebreaker_at, marker, on_canvas, open_match, open_without_supplies, supplies_left,
  turn_says,
}
import ./winter { Move }

with test_tabs

test "the captain sails, and the computer answers at the bottleneck" {
  tab = open_without_supplies()
  expect tab.texts(css(".is-allowed")) == ["5", "7", "3"]
  tab.hover("Harbor–Auk, width 5")
  expect turn_says(tab)
    == ["Your move, as captain", "Sail Harbor–Auk, 5 → 8. The convoy stays at 12."]
  tab.click("Harbor–Auk, width 5")
  expect tab.is_visible("Harbor–Auk, width 8")
  expect tab.texts(css(".splash.widen")) == ["5 → 8"]
  expect turn_says(tab) == ["Deckhand's move, as frost", "Studying the bottleneck…"]
  wait(1s)
  expect tab.is_visible("Eider–Ivory, locked")
  expect tab.texts(css(".is-allowed")) == ["8", "3", "3", "3"]
}

test "a click on a channel's water sails it, whichever way the chart is turned" {
  tab = open_without_supplies()
  tab.resize(each(1280, 390), 800)
  (x, y) = on_canvas(tab, Chart(1).course(2).at(0.75))
  tab.point_at(css("canvas"), x, y)
  click_here(tab)
  expect tab.is_visible("Harbor–Cod, width 6")
}

test "each number stands on its own channel" {
  tab = open_without_supplies()
  tab.resize(each(1280, 390), 800)
  canvas = tab.bounding_box(css("canvas"))
  for at, box in tab.bounding_boxes(css(".marker")) {
    (x, y) = on_canvas(tab, Chart(1).course(at).middle())
    center = Point(box.x + box.width / 2.0 - canvas.x, box.y + box.height / 2.0 - canvas.y)
    expect center.distance_to(Point(x, y)) < 1.0
  }
}

test "before anything is pointed at, the free channels stand out, and the others show their costs" {
  tab = open_match(friends_on(1))
  expect tab.texts(css(".is-allowed:not(.costs-coal)")) == ["5", "7", "3"]
  expect tab.texts(css(".cost")).join("") == "111111222222233333344444"
  tab.click("Harbor–Auk, width 5")
  expect tab.count(css(".cost")) == 0
}

test "a lock on the way raises a channel's cost" {
  tab = open_match(friends_on(1), ["Harbor–Auk", "Fox–Gull"])
  expect tab.is_visible("Ivory–Mink, width 4, costs 2 sacks")
  tab.click("Undo")
  tab.click("Eider–Ivory, width 2, convoy −2")
  tab.click("Ivory–Mink, width 4, costs 3 sacks")
  expect is_icebreaker_at(tab, "Mink") and supplies_left(tab)[0] == "3 sacks"
}

test "the tag that rises after a move has the two widths, and can't be taken for a figure" {
  tab = open_match(friends_on(10))
  tab.click(marker("Harbor–Auk"))
  expect tab.texts(css(".splash")) == ["4 → 7"]
  tab.click(marker("Mink–Sea"))
  expect tab.texts(css(".splash")) == ["4 → 3"]
  expect tab.texts(marker("Mink–Sea", part: ".figure")) == ["+3"]
}

test "the tag that rises after a snap counts both its nights, and after a lock it says Locked" {
  tab = open_match(friends_on(36), ["Auk–Dunlin"])
  (name, tag) = each(("Harbor–Bear", "5 → 3"), ("Cod–Gull", "Locked"))
  tab.click("Ready a snap")
  tab.click(marker(name))
  expect tab.texts(css(".splash")) == [tag]
}

test "after any move, the chart's signed numbers are just what moves would do to the convoy" {
  set_time_limit(300s)
  var rng = random.new(1)
  var winter = winter_after(36, [])
  tab = open_match(friends_on(36))
  for _ in 0..12 {
    move = rng.choice(winter.allowed_moves()) else panic("there's always a move")
    if move.is_snap { tab.press("c") }
    tab.press_in(css("#channel-{move.at}"), "enter")
    if tab.is_visible("Skip") { tab.click("Skip") }
    winter.play(move)
    changes = List
      .filled_by(27, at => winter.effect_of(Move(at)))
      .filter_map(effect => effect.map(it => words.signed(it.new_ships - it.old_ships)))
    signed = tab.texts(css(".board :not(:has(*))"))
      .filter(text => ["+", "−", "-"].any(sign => text.contains(sign)))
    expect signed == changes.filter(change => change != "")
  }
}
