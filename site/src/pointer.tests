import math { tau }
import random
import test_tabs { BrowserTab, css, wait }
import ./chart { Chart }
import ./fixtures { channel_named, friends_on, hoarding_winter, shuttling }
import ./game { Game, Setup }
import ./page_helpers {
  click_here, log_of, marker, open_match, open_without_supplies, point_to, turn_says,
}
import ./winter { Move }
import ./words

with test_tabs

test "a pointer that has stayed on a number since the last move gets its preview" {
  tab = open_without_supplies()
  tab.click("Harbor–Auk, width 5")
  wait(1s)
  point_to(tab, Chart(1).course(0).at(0.51))
  expect turn_says(tab)[1] == "Sail Harbor–Auk, 8 → 11. The convoy stays at 10."
}

test "a hint doesn't make the land look as if it could be clicked" {
  tab = open_without_supplies()
  tab.click("Hint")
  point_to(tab, Point(50.0, 50.0))
  expect tab.count(css("canvas.is-pointing")) == 0
}

test "wherever the pointer moves, it offers just the move that a click there makes" {
  set_time_limit(120s)
  winter = Game(Setup {}).winter
  var rng = random.new(1)
  tab = open_without_supplies()
  for _ in 0..16 {
    // Only the first three channels are allowed. A number is at 0.5, and a pool at 1.
    at = rng.below(5)
    share = [0.5, 0.72, 1.0][rng.below(3)]
    effect = if share < 1.0 { winter.effect_of(Move(at)) } else { none }
    point_to(tab, Chart(1).course(at).at(share - 0.02))
    if rng.below(2) == 0 { tab.press("h") }
    point_to(tab, Chart(1).course(at).at(share))
    expect (tab.count(css("canvas.is-pointing")) == 1) == (effect is not none)
    if effect is some(move) { expect turn_says(tab)[1].ends_with(words.preview(move)) }

    click_here(tab)
    expect tab.texts(css(".logbook li span")).first() == effect.map(words.log_entry)
    tab.press("u")
  }
}

test "a double click or tap by the frost leaves the captain's move to the captain" {
  tab = open_match(friends_on(10), ["Harbor–Auk"])
  if each(false, true) {
    for _ in 0..2 { tab.tap(marker("Mink–Sea")) }
  } else {
    tab.double_click(marker("Mink–Sea"))
  }

  expect log_of(tab) == ["Harbor–Auk widened to 7", "Mink–Sea narrowed to 3"]
  expect turn_says(tab)[0] == "Player 1's move, as captain"
  expect tab.texts(css("[aria-current=step] span, .supplies .captain b")) == ["6 sacks", "2"]
  wait(1s)
  tab.click(marker("Mink–Sea"))
  expect log_of(tab)[2] == "Mink–Sea widened to 6, for 4 sacks"
  expect tab.texts(css(".supplies .captain b")) == ["2 sacks"]
}

test "a double click by the captain shows no refusal, and another channel works at once" {
  tab = open_match(friends_on(10))
  tab.double_click(marker("Harbor–Auk"))
  expect log_of(tab) == ["Harbor–Auk widened to 7"] and tab.count(css(".toast")) == 0
  tab.click(marker("Mink–Sea"))
  expect log_of(tab)[1] == "Mink–Sea narrowed to 3"
}

test "wherever a double click lands, it makes just the move that was previewed there" {
  set_time_limit(300s)
  var rng = random.new(1)
  tab = open_match(friends_on(1300))
  tab.resize(280, 800)
  var moves_made = 0
  for _ in 0..24 {
    if tab.is_visible("Skip") { tab.click("Skip") }
    spot = Chart(1300).course(rng.below(27)).middle().moved(tau * rng.float(), 45.0 * rng.float())
    point_to(tab, spot)
    if tab.count(css(".is-previewed")) == 0 { continue }
    aimed_at = tab.name_of(css(".is-previewed")).cut(',').0
    click_here(tab)
    wait(Duration.from_ms(rng.below(500)))
    click_here(tab)
    moves_made += 1
    log = log_of(tab)
    expect log.size == moves_made and log[moves_made - 1].starts_with(aimed_at)
    expect tab.count(css(".toast")) == 0
    wait(500ms)
  }

  expect moves_made >= 8
}

// The room for the last night's hint goes with that night, and Bear–Cod slides under the pointer.
test "a double click makes one move, even if its first half shifts the chart" {
  tab = open_match(friends_on(1), hoarding_winter)
  tab.resize(280, 800)
  point_to(tab, Point(222.0, 469.0))
  for _ in 0..2 { click_here(tab) }
  expect log_of(tab)[hoarding_winter.size..] == ["Harbor–Cod narrowed to 2"]
}

fn point_to_water(tab: BrowserTab, chart: Chart, name: Str) {
  point_to(tab, chart.course(channel_named(chart.channels, name)).at(0.25))
}

test "a double click that ices the winter in leaves its result open" {
  nights = ["Eider–Ivory", "Dunlin–Hare", "Dunlin–Hare", "Krill–Narwhal", "Krill–Narwhal"]
    + List.filled(2, "Jaeger–Narwhal")
  tab = open_match(friends_on(1), shuttling(nights) + ["Harbor–Bear"])
  point_to_water(tab, Chart(1), "Jaeger–Narwhal")
  tab.double_click(css(".board"))
  expect tab.texts(css("dialog h2")) == ["The first winter is over"]
}

type Gesture = click | tap | click_on_water | enter

fn choose_mink_sea(tab: BrowserTab, gesture: Gesture) {
  match gesture {
    :click => tab.click(marker("Mink–Sea"))
    :tap => tab.tap(marker("Mink–Sea"))
    :enter => tab.press_in(marker("Mink–Sea"), "enter")
    :click_on_water => {
      point_to_water(tab, Chart(10), "Mink–Sea")
      click_here(tab)
    }
  }
}

test "only the pointer waits for a channel, for half a second after its own move, or until Undo" {
  set_time_limit(300s)
  first = each(Gesture.all)
  tab = open_match(friends_on(10), ["Harbor–Auk"])
  for second in Gesture.all {
    choose_mink_sea(tab, first)
    wait(480ms)
    choose_mink_sea(tab, second)
    is_ignored = first != :enter and second != :enter
    expect log_of(tab).size == if is_ignored { 2 } else { 3 }
    if is_ignored {
      wait(20ms)
      choose_mink_sea(tab, second)
      expect log_of(tab).size == 3
    }

    for _ in 0..2 { tab.press("u") }
  }
}
