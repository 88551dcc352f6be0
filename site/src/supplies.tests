import random
import test_tabs { BrowserTab, css }
import ./fixtures { friends_on }
import ./page_helpers {
  channels_matching, convoy_size, is_icebreaker_at, is_snap_readied, marker, open_match,
  open_without_supplies, supplies_left, turn_says,
}

with test_tabs

test "coal is previewed, spent, logged and given back by Undo" {
  set_time_limit(120s)
  tab = open_match(friends_on(1))
  expect tab.texts(css(".supplies p")) == ["Coal: 6 sacks", "Cold snaps: 2"]
  tab.hover("Eider–Ivory, width 2, costs 2 sacks, convoy +2")
  expect turn_says(tab)[1] == "Sail Eider–Ivory, 2 → 5, for 2 sacks. The convoy grows to 14."
  tab.click(marker("Eider–Ivory"))
  expect is_icebreaker_at(tab, "Ivory") and supplies_left(tab) == ["4 sacks", "2"]
  expect tab.count(css(".captain .is-spent")) == 2
  expect tab.is_visible("Harbor–Auk, width 5") and tab.is_visible("Auk–Eider, width 3, convoy −1")
  expect tab.texts(css(".logbook li")) == ["Day 1 Eider–Ivory widened to 5, for 2 sacks +2"]
  tab.click("Undo")
  expect is_icebreaker_at(tab, "Harbor") and supplies_left(tab) == ["6 sacks", "2"]
  tab.click("Auk–Bear, width 3, costs 1 sack")
  expect is_icebreaker_at(tab, "Bear") and supplies_left(tab) == ["5 sacks", "2"]
}

test "a match without supplies shows none" {
  tab = open_without_supplies()
  expect tab.count(css(".supplies, .cost")) == 0
}

test "a snap counts as two nights, is kept if one would do, and can't be readied once both are gone" {
  set_time_limit(120s)
  tab = open_match(friends_on(1), ["Harbor–Auk"])
  tab.click("Ready a snap")
  tab.click("Auk–Dunlin, width 3")
  expect tab.is_visible("The frost can't touch a channel that's beside the icebreaker.")
  expect supplies_left(tab)[1] == "2" and is_snap_readied(tab)
  tab.hover("Jaeger–Narwhal, width 4, convoy −2")
  expect turn_says(tab)[1] == "Narrow Jaeger–Narwhal, 4 → 2, with a snap. The convoy shrinks to 10."
  tab.click("Jaeger–Narwhal, width 4, convoy −2")
  expect convoy_size(tab) == 10 and supplies_left(tab)[1] == "1" and not is_snap_readied(tab)

  tab.click(marker("Harbor–Auk"))
  tab.press("c")
  tab.hover("Eider–Ivory, width 2, convoy −2")
  expect turn_says(tab)[1]
    == "Lock Eider–Ivory for good, keeping the snap. The convoy shrinks to 8."
  tab.click("Eider–Ivory, width 2, convoy −2")
  expect convoy_size(tab) == 8 and supplies_left(tab)[1] == "1" and not is_snap_readied(tab)

  tab.click(marker("Harbor–Auk"))
  tab.press("c")
  tab.click("Dunlin–Hare, width 3, convoy −3")
  expect convoy_size(tab) == 5 and supplies_left(tab)[1] == "0"

  tab.click(marker("Harbor–Auk"))
  tab.click("Skip")
  tab.press("c")
  expect not is_snap_readied(tab) and tab.is_disabled("Ready a snap")
  tab.reload()
  expect tab.texts(css(".logbook li:not(.widen)")) == [
    "Night 3 Dunlin–Hare locked, with a snap −3",
    "Night 2 Eider–Ivory locked −2",
    "Night 1 Jaeger–Narwhal narrowed to 2, with a snap −2",
  ]
}

test "a winter can be iced in by snaps and undone, and the second has fresh supplies" {
  set_time_limit(120s)
  tab = open_match(friends_on(1))
  for night, name in ["Eider–Ivory", "Dunlin–Hare", "Krill–Narwhal"]
      + List.filled(3, "Jaeger–Narwhal") {
    tab.click(marker("Harbor–Bear"))
    if night == 3 { tab.click("Skip") }
    if night is 1 | 2 { tab.press("c") }
    tab.click(marker(name))
  }

  expect tab.texts(css("dialog > p"))[0].starts_with("Iced in on night 6.")
  tab.click("See the chart")
  expect tab.texts(css("tbody tr"))[0] == "Player 1 4 0 0 4"
  tab.click("Undo")
  expect tab.texts(css("[aria-current=step] span")) == ["6"]
  tab.click("Jaeger–Narwhal, width 2, convoy −2")
  tab.click(css("dialog button", text: "Swap roles"))
  expect supplies_left(tab) == ["6 sacks", "2"] and tab.is_visible("Second winter")
}

test "on a phone, the supplies and the snap's button stay in sight with either end of the chart" {
  set_time_limit(120s)
  (width, height) = each((320, 640), (390, 800), (844, 390))
  tab = open_match(friends_on(1), ["Harbor–Auk"])
  tab.resize(width, height)
  for name in ["Harbor–Cod", "Narwhal–Sea"] {
    tab.focus(marker(name))
    (strip, number) = (tab.bounding_box(css(".supplies")), tab.bounding_box(marker(name)))
    expect 0.0 <= strip.y and strip.y + strip.height <= number.y < F64(height)
  }

  tab.tap("Ready a snap")
  expect is_snap_readied(tab) and not tab.overflows_horizontally(css("html, .supplies"))
}

// What a preview or an entry in the log says that its move spends, in sacks and in snaps.
fn spending_in(text: Str) -> (Int, Int) {
  sacks = text.cut_text(", for ").1.map(rest => rest[..1].to_int() else panic("that's no number"))
  (sacks else 0, if text.contains("with a snap") { 1 } else { 0 })
}

fn stock(tab: BrowserTab) -> (Int, Int) {
  counts = supplies_left(tab).map(text => text[..1].to_int() else panic("that's no number"))
  (counts[0], counts[1])
}

test "every move spends just what its preview said, and the log says the same" {
  set_time_limit(300s)
  var rng = random.new(1)
  tab = open_match(friends_on(1))
  for _ in 0..14 {
    if rng.below(2) == 0 { tab.press("c") }
    if rng.below(4) == 0 {
      tab.press("h")
    } else {
      at = rng.choice(channels_matching(tab, ".is-allowed")) else panic("there's always a move")
      tab.hover(css("#channel-{at}"))
    }

    (coal, snaps) = stock(tab)
    promised = spending_in(turn_says(tab)[1])
    tab.click(css(".is-previewed"))
    expect stock(tab) == (coal - promised.0, snaps - promised.1)
    expect spending_in(tab.texts(css(".logbook li span"))[0]) == promised
    if tab.is_visible("Skip") { tab.click("Skip") }
  }

  expect stock(tab) == (0, 0)
}
