import random
import test_tabs { BrowserTab, css, wait }
import ./chart { Chart }
import ./fixtures { shuttling, steps_on }
import ./page_helpers {
  color_at, convoy_size, marker, open_match, open_page, open_without_supplies, play_to_first_convoy,
  start_match, turn_says,
}

with test_tabs

test "the first convoy is scored, and the frost waits until it has gone" {
  tab = open_without_supplies()
  play_to_first_convoy(tab)
  expect tab.texts(css("tbody tr")) == ["You 9 – – 9", "Deckhand – – – 0"]
  expect tab.texts(css(".is-sailing")) == ["4 9 ships", "8 Convoy", "12 Convoy"]
  expect tab.texts(css(".forecast li")) == ["Dunlin–Hare 2", "Mink–Narwhal 2", "Narwhal–Sea 5"]
  wait(3s)
  expect turn_says(tab) == ["Day 4 is a sailing day", "A convoy of 9 ships puts to sea."]
  expect tab.texts(css(".logbook li"))[0] == "Day 4 Jaeger–Narwhal widened to 7 +1"
  wait(4s)
  expect tab.texts(css(".logbook li"))[0] == "Night 4 Dunlin–Hare locked −2"
  expect tab.texts(css("tbody tr"))[0] == "You 9 – – 9"
}

test "Skip lets the game go on, and keeps the score" {
  tab = open_without_supplies()
  play_to_first_convoy(tab)
  tab.click("Skip")
  wait(1s)
  expect turn_says(tab)[0] == "Your move, as captain"
  expect tab.texts(css("tbody tr"))[0] == "You 9 – – 9"
}

test "the canvas shows ships in a channel that the convoy takes, and none in one that it doesn't" {
  tab = open_without_supplies()
  play_to_first_convoy(tab)
  wait(1500ms)
  for (at, is_taken) in [(7, true), (8, false)] {
    course = Chart(1).course(at)
    colors = List.filled_by(25, i => color_at(tab, course.at(0.3 + 0.015 * F64(i))))
    expect colors.has("#23806b") == is_taken
  }
}

test "a beginner whose every lane is locked is told so at once, and no convoy sets out" {
  set_time_limit(120s)
  tab = open_without_supplies()
  for day in 1..=8 {
    expect tab.count(css("dialog")) == 0
    tab.click(marker("Harbor–Auk"))
    if day % 4 == 0 { tab.click("Skip") }
    wait(1s)
  }

  reason = "Iced in on night 8. Every lane to the sea is locked, so the remaining convoys count 0."
  expect tab.texts(css("dialog > :is(h2, p)"))
    == ["The first winter is over", reason, "The total to beat is 10 ships."]
  tab.click("See the chart")
  expect turn_says(tab) == ["The first winter is over", reason, "The total to beat is 10 ships."]
  expect tab.texts(css(".forecast p")) == ["0 ships", "Every lane to the sea is locked."]
  expect tab.count(css(".in-bottleneck")) == 0 and tab.is_disabled("Hint")
  expect tab.texts(css(".is-sailing"))[2] == "12 0 ships"
  expect tab.texts(css("[aria-current=step] span")) == ["8"]
}

// This is as the page wrote it, before there were supplies, when a winter went on to day 12.
fn old_save(steps: [Step]) -> Text {
  `{"setup":{"chart":1,"computer":null,"first_captain":"one"},"steps":`
    + json.encode<List<Step>>(steps)
    + `}`
}

fn played_on_after_icing_in() -> List<Step> {
  nights = [
    "Eider–Ivory", "Dunlin–Hare", "Dunlin–Hare", "Krill–Narwhal", "Krill–Narwhal",
    "Jaeger–Narwhal", "Jaeger–Narwhal", "Jaeger–Narwhal", "Mink–Sea", "Mink–Sea", "Mink–Sea",
  ]
  steps_on(1, shuttling(nights) + ["Harbor–Bear"])
}

test "an old save's moves after it was iced in don't count, for Undo either" {
  tab = open_page(saved: old_save(played_on_after_icing_in()))
  expect tab.texts(css("dialog > p"))[0].starts_with("Iced in on night 8.")
  tab.click("See the chart")
  expect tab.texts(css("tbody tr"))[0] == "Player 1 7 2 0 9"
  expect tab.count(css(".logbook li")) == 16 and tab.count(css(".supplies")) == 0
  tab.click("Undo")
  expect turn_says(tab)[0] == "Player 2's move, as frost"
  expect tab.texts(css("[aria-current=step] span")) == ["8"]
  expect tab.is_visible("Jaeger–Narwhal, width 2, convoy −2") and convoy_size(tab) == 2
}

test "an old save keeps the second winter that followed one which was iced in" {
  steps = played_on_after_icing_in() + [:swap_roles, :choose(0)]
  tab = open_page(saved: old_save(steps))
  expect tab.texts(css("tbody tr")) == ["Player 1 7 2 0 9", "Player 2 – – – 0"]
  expect tab.texts(css(".logbook li span")) == ["Harbor–Auk widened to 8"]
  for _ in 0..2 { tab.click("Undo") }
  tab.click("See the chart")
  tab.click("Undo")
  expect tab.is_visible("Jaeger–Narwhal, width 2, convoy −2")
}

test "a reload keeps the match, even while the computer is thinking" {
  tab = open_without_supplies()
  play_to_first_convoy(tab)
  tab.click("Skip")
  tab.reload()
  wait(1s)
  expect tab.texts(css("tbody tr"))[0] == "You 9 – – 9"
  expect tab.texts(css(".logbook li"))[0] == "Night 4 Dunlin–Hare locked −2"
}

test "when two tabs both think for the computer, it moves once" {
  set_time_limit(120s)
  tabs = [open_without_supplies(), open_page()]
  tabs[0].click("Harbor–Auk, width 5")
  wait(300ms)
  tabs[1].click("Harbor–Cod, width 3")
  wait(2s)
  for tab in tabs {
    expect tab.texts(css(".logbook li span")) == ["Eider–Ivory locked", "Harbor–Auk widened to 8"]
    expect tab.stored(:local, "match") == json.encode(Record { steps: [:choose(0), :choose(13)] })
  }
}

test "the computer in another tab waits for the convoy too" {
  set_time_limit(120s)
  (tab, other) = (open_without_supplies(), open_page())
  play_to_first_convoy(tab)
  wait(2s)
  for either in [tab, other] {
    expect turn_says(either)[1] == "A convoy of 9 ships puts to sea."
  }
}

test "a match goes on while it can't be saved, and is all saved once it can be" {
  tab = open_without_supplies()
  tab.set_storage_full(true)
  play_to_first_convoy(tab)
  expect tab.is_visible("Your changes couldn't be saved on this device.")
  tab.set_storage_full(false)
  tab.click("Skip")
  wait(1s)
  tab.reload()
  expect tab.count(css(".logbook li")) == 8
}

test "a move in a tab that was left open doesn't wipe out what was played in another" {
  set_time_limit(120s)
  (left_open, tab) = (open_without_supplies(), open_page())
  play_to_first_convoy(tab)
  tab.click("Skip")
  wait(1s)
  left_open.click("Hint")
  left_open.click(css(".is-pointed"))
  tab.reload()
  expect tab.texts(css("tbody tr"))[0] == "You 9 – – 9"
}

test "the computer in a tab that nobody touches doesn't save over a later move" {
  set_time_limit(120s)
  tab = open_without_supplies()
  play_to_first_convoy(tab)
  _ = open_page()
  tab.click("Undo")
  tab.click("Jaeger–Krill, width 4")
  wait(1s)
  tab.reload()
  expect tab.texts(css("tbody tr"))[0] == "You 8 – – 8"
}

// Another tab saves these steps, and this one doesn't hear of it.
fn save_unheard(tab: BrowserTab, take steps: List<Step>) -> Text {
  text = json.encode(Record { steps })
  tab.store(:local, "match", text, is_heard: false)
  text
}

test "a move in a tab that hasn't heard of another's catches up, and saves nothing" {
  tab = open_without_supplies()
  newest = save_unheard(tab, steps_on(1, ["Harbor–Auk", "Eider–Ivory"]))
  tab.click("Harbor–Cod, width 3")
  wait(2s)
  expect tab.stored(:local, "match") == newest
  expect tab.texts(css(".logbook li span")) == ["Eider–Ivory locked", "Harbor–Auk widened to 8"]
  expect tab.is_visible("Harbor–Cod, width 3")
}

type Deed = move | undo | computers_move | new_match

// The other tab has either played on, or taken the first move back and made another.
test "nothing that such a tab does saves over the other's move, and it can play on afterward" {
  set_time_limit(300s)
  deed = each(Deed.all)
  names: List<Str> = each(
    ["Harbor–Auk", "Eider–Ivory", "Auk–Dunlin", "Krill–Narwhal"],
    ["Harbor–Bear", "Eider–Ivory"],
  )
  tab = open_without_supplies()
  tab.click("Harbor–Auk, width 5")
  if deed != :computers_move { wait(1s) }
  newest = save_unheard(tab, steps_on(1, names))
  match deed {
    :move => tab.click("Harbor–Auk, width 8")
    :undo => tab.click("Undo")
    :computers_move => wait(1s)
    :new_match => start_match(tab, "A friend", has_supplies: false)
  }

  wait(1s)
  expect tab.stored(:local, "match") == newest
  log = replay(Setup {}, steps_on(1, names)).log.reversed().map(words.log_entry)
  expect tab.texts(css(".logbook li span")) == log
  tab.click("Undo")
  expect tab.stored(:local, "match")
    == json.encode(Record { steps: steps_on(1, names[..names.size - 2]) })
}

// The model is one list of steps, which only Undo shortens.
test "whichever tabs a match is played, undone and reloaded in, they all have every move of it" {
  set_time_limit(300s)
  var rng = random.new(each(1, 2))
  tabs = [open_without_supplies(), open_page()]
  for tab in tabs { tab.resize(390, 800) }
  var steps = List<Step>()
  for _ in 0..12 {
    tab = tabs[rng.below(2)]
    if rng.below(4) == 0 { tab.reload() }
    is_iced_in = replay(Setup {}, steps).winter.is_iced_in()
    if is_iced_in { tab.click("See the chart") }
    if is_iced_in or (rng.below(5) == 0 and not steps.is_empty()) {
      tab.click("Undo")
      steps.truncate(steps.size - 2)
    } else {
      var winter = replay(Setup {}, steps).winter
      move = rng.choice(winter.allowed_moves()) else panic("there's always a move")
      tab.click(words.channel_label(winter.channels[move.at]))
      if winter.day() % 4 == 0 { tab.click("Skip") }
      winter.play(move)
      steps.push(Step.making(move))
      if opponent.choose(winter, :deckhand) is some(reply) { steps.push(Step.making(reply)) }
    }

    wait(1s)
    log = replay(Setup {}, steps).log.reversed().map(words.log_entry)
    for either in tabs { expect either.texts(css(".logbook li span")) == log }
  }
}

test "a damaged save still gives a match that can be played" {
  tab = open_without_supplies()
  damaged = each("ice", `{"setup":{"chart":0}}`, `{"steps":[{"choose":99},"swap_roles"]}`)
  tab.store(:local, "match", damaged)
  tab.reload()
  expect tab.is_disabled("Undo")
  tab.click("Harbor–Auk, width 5")
  expect tab.texts(css(".logbook li")) == ["Day 1 Harbor–Auk widened to 8"]
}

test "a match between friends is still one after a reload" {
  tab = open_without_supplies()
  start_match(tab, "A friend", has_supplies: false)
  tab.reload()
  expect turn_says(tab)[0] == "Player 1's move, as captain"
}

test "a friend can't freeze a channel under a convoy" {
  tab = open_without_supplies()
  start_match(tab, "A friend", has_supplies: false)
  for state in ["width 5", "width 4", "width 3, convoy −1", "width 2"] {
    tab.click(marker("Harbor–Auk"))
    tab.click("Mink–Sea, {state}")
  }

  tab.click("Skip")
  tab.click("Mink–Sea, width 2, convoy −2")
  expect tab.is_visible("Mink–Sea, locked")
}

// What's in the live regions that a screen reader can hear, which an open dialog limits to its own.
// The turn's status is left out, since it's said again for every preview.
fn announced(tab: BrowserTab) -> List<Text> {
  scope = if tab.count(css("dialog")) > 0 { "dialog " } else { "" }
  tab.texts(css("{scope}[aria-live]")).filter(text => text != "")
}

test "a screen reader is told the frost's move, apart from the previews, and not after a reload" {
  tab = open_page()
  tab.click("Harbor–Auk, width 5")
  expect announced(tab) == []
  wait(1s)
  expect announced(tab) == ["Eider–Ivory locked. The convoy is 10."]
  expect tab.is_focused("Harbor–Auk, width 8")
  tab.hover("Auk–Dunlin, width 3")
  expect announced(tab) == ["Eider–Ivory locked. The convoy is 10."]
  expect not tab.has_text(css("[role=status]"), "Eider–Ivory")
  tab.reload()
  wait(1s)
  expect announced(tab) == []
}

test "a screen reader is told the computer's first move as captain" {
  tab = open_match(Setup { chart: 14, first_captain: :two, has_supplies: true })
  wait(1s)
  expect announced(tab) == ["Harbor–Auk widened to 5. The convoy is 12."]
}

test "a screen reader is told what the computer's first move cost, and Undo can't take that back" {
  tab = open_match(Setup { computer: :pilot, first_captain: :two, has_supplies: true })
  wait(1s)
  expect announced(tab) == ["Eider–Ivory widened to 5, for 2 sacks. The convoy is 14."]
  expect tab.is_disabled("Undo")
}

// The newest line of the log, and the convoy that's shown beside the chart.
fn latest_news(tab: BrowserTab) -> List<Text> {
  ["{tab.texts(css(".logbook li span"))[0]}. The convoy is {convoy_size(tab)}."]
}

// The deckhand ices the first winter in, and then sends three convoys of its own.
test "all through a match, a screen reader is told each of the computer's moves, and no other" {
  set_time_limit(300s)
  tab = open_without_supplies()
  for day in 1..=8 {
    before = announced(tab)
    tab.click(marker("Harbor–Auk"))
    if day % 4 == 0 { tab.click("Skip") }
    expect announced(tab) == before
    wait(1500ms)
    expect announced(tab) == latest_news(tab)
  }

  expect announced(tab) == ["Krill–Narwhal locked. The convoy is 0."]
  tab.click(css("dialog button", text: "Swap roles"))
  expect announced(tab) == []
  for day in 1..=12 {
    wait(1s)
    news = latest_news(tab)
    expect announced(tab) == news and tab.is_visible("Skip") == (day % 4 == 0)
    if day % 4 == 0 { tab.click("Skip") }
    if day == 12 { break }
    tab.press_in(css(".is-allowed:nth-last-child(1 of .is-allowed)"), "enter")
    expect announced(tab) == news
  }

  expect tab.texts(css("dialog h2")) == ["Deckhand wins"] and announced(tab) == []
}

test "a screen reader is told of a move that's made behind a dialog, but not again as that closes" {
  tab = open_without_supplies()
  tab.click("Harbor–Auk, width 5")
  tab.click(each("How to play", "New match"))
  wait(1s)
  expect announced(tab) == ["Eider–Ivory locked. The convoy is 10."]
  tab.press("escape")
  expect announced(tab) == []
}

test "Undo tells a screen reader no move, and the same move is told again when it's made again" {
  set_time_limit(120s)
  tab = open_without_supplies()
  for _ in 0..2 {
    tab.click(marker("Harbor–Auk"))
    wait(1s)
  }

  news = latest_news(tab)
  tab.click("Undo")
  wait(1s)
  expect announced(tab) == []
  tab.click("Harbor–Auk, width 8")
  wait(1s)
  expect announced(tab) == news
}

test "undoing a swap of roles brings back the first winter's result, and announces no move" {
  set_time_limit(120s)
  tab = open_page()
  for day in 1..=8 {
    tab.click(marker("Harbor–Auk"))
    if day % 4 == 0 { tab.click("Skip") }
    wait(1s)
  }

  expect tab.texts(css("dialog > p"))[0].starts_with("Iced in on night 8.")
  tab.click(css("dialog button", text: "Swap roles"))
  wait(1s)
  expect announced(tab) == latest_news(tab)
  tab.click("Undo")
  wait(1s)
  expect tab.texts(css("hgroup p")) == ["First winter"]
  expect tab.texts(css("tbody tr"))[0] == "You 8 2 0 10"
  expect tab.texts(css("dialog > p"))[1] == "The total to beat is 10 ships."
  expect announced(tab) == []
}

test "a screen reader is told the computer's move in each tab, whichever of them made it" {
  set_time_limit(120s)
  tabs = [open_without_supplies(), open_page()]
  tabs[0].click("Harbor–Auk, width 5")
  wait(2s)
  for tab in tabs {
    expect announced(tab) == ["Eider–Ivory locked. The convoy is 10."]
  }
}

test "a tab that catches up tells a screen reader the computer's reply, and not another match's" {
  set_time_limit(120s)
  is_same_match = each(true, false)
  tab = open_without_supplies()
  tab.click("Harbor–Auk, width 5")
  opening = if is_same_match { "Harbor–Auk" } else { "Harbor–Bear" }
  newest = save_unheard(tab, steps_on(1, [opening, "Eider–Ivory"]))
  wait(1s)

  // The news of that save comes late.
  tab.store(:local, "match", newest)
  expect announced(tab) == if is_same_match { latest_news(tab) } else { [] }
}
