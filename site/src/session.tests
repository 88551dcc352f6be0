import random
import test_tabs { css, wait }
import ./fixtures { shuttling, steps_on }
import ./opponent
import ./page_helpers {
  convoy_size, open_page, open_without_supplies, play_to_first_convoy, save_unheard, start_match,
  turn_says,
}
import ./words

with test_tabs

// This is as the page wrote it, before there were supplies, when a winter went on to day 12.
fn old_save(steps: [Step]) -> Text {
  `{"setup":{"chart":1,"computer":null,"first_captain":"one"},"steps":`
    + json.encode<List<Step>>(steps)
    + `}`
}

fn played_on_after_icing_in() -> List<Step> {
  nights = [
    "Eider–Ivory", "Dunlin–Hare", "Dunlin–Hare", "Krill–Narwhal", "Krill–Narwhal",
    "Jaeger–Narwhal", "Jaeger–Narwhal", "Jaeger–Narwhal", "Mink–Sea", "Mink–Sea", "Mink–Sea",
  ]
  steps_on(1, shuttling(nights) + ["Harbor–Bear"])
}

test "an old save's moves after it was iced in don't count, for Undo either" {
  tab = open_page(saved: old_save(played_on_after_icing_in()))
  expect tab.texts(css("dialog > p"))[0].starts_with("Iced in on night 8.")
  tab.click("See the chart")
  expect tab.texts(css("tbody tr"))[0] == "Player 1 7 2 0 9"
  expect tab.count(css(".logbook li")) == 16 and tab.count(css(".supplies")) == 0
  tab.click("Undo")
  expect turn_says(tab)[0] == "Player 2's move, as frost"
  expect tab.texts(css("[aria-current=step] span")) == ["8"]
  expect tab.is_visible("Jaeger–Narwhal, width 2, convoy −2") and convoy_size(tab) == 2
}

test "an old save keeps the second winter that followed one which was iced in" {
  steps = played_on_after_icing_in() + [:swap_roles, :choose(0)]
  tab = open_page(saved: old_save(steps))
  expect tab.texts(css("tbody tr")) == ["Player 1 7 2 0 9", "Player 2 – – – 0"]
  expect tab.texts(css(".logbook li span")) == ["Harbor–Auk widened to 8"]
  for _ in 0..2 { tab.click("Undo") }
  tab.click("See the chart")
  tab.click("Undo")
  expect tab.is_visible("Jaeger–Narwhal, width 2, convoy −2")
}

test "a reload keeps the match, even while the computer is thinking" {
  tab = open_without_supplies()
  play_to_first_convoy(tab)
  tab.click("Skip")
  tab.reload()
  wait(1s)
  expect tab.texts(css("tbody tr"))[0] == "You 9 – – 9"
  expect tab.texts(css(".logbook li"))[0] == "Night 4 Dunlin–Hare locked −2"
}

test "a match goes on while it can't be saved, and is all saved once it can be" {
  tab = open_without_supplies()
  tab.set_storage_full(true)
  play_to_first_convoy(tab)
  expect tab.is_visible("Your changes couldn't be saved on this device.")
  tab.set_storage_full(false)
  tab.click("Skip")
  wait(1s)
  tab.reload()
  expect tab.count(css(".logbook li")) == 8
}

test "a move in a tab that was left open doesn't wipe out what was played in another" {
  set_time_limit(120s)
  (left_open, tab) = (open_without_supplies(), open_page())
  play_to_first_convoy(tab)
  tab.click("Skip")
  wait(1s)
  left_open.click("Hint")
  left_open.click(css(".is-previewed"))
  tab.reload()
  expect tab.texts(css("tbody tr"))[0] == "You 9 – – 9"
}

test "the computer in a tab that nobody touches doesn't save over a later move" {
  set_time_limit(120s)
  tab = open_without_supplies()
  play_to_first_convoy(tab)
  _ = open_page()
  tab.click("Undo")
  tab.click("Jaeger–Krill, width 4")
  wait(1s)
  tab.reload()
  expect tab.texts(css("tbody tr"))[0] == "You 8 – – 8"
}

test "a move in a tab that hasn't heard of another's catches up, and saves nothing" {
  tab = open_without_supplies()
  newest = save_unheard(tab, steps_on(1, ["Harbor–Auk", "Eider–Ivory"]))
  tab.click("Harbor–Cod, width 3")
  wait(2s)
  expect tab.stored(:local, "match") == newest
  expect tab.texts(css(".logbook li span")) == ["Eider–Ivory locked", "Harbor–Auk widened to 8"]
  expect tab.is_visible("Harbor–Cod, width 3")
}

type Deed = move | undo | computers_move | new_match

// The other tab has either played on, or taken the first move back and made another.
test "whatever a tab does after missing a save, it keeps that save, and can then play on" {
  set_time_limit(300s)
  deed = each(Deed.all)
  names: List<Str> = each(
    ["Harbor–Auk", "Eider–Ivory", "Auk–Dunlin", "Krill–Narwhal"],
    ["Harbor–Bear", "Eider–Ivory"],
  )
  tab = open_without_supplies()
  tab.click("Harbor–Auk, width 5")
  if deed != :computers_move { wait(1s) }
  newest = save_unheard(tab, steps_on(1, names))
  match deed {
    :move => tab.click("Harbor–Auk, width 8")
    :undo => tab.click("Undo")
    :computers_move => wait(1s)
    :new_match => start_match(tab, "A friend", has_supplies: false)
  }

  wait(1s)
  expect tab.stored(:local, "match") == newest
  log = replay(Setup {}, steps_on(1, names)).log.reversed().map(words.log_entry)
  expect tab.texts(css(".logbook li span")) == log
  tab.click("Undo")
  expect tab.stored(:local, "match")
    == json.encode(Record { steps: steps_on(1, names[..names.size - 2]) })
}

// The model is one list of steps, which only Undo shortens.
test "whichever tabs a match is played, undone and reloaded in, they all have every move of it" {
  set_time_limit(300s)
  var rng = random.new(each(1, 2))
  tabs = [open_without_supplies(), open_page()]
  for tab in tabs { tab.resize(390, 800) }
  var steps = List<Step>()
  for _ in 0..12 {
    tab = tabs[rng.below(2)]
    if rng.below(4) == 0 { tab.reload() }
    is_iced_in = replay(Setup {}, steps).winter.is_iced_in()
    if is_iced_in { tab.click("See the chart") }
    if is_iced_in or (rng.below(5) == 0 and not steps.is_empty()) {
      tab.click("Undo")
      steps.truncate(steps.size - 2)
    } else {
      var winter = replay(Setup {}, steps).winter
      move = rng.choice(winter.allowed_moves()) else panic("there's always a move")
      tab.click(words.channel_label(winter.channels[move.at]))
      if winter.day() % 4 == 0 { tab.click("Skip") }
      winter.play(move)
      steps.push(Step.making(move))
      if opponent.choose(winter, :deckhand) is some(reply) { steps.push(Step.making(reply)) }
    }

    wait(1s)
    log = replay(Setup {}, steps).log.reversed().map(words.log_entry)
    for either in tabs { expect either.texts(css(".logbook li span")) == log }
  }
}

test "a damaged save still gives a match that can be played" {
  tab = open_without_supplies()
  damaged = each("ice", `{"setup":{"chart":0}}`, `{"steps":[{"choose":99},"swap_roles"]}`)
  tab.store(:local, "match", damaged)
  tab.reload()
  expect tab.is_disabled("Undo")
  tab.click("Harbor–Auk, width 5")
  expect tab.texts(css(".logbook li")) == ["Day 1 Harbor–Auk widened to 8"]
}

test "a match between friends is still one after a reload" {
  tab = open_without_supplies()
  start_match(tab, "A friend", has_supplies: false)
  tab.reload()
  expect turn_says(tab)[0] == "Player 1's move, as captain"
}
