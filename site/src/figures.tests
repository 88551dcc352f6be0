import random
import test_tabs { BrowserTab, css }
import ./chart { Chart, ChartNumber, channel_name }
import ./fixtures { friends_on, hoarding_winter, voyage_by_gull, winter_after }
import ./game { Setup }
import ./page_helpers {
  channels_matching, convoy_size, marker, open_match, open_without_supplies, supplies_left,
  turn_says,
}
import ./words

fn named(chart: ChartNumber, moves: [Str], is_snap: Bool = false) -> List<Text> {
  winter = winter_after(chart, moves)
  figures_for(winter, is_snap).map(it => "{channel_name(winter.channels[it.at])} {it.change}")
}

test "the captain's figures are gains, with the largest first and ties in the chart's order" {
  expect named(10, []) == ["Mink–Sea 2", "Hare–Loon 1", "Krill–Narwhal 1", "Mink–Narwhal 1"]
  expect named(14, []) == ["Cod–Gull 2", "Harbor–Auk 1", "Harbor–Bear 1", "Bear–Cod 1"]
}

test "the frost's figures are losses, with the largest first, and depend on the snap" {
  expect named(36, ["Auk–Dunlin"]) == ["Cod–Gull -2", "Harbor–Auk -1", "Harbor–Bear -1"]
  expect named(36, ["Auk–Dunlin"], is_snap: true)
    == ["Harbor–Auk -2", "Harbor–Bear -2", "Cod–Gull -2"]
}

test "the figures are what the log would say of each allowed move, all through a winter" (
  number: ChartNumber,
  seed: u32,
  has_supplies: Bool,
) {
  var rng = random.new(seed)
  var winter = Winter(Chart(number).channels, has_supplies: has_supplies)
  while rng.choice(winter.allowed_moves()) is some(move) {
    effect = winter.effect_of(move) else panic("that move was allowed")
    shown = figures_for(winter, move.is_snap).filter(it => it.at == move.at).map(it => it.change)
    expect shown == [effect.new_ships - effect.old_ships].filter(change => change != 0)
    winter.play(move)
  }

  expect figures_for(winter, false) == []
}

// The chart and the list have just these figures, each written as "Mink–Sea +2", and a screen
// reader says them. They're in the list's order.
fn expect_figures(tab: BrowserTab, expected: [Str]) {
  expect tab.count(css(".marker .figure")) == expected.size
  expect tab.count(css(".marker[aria-label*='convoy']")) == expected.size
  rows = tab.texts(css(".figures li"))
  expect rows.size == expected.size
  for i, entry in expected {
    (name, some(figure)) = entry.cut(' ') else panic("that has no figure")
    expect tab.texts(marker(name, part: ".figure")) == [figure]
    expect tab.name_of(marker(name)).ends_with(", convoy {figure}")
    expect rows[i] == "{name} width {tab.texts(marker(name, part: ".width"))[0]} {figure}"
  }
}

const first_on_10: List<Str> = [
  "Mink–Sea +2", "Hare–Loon +1", "Krill–Narwhal +1", "Mink–Narwhal +1",
]

test "the captain's figures stand with the widths and the costs" with test_tabs {
  tab = open_match(friends_on(10))
  expect convoy_size(tab) == 11
  expect_figures(tab, first_on_10)
  names = ["Mink–Sea", "Hare–Loon", "Krill–Narwhal", "Mink–Narwhal"]
  expect names.flat_map(name => tab.texts(marker(name, part: ".width"))) == ["4", "2", "3", "2"]
  expect names.flat_map(name => tab.texts(marker(name, part: ".cost"))) == ["4", "3", "3", "4"]
  expect tab.name_of(marker("Mink–Sea")) == "Mink–Sea, width 4, costs 4 sacks, convoy +2"
}

test "the frost's figures last through a reload, and Undo brings back the captain's"
    with test_tabs {
  set_time_limit(120s)
  losses = ["Hare–Loon −2", "Mink–Narwhal −2", "Krill–Narwhal −1", "Mink–Sea −1"]
  tab = open_match(friends_on(10))
  tab.click(marker("Harbor–Auk"))
  expect_figures(tab, losses)
  tab.reload()
  expect_figures(tab, losses)
  tab.click("Undo")
  expect_figures(tab, first_on_10)
}

test "readying a snap or putting it away changes the figures" with test_tabs {
  set_time_limit(120s)
  plain = ["Cod–Gull −2", "Harbor–Auk −1", "Harbor–Bear −1"]
  tab = open_match(friends_on(36))
  tab.click(marker("Auk–Dunlin"))
  expect convoy_size(tab) == 11
  expect_figures(tab, plain)
  tab.click("Ready a snap")
  expect_figures(tab, ["Harbor–Auk −2", "Harbor–Bear −2", "Cod–Gull −2"])
  tab.click("Put it away")
  expect_figures(tab, plain)
}

test "a reload puts a readied snap away unspent, and the figures follow" with test_tabs {
  tab = open_match(friends_on(36))
  tab.click(marker("Auk–Dunlin"))
  tab.click("Ready a snap")
  tab.reload()
  expect tab.texts(css(".supplies button")) == ["Ready a snap"] and supplies_left(tab)[1] == "2"
  expect_figures(tab, ["Cod–Gull −2", "Harbor–Auk −1", "Harbor–Bear −1"])
}

test "a hint that readies a snap changes the figures" with test_tabs {
  tab = open_match(friends_on(1), hoarding_winter)
  expect tab.texts(marker("Gull–Krill", part: ".figure")) == ["−1"]
  tab.click("Hint")
  expect tab.texts(marker("Gull–Krill", part: ".figure")) == ["−3"]
}

test "a hint that puts a snap away brings back the figures of a plain move" with test_tabs {
  tab = open_match(friends_on(9), voyage_by_gull)
  plain = tab.texts(css(".marker"))
  tab.press("c")
  expect tab.texts(css(".marker")) != plain
  tab.press("h")
  expect tab.texts(css(".marker")) == plain
}

test "without supplies, only the channels beside the icebreaker have figures" with test_tabs {
  tab = open_match(friends_on(9, has_supplies: false))
  expect convoy_size(tab) == 13
  expect_figures(tab, ["Harbor–Auk +1", "Harbor–Bear +1", "Harbor–Cod +1"])
  tab.click(marker("Harbor–Cod"))
  expect convoy_size(tab) == 14
}

test "there are no figures while the computer thinks" with test_tabs {
  tab = open_match(Setup { chart: 14, has_supplies: true })
  expect convoy_size(tab) == 11
  expect_figures(tab, ["Cod–Gull +2", "Harbor–Auk +1", "Harbor–Bear +1", "Bear–Cod +1"])
  tab.click(marker("Cod–Gull"))
  expect convoy_size(tab) == 13
  expect turn_says(tab)[0] == "Deckhand's move, as frost"
  expect_figures(tab, [])
  expect tab.texts(css(".figures p")) == ["These show when it's your move."]
}

test "there are no figures while a convoy sails, or once the winter is iced in" with test_tabs {
  set_time_limit(120s)
  tab = open_match(friends_on(1))
  nights = ["Eider–Ivory", "Dunlin–Hare", "Krill–Narwhal", "Jaeger–Narwhal", "Jaeger–Narwhal"]
  for i, name in nights {
    tab.click(marker("Harbor–Bear"))
    if i == 3 {
      expect_figures(tab, [])
      tab.click("Skip")
      expect_figures(tab, ["Jaeger–Narwhal −1"])
    }

    if i is 1 | 2 { tab.press("c") }
    tab.click(marker(name))
  }

  tab.click(marker("Harbor–Bear"))
  expect_figures(tab, ["Jaeger–Narwhal −2"])
  tab.click(marker("Jaeger–Narwhal"))
  expect tab.texts(css("dialog > p"))[0].starts_with("Iced in on night 6.")
  tab.click("See the chart")
  expect_figures(tab, [])
}

test "a click on a figure makes its move" with test_tabs {
  tab = open_match(friends_on(10))
  tab.tap(marker("Mink–Sea", part: ".figure"))
  expect tab.texts(css(".logbook li")) == ["Day 1 Mink–Sea widened to 7, for 4 sacks +2"]
}

fn expect_clear_figures(tab: BrowserTab, screens: [Int]) {
  for width in screens {
    tab.resize(width, 800)
    numbers = tab.bounding_boxes(css(".marker > *"))
    figures = tab.bounding_boxes(css(".marker .figure"))
    expect figures.size > 0 and figures.all(it => numbers.count(other => it.overlaps(other)) == 1)
  }
}

test "no figure covers a width, a cost or another figure" with test_tabs {
  set_time_limit(120s)
  tab = open_match(friends_on(each(10, 14)))
  expect_clear_figures(tab, [320, 390, 900, 1280])
  tab.click(marker("Harbor–Auk"))
  tab.press("c")
  expect_clear_figures(tab, [320, 390, 900, 1280])
}

test "the figures keep clear on a night when nearly every channel has one" with test_tabs {
  set_time_limit(120s)
  tab = open_match(friends_on(1300), ["Harbor–Auk"])
  tab.press("c")
  expect tab.count(css(".marker .figure")) == 23 and tab.count(css(".figures li")) == 23
  expect_clear_figures(tab, [320, 390, 900, 1280])
}

// At 320 pixels, the corners of some tags touch here, though not their digits.
test "the figures keep clear on a chart whose numbers stand as close as any" with test_tabs {
  set_time_limit(120s)
  expect_clear_figures(open_match(friends_on(52)), [390, 900, 1280])
}

test "when no move would change the convoy, there are no figures, and their list says why"
    with test_tabs {
  tab = open_without_supplies()
  expect_figures(tab, [])
  expect tab.texts(css(".figures p")) == ["No move would change it at once."]
}

test "whichever number is chosen, the convoy changes by its figure, or else stays" with test_tabs {
  set_time_limit(300s)
  (seed, has_supplies) = each((1, true), (2, false))
  var rng = random.new(seed)
  tab = open_match(friends_on(36, has_supplies: has_supplies))
  names = Chart(36).channels.map(channel_name)
  var figures_taken = 0
  for _ in 0..12 {
    if rng.below(2) == 0 { tab.press("c") }
    kind = if rng.below(2) == 0 and tab.count(css(".marker .figure")) > 0 {
      ":has(.figure)"
    } else {
      ""
    }

    choices = channels_matching(tab, ".is-allowed{kind}")
    name = names[rng.choice(choices) else panic("there's always a move")]
    promised = tab.texts(marker(name, part: ".figure")).join("")
    before = convoy_size(tab)
    tab.click(marker(name))
    expect words.signed(convoy_size(tab) - before) == promised
    if promised != "" { figures_taken += 1 }
    if tab.is_visible("Skip") { tab.click("Skip") }
  }

  expect 0 < figures_taken < 12
}
