import test_tabs { BrowserTab, css, wait }
import ./fixtures { steps_on }
import ./game { Setup }
import ./page_helpers {
  convoy_size, marker, open_match, open_page, open_without_supplies, save_unheard,
}

with test_tabs

// What's in the live regions that a screen reader can hear, which an open dialog limits to its own.
// The turn's status is left out, since it's said again for every preview.
fn announced(tab: BrowserTab) -> List<Text> {
  scope = if tab.count(css("dialog")) > 0 { "dialog " } else { "" }
  tab.texts(css("{scope}[aria-live]")).filter(text => text != "")
}

test "a screen reader is told the frost's move, apart from the previews, and not after a reload" {
  tab = open_page()
  tab.click("Harbor–Auk, width 5")
  expect announced(tab) == []
  wait(1s)
  expect announced(tab) == ["Eider–Ivory locked. The convoy is 10."]
  expect tab.is_focused("Harbor–Auk, width 8")
  tab.hover("Auk–Dunlin, width 3")
  expect announced(tab) == ["Eider–Ivory locked. The convoy is 10."]
  expect not tab.has_text(css("[role=status]"), "Eider–Ivory")
  tab.reload()
  wait(1s)
  expect announced(tab) == []
}

test "a screen reader is told the computer's first move as captain" {
  tab = open_match(Setup { chart: 14, first_captain: :two, has_supplies: true })
  wait(1s)
  expect announced(tab) == ["Harbor–Auk widened to 5. The convoy is 12."]
}

test "a screen reader is told what the computer's first move cost, and Undo can't take that back" {
  tab = open_match(Setup { computer: :pilot, first_captain: :two, has_supplies: true })
  wait(1s)
  expect announced(tab) == ["Eider–Ivory widened to 5, for 2 sacks. The convoy is 14."]
  expect tab.is_disabled("Undo")
}

// The newest line of the log, and the convoy that's shown beside the chart.
fn latest_news(tab: BrowserTab) -> List<Text> {
  ["{tab.texts(css(".logbook li span"))[0]}. The convoy is {convoy_size(tab)}."]
}

// The deckhand ices the first winter in, and then sends three convoys of its own.
test "all through a match, a screen reader is told each of the computer's moves, and no other" {
  set_time_limit(300s)
  tab = open_without_supplies()
  for day in 1..=8 {
    before = announced(tab)
    tab.click(marker("Harbor–Auk"))
    if day % 4 == 0 { tab.click("Skip") }
    expect announced(tab) == before
    wait(1500ms)
    expect announced(tab) == latest_news(tab)
  }

  expect announced(tab) == ["Krill–Narwhal locked. The convoy is 0."]
  tab.click(css("dialog button", text: "Swap roles"))
  expect announced(tab) == []
  for day in 1..=12 {
    wait(1s)
    news = latest_news(tab)
    expect announced(tab) == news and tab.is_visible("Skip") == (day % 4 == 0)
    if day % 4 == 0 { tab.click("Skip") }
    if day == 12 { break }
    tab.press_in(css(".is-allowed:nth-last-child(1 of .is-allowed)"), "enter")
    expect announced(tab) == news
  }

  expect tab.texts(css("dialog h2")) == ["Deckhand wins"] and announced(tab) == []
}

test "a screen reader is told of a move that's made behind a dialog, but not again as that closes" {
  tab = open_without_supplies()
  tab.click("Harbor–Auk, width 5")
  tab.click(each("How to play", "New match"))
  wait(1s)
  expect announced(tab) == ["Eider–Ivory locked. The convoy is 10."]
  tab.press("escape")
  expect announced(tab) == []
}

test "Undo tells a screen reader no move, and the same move is told again when it's made again" {
  set_time_limit(120s)
  tab = open_without_supplies()
  for _ in 0..2 {
    tab.click(marker("Harbor–Auk"))
    wait(1s)
  }

  news = latest_news(tab)
  tab.click("Undo")
  wait(1s)
  expect announced(tab) == []
  tab.click("Harbor–Auk, width 8")
  wait(1s)
  expect announced(tab) == news
}

test "undoing a swap of roles brings back the first winter's result, and announces no move" {
  set_time_limit(120s)
  tab = open_page()
  for day in 1..=8 {
    tab.click(marker("Harbor–Auk"))
    if day % 4 == 0 { tab.click("Skip") }
    wait(1s)
  }

  expect tab.texts(css("dialog > p"))[0].starts_with("Iced in on night 8.")
  tab.click(css("dialog button", text: "Swap roles"))
  wait(1s)
  expect announced(tab) == latest_news(tab)
  tab.click("Undo")
  wait(1s)
  expect tab.texts(css("hgroup p")) == ["First winter"]
  expect tab.texts(css("tbody tr"))[0] == "You 8 2 0 10"
  expect tab.texts(css("dialog > p"))[1] == "The total to beat is 10 ships."
  expect announced(tab) == []
}

test "a screen reader is told the computer's move in each tab, whichever of them made it" {
  set_time_limit(120s)
  tabs = [open_without_supplies(), open_page()]
  tabs[0].click("Harbor–Auk, width 5")
  wait(2s)
  for tab in tabs {
    expect announced(tab) == ["Eider–Ivory locked. The convoy is 10."]
  }
}

test "a tab that catches up tells a screen reader the computer's reply, and not another match's" {
  set_time_limit(120s)
  is_same_match = each(true, false)
  tab = open_without_supplies()
  tab.click("Harbor–Auk, width 5")
  opening = if is_same_match { "Harbor–Auk" } else { "Harbor–Bear" }
  newest = save_unheard(tab, steps_on(1, [opening, "Eider–Ivory"]))
  wait(1s)

  // The news of that save comes late.
  tab.store(:local, "match", newest)
  expect announced(tab) == if is_same_match { latest_news(tab) } else { [] }
}
