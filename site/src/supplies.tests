import test_tabs { BrowserTab, css }
import ./game { Setup }
import ./helpers { open_saved, saved_match, shuttling, steps_on, turn_says }

with test_tabs

// Opens a match between friends on chart 1, with supplies, after these moves.
fn open_supplied(names: [Str]) -> BrowserTab {
  open_saved(saved_match(Setup { computer: none, has_supplies: true }, steps_on(1, names)))
}

fn left(tab: BrowserTab) -> List<Text> { tab.texts(css(".supplies b")) }

fn marker(name: Str) -> Text { css("[aria-label^='{name},']") }

fn is_at(tab: BrowserTab, place: Str) -> Bool {
  tab.texts(css(".board > .sr-only")) == ["The icebreaker is at {place}."]
}

test "coal is previewed, spent, logged and given back by Undo" {
  tab = open_supplied([])
  expect tab.texts(css(".supplies p")) == ["Coal: 6 sacks", "Cold snaps: 2"]
  tab.hover("Eider–Ivory, width 2, costs 2 sacks")
  expect turn_says(tab)[1] == "Sail Eider–Ivory, 2 → 5, for 2 sacks. The convoy grows to 14."
  tab.click(marker("Eider–Ivory"))
  expect is_at(tab, "Ivory") and left(tab) == ["4 sacks", "2"]
  expect tab.count(css(".captain .is-spent")) == 2
  expect tab.is_visible("Harbor–Auk, width 5") and tab.is_visible("Auk–Eider, width 3")
  expect tab.texts(css(".logbook li")) == ["Day 1 Eider–Ivory widened to 5, for 2 sacks +2"]
  tab.click("Undo")
  expect is_at(tab, "Harbor") and left(tab) == ["6 sacks", "2"]
  tab.click("Auk–Bear, width 3, costs 1 sack")
  expect is_at(tab, "Bear") and left(tab) == ["5 sacks", "2"]
}

test "a lock on the way raises a channel's cost" {
  tab = open_supplied(["Harbor–Auk", "Fox–Gull"])
  expect tab.is_visible("Ivory–Mink, width 4, costs 2 sacks")
  tab.click("Undo")
  tab.click("Eider–Ivory, width 2")
  tab.click("Ivory–Mink, width 4, costs 3 sacks")
  expect is_at(tab, "Mink") and left(tab)[0] == "3 sacks"
}

test "a channel that costs too much is refused with the reason, and changes nothing" {
  tab = open_supplied([])
  tab.click("Mink–Sea, width 5, costs 4 sacks")
  expect is_at(tab, "Sea")
  tab.click("Eider–Ivory, width 2")
  saved = tab.stored(:local, "match")
  tab.click("Auk–Dunlin, width 3")
  expect tab.is_visible("That channel would cost 3 sacks of coal, with only 2 left.")
  expect tab.stored(:local, "match") == saved and left(tab)[0] == "2 sacks"
  tab.click("Dunlin–Hare, width 3, costs 2 sacks")
  expect left(tab)[0] == "0 sacks"
  tab.click("Fox–Gull, width 4")
  tab.click("Harbor–Auk, width 5")
  expect tab.is_visible("That channel would cost 1 sack of coal, and there's none left.")
  expect tab.count(css(".cost")) == 0
}

test "a channel that locks have cut off is refused with the reason" {
  nights = [
    "Dunlin–Hare", "Dunlin–Hare", "Ivory–Mink", "Ivory–Mink", "Ivory–Mink",
    "Eider–Ivory", "Hare–Loon", "Hare–Loon", "Hare–Loon",
  ]
  tab = open_supplied(shuttling(nights))
  tab.click("Hare–Ivory, width 3")
  expect tab.is_visible("Locks have cut that channel off from the icebreaker.")
  expect left(tab)[0] == "6 sacks"
}

test "before anything is pointed at, the free channels stand out, and the others show their costs" {
  tab = open_supplied([])
  expect tab.texts(css(".is-allowed:not(.costs-coal)")) == ["5", "7", "3"]
  expect tab.texts(css(".cost")).join("") == "111111222222233333344444"
  tab.click("Harbor–Auk, width 5")
  expect tab.count(css(".cost")) == 0
}

test "a match without supplies shows none" {
  tab = open_saved(saved_match(Setup {}, []))
  expect tab.count(css(".supplies, .cost")) == 0
}
