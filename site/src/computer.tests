import json
import test_tabs { css, wait }
import ./fixtures { hoarding_winter, voyage_to_sea }
import ./game { Setup }
import ./page_helpers {
  marker, open_match, open_page, open_without_supplies, play_to_first_convoy, turn_says,
}

with test_tabs

test "the computer's frost waits for the icebreaker to steam to its channel" {
  tab = open_match(Setup { has_supplies: true })
  tab.click(marker("Mink–Sea"))
  wait(2s)
  expect tab.count(css(".logbook li")) == 1
  wait(1s)
  expect tab.count(css(".logbook li")) == 2
}

test "on the last night, the ice master locks a channel outside the bottleneck, as a hint would" {
  tab = open_match(Setup { chart: 11, computer: :ice_master, has_supplies: false }, voyage_to_sea)
  wait(1s)
  expect tab.texts(css(".logbook li span"))[0] == "Fox–Jaeger locked"
}

test "the computer's snap is saved as one, and so is there after a reload" {
  tab = open_match(Setup { computer: :ice_master, has_supplies: true }, hoarding_winter)
  wait(1s)
  tab.reload()
  expect tab.texts(css(".logbook li span"))[0] == "Gull–Krill locked, with a snap"
}

test "when two tabs both think for the computer, it moves once" {
  set_time_limit(120s)
  tabs = [open_without_supplies(), open_page()]
  tabs[0].click("Harbor–Auk, width 5")
  wait(300ms)
  tabs[1].click("Harbor–Cod, width 3")
  wait(2s)
  for tab in tabs {
    expect tab.texts(css(".logbook li span")) == ["Eider–Ivory locked", "Harbor–Auk widened to 8"]
    expect tab.stored(:local, "match")
      == json.encode(session.Record { steps: [:choose(0), :choose(13)] })
  }
}

test "the computer waits for a convoy in every tab, whichever of them sent it out" {
  set_time_limit(120s)
  (tab, other) = (open_without_supplies(), open_page())
  play_to_first_convoy(tab)
  wait(2s)
  for either in [tab, other] {
    expect turn_says(either)[1] == "A convoy of 9 ships puts to sea."
  }
}
