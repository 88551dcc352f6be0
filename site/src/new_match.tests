import test_tabs { css, wait }
import ./game { Setup }
import ./page_helpers {
  open_match, open_page, open_without_supplies, start_match, supplies_left, turn_says,
}

with test_tabs

test "the form for a new match starts from this one's opponent and role, but with supplies" {
  tab = open_match(Setup { chart: 14, computer: :pilot, first_captain: :two, has_supplies: false })
  tab.click("New match")
  expect tab.texts(css("fieldset label:has(:checked) b")) == ["Pilot"]
  expect tab.texts(css("option:checked")) == ["Frost"]
  expect tab.is_checked("Coal and cold snaps")
  expect tab.is_visible("There are charts from 1 to 9999. You're on 14.")
}

test "a first visit has supplies, and a new match has them unless its box is unticked" {
  set_time_limit(120s)
  tab = open_page()
  expect supplies_left(tab) == ["6 sacks", "2"]
  start_match(tab, "A friend", has_supplies: false)
  tab.reload()
  expect tab.count(css(".supplies")) == 0 and tab.count(css(".is-allowed")) == 3
  tab.click("New match")
  expect tab.is_checked("Coal and cold snaps")
  tab.click("Coal and cold snaps")
  tab.click("Cancel")
  start_match(tab, "Pilot")
  tab.reload()
  expect supplies_left(tab) == ["6 sacks", "2"]
}

test "a new match says how far each level looks ahead, with supplies and without" {
  tab = open_page()
  tab.click("New match")
  has_supplies = each(true, false)
  if not has_supplies { tab.click("Coal and cold snaps") }
  for skill in [Skill.pilot, Skill.ice_master] {
    moves = if has_supplies { skill.foresight_with_supplies } else { skill.foresight }
    days = ["no", "one", "two", "three", "four"][moves / 2]
    expect tab.has_text(css("fieldset"), "{skill.title} thinks {days} days ahead")
  }
}

test "a person can open as the frost, and has to keep away from the icebreaker" {
  tab = open_without_supplies()
  start_match(tab, "Ice master", role: "Frost", has_supplies: false)
  expect tab.texts(css("tbody tr")) == ["Ice master – – – 0", "You – – – 0"]
  wait(1s)
  expect turn_says(tab)[0] == "Your move, as frost"
  tab.click("Auk–Bear, width 3")
  expect tab.is_visible("The frost can't touch a channel that's beside the icebreaker.")
  tab.hover("Dunlin–Hare, width 3, convoy −1")
  expect turn_says(tab)[1] == "Narrow Dunlin–Hare, 3 → 2. The convoy shrinks to 11."
  tab.hover("Eider–Ivory, width 2, convoy −2")
  expect turn_says(tab)[1] == "Lock Eider–Ivory for good. The convoy shrinks to 10."
}

test "a chart that doesn't exist is refused, and Cancel keeps the match" {
  tab = open_without_supplies()
  tab.click("Harbor–Auk, width 5")
  tab.click("New match")
  for text in ["", "0", "10000", "ice"] {
    tab.type(css("input[inputmode]"), text)
    expect tab.is_disabled("Cast off")
  }

  tab.click("Cancel")
  expect tab.is_visible("Harbor–Auk, width 8")
}
