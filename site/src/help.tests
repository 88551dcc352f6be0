import test_tabs { css }
import ./game { Setup }
import ./page_helpers { open_match, open_page }

with test_tabs

test "the rules explain coal, snaps and icing in" {
  tab = open_page()
  tab.click("How to play")
  for part in ["has 6 sacks of coal", "has 2 cold snaps", "the winter ends at once"] {
    expect tab.has_text(css("dialog"), part)
  }
}

test "the key and the rules explain the figures, with supplies and without" {
  tab = open_match(Setup { has_supplies: each(false, true) })
  expect tab.texts(css(".legend li:has(.figure)"))
    == ["+2 The convoy would gain 2 ships", "−1 The convoy would lose 1"]
  tab.click("How to play")
  expect tab.has_text(
    css("dialog"),
    "+2 if it would grow by two ships, and −1 if it would lose one.",
  )
}
