import random
import test_tabs { BrowserTab, css, wait }
import ./page_helpers { marker, open_without_supplies, start_match, turn_says }

with test_tabs

test "the keyboard reaches the channels that can be chosen" {
  tab = open_without_supplies()
  tab.focus("Harbor–Auk, width 5")
  tab.press("tab")
  expect turn_says(tab)[1] == "Sail Harbor–Bear, 7 → 10. The convoy stays at 12."
  tab.press("enter")
  expect tab.is_visible("Harbor–Bear, width 10")
}

// Sails Harbor–Auk by the keyboard, and waits for the frost to lock Eider–Ivory.
fn open_by_keyboard() -> BrowserTab {
  tab = open_without_supplies()
  tab.focus("Harbor–Auk, width 5")
  tab.press("enter")
  wait(1s)
  expect tab.is_visible("Eider–Ivory, locked")
  tab
}

fn open_by_click() -> BrowserTab {
  tab = open_without_supplies()
  tab.click("Harbor–Auk, width 5")
  tab.hover(css("h1"))
  wait(1s)
  tab
}

test "a number that keeps the keyboard's focus has its preview after the frost's move, and Undo" {
  tab = open_by_keyboard()
  expect turn_says(tab)[1] == "Sail Harbor–Auk, 8 → 11. The convoy stays at 10."
  tab.press("u")
  expect turn_says(tab)[1] == "Sail Harbor–Auk, 5 → 8. The convoy stays at 12."
}

test "a hint takes the focus from another number, so Enter makes the hinted move" {
  tab = open_by_keyboard()
  tab.press("h")
  expect turn_says(tab)[1] == "Hint: Sail Auk–Dunlin, 3 → 6. The convoy stays at 10."
  expect tab.is_focused("Auk–Dunlin, width 3")
  tab.press("enter")
  expect tab.is_visible("Auk–Dunlin, width 6") and tab.is_visible("Harbor–Auk, width 8")
}

test "the pointer's preview lasts until it leaves, and then the focus has its own again" {
  tab = open_without_supplies()
  tab.focus("Harbor–Auk, width 5")
  tab.hover("Harbor–Cod, width 3")
  expect turn_says(tab)[1] == "Sail Harbor–Cod, 3 → 6. The convoy stays at 12."
  tab.hover(each(css("h1"), "Bear–Fox, width 5"))
  expect turn_says(tab)[1] == "Sail Harbor–Auk, 5 → 8. The convoy stays at 12."
}

const instruction = "Pick a red number to sail that channel. It gets 3 wider."

test "a number that was only clicked or tapped has no preview for keeping the focus" {
  tab = open_without_supplies()
  if each(false, true) {
    tab.tap("Harbor–Auk, width 5")
  } else {
    tab.click("Harbor–Auk, width 5")
    tab.hover(css("h1"))
  }

  wait(1s)
  expect tab.is_focused("Harbor–Auk, width 8")
  expect turn_says(tab)[1] == instruction
}

test "a clicked number is no more the keyboard's after a dialog has given its focus back" {
  tab = open_by_click()
  for key in ["?", "escape"] { tab.press(key) }
  expect tab.is_focused("Harbor–Auk, width 8")
  expect turn_says(tab)[1] == instruction
}

test "the keyboard can take over a number that was clicked, and the pointer can take it back" {
  set_time_limit(120s)
  tab = open_by_click()
  for key in each(["tab", "shift+tab"], ["shift+tab", "tab"], ["enter", "u"]) { tab.press(key) }
  expect turn_says(tab)[1] == "Sail Harbor–Auk, 8 → 11. The convoy stays at 10."
  tab.click("Harbor–Auk, width 8")
  tab.hover(css("h1"))
  wait(1s)
  expect turn_says(tab)[1] == instruction
}

test "a hint takes the focus from a clicked number, but not from the Hint button" {
  tab = open_by_click()
  is_on_button = each(false, true)
  if is_on_button { tab.press_in("Hint", "enter") } else { tab.press("h") }
  expect turn_says(tab)[1] == "Hint: Sail Auk–Dunlin, 3 → 6. The convoy stays at 10."
  expect tab.is_focused(if is_on_button { "Hint" } else { "Auk–Dunlin, width 3" })
  tab.focus("Harbor–Auk, width 8")
  expect turn_says(tab)[1] == "Sail Harbor–Auk, 8 → 11. The convoy stays at 10."
}

test "a pointer that lies still on a number doesn't take the preview from the keyboard" {
  tab = open_without_supplies()
  tab.hover("Harbor–Cod, width 3")
  tab.focus("Harbor–Auk, width 5")
  expect turn_says(tab)[1] == "Sail Harbor–Auk, 5 → 8. The convoy stays at 12."

  // This is all that a browser sends when the page scrolls, or a number swells, under the pointer.
  tab.fire_event("Harbor–Cod, width 3", "pointerenter")
  expect turn_says(tab)[1] == "Sail Harbor–Auk, 5 → 8. The convoy stays at 12."
}

type Press = tab | back_tab | enter | space | hint | undo | rules | nothing | snap

// The name of the channel whose move the page describes. Only such a name has a dash in it.
fn previewed(tab: BrowserTab) -> Text? { channel_in(turn_says(tab)[1]) }

fn channel_in(text: Str) -> Text? {
  text.replace(",", "").words().list().first_where(word => word.contains("–")).map(word => "{word}")
}

test "whatever keys were pressed, a number with the focus previews just the move that it makes" {
  set_time_limit(300s)
  (seed, opponent, has_supplies) =
    each((1, "Deckhand", false), (2, "A friend", false), (3, "A friend", true))
  var rng = random.new(seed)
  tab = open_without_supplies()
  start_match(tab, opponent, has_supplies: has_supplies)
  var moves_made = 0
  for _ in 0..50 {
    if tab.count(css(".marker:focus")) == 0 { tab.focus(marker("Harbor–Auk")) }
    described = previewed(tab)
    can_be_chosen = tab.count(css(".is-allowed:focus")) == 1
    expect described
      == if can_be_chosen { channel_in(tab.name_of(css(".marker:focus"))) } else { none }

    press = Press.all[rng.below(Press.all.size - (if has_supplies { 0 } else { 1 }))]
    match press {
      :tab => tab.press("tab")
      :back_tab => tab.press("shift+tab")
      :enter | :space => {
        logged = tab.count(css(".logbook li"))
        tab.press(press.name)
        log = tab.texts(css(".logbook li span"))
        expect described == if log.size > logged { channel_in(log[0]) } else { none }
        moves_made += log.size - logged
      }
      :hint => tab.press("h")
      :undo => tab.press("u")
      :rules => for key in ["?", "escape"] { tab.press(key) }
      :snap => tab.press("c")
      :nothing => wait(1s)
    }
  }

  expect moves_made >= 4
}
