// What the page tests share.
import json
import test_tabs { BrowserTab, css, open_blank_tab, wait }
import ./chart { ChartNumber, chart_width }
import ./game { Setup, Step }
import ./point { Point }

fn load(tab: BrowserTab) -> BrowserTab {
  tab.visit("/")
  tab.set_frame_rate(2)
  tab
}

// A first visit is on chart 1, as captain, against the deckhand, with supplies.
pub fn open_first_visit() -> BrowserTab { load(open_blank_tab()) }

// Opens the match that the browser has. If there's none, it's a first visit's without the supplies.
pub fn open_game() -> BrowserTab {
  tab = open_blank_tab()
  if tab.stored(:local, "match") is none { tab.store(:local, "match", saved_match(Setup {}, [])) }
  load(tab)
}

pub fn open_saved(text: Str) -> BrowserTab {
  tab = open_blank_tab()
  tab.store(:local, "match", "{text}")
  load(tab)
}

// Where a point of the chart is on the canvas.
pub fn on_canvas(tab: BrowserTab, point: Point) -> (F64, F64) {
  box = tab.bounding_box(css("canvas"))
  scale = max(box.width, box.height) / chart_width
  if box.height > box.width {
    (point.y * scale, point.x * scale)
  } else {
    (point.x * scale, point.y * scale)
  }
}

pub fn color_at(tab: BrowserTab, point: Point) -> Text {
  (x, y) = on_canvas(tab, point)
  color = tab.color_at(css("canvas"), x, y)
  "#{color.r.hex(2)}{color.g.hex(2)}{color.b.hex(2)}"
}

pub fn turn_says(tab: BrowserTab) -> List<Text> { tab.texts(css(".turn h2, .turn p")) }

// Plays the captain's first four days. The frost locks Eider–Ivory, and narrows Dunlin–Hare and
// Krill–Narwhal to 2. Then 2 ships can go by Hare, and 7 by Narwhal.
pub fn play_to_first_convoy(tab: BrowserTab) {
  for channel in ["Harbor–Bear, width 7", "Bear–Fox, width 5", "Fox–Jaeger, width 5"] {
    tab.click(channel)
    wait(1s)
  }

  tab.click("Jaeger–Narwhal, width 4, convoy +1")
}

pub fn start_match(
  tab: BrowserTab,
  opponent: Str,
  role: Str = "Captain",
  chart: ChartNumber = 1,
  has_supplies: Bool = false,
) {
  tab.click("New match")
  tab.click(css("label b", text: opponent))
  tab.type("Your role in the first winter", role)
  tab.type(css("input[inputmode]"), "{chart}")
  if not has_supplies { tab.click("Coal and cold snaps") }
  tab.click("Cast off")
}

pub fn saved_match(setup: Setup, steps: [Step]) -> Text {
  `{"setup":` + json.encode(setup) + `,"steps":` + json.encode<List<Step>>(steps) + `}`
}
