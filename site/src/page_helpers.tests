// How page tests open the page, find things on it and play. A match that a helper opens or starts
// has supplies, unless the helper's name or the test says otherwise.
import json
import test_tabs { BrowserTab, css, open_blank_tab, wait }
import ./chart { ChartNumber, chart_width }
import ./fixtures { steps_on }
import ./game { Setup, Step }
import ./point { Point }
import ./session { Record }

// Opens a tab on the match that the browser has, after saving this text as that match. With nothing
// saved, it's a first visit: chart 1, as captain, against the deckhand.
pub fn open_page(saved: Text? = none) -> BrowserTab {
  tab = open_blank_tab()
  if saved is some(text) { tab.store(:local, "match", text) }
  tab.visit("/")
  tab.set_frame_rate(2)
  tab
}

// Opens a match in which these channels have been chosen.
pub fn open_match(setup: Setup, moves: [Str] = []) -> BrowserTab {
  steps = json.encode<List<Step>>(steps_on(setup.chart, moves))
  open_page(saved: `{"setup":` + json.encode(setup) + `,"steps":` + steps + `}`)
}

// Opens a first visit's match, but without its supplies.
pub fn open_without_supplies() -> BrowserTab { open_match(Setup { has_supplies: false }) }

// Another tab saves these steps of open_without_supplies's match, and this one doesn't hear of it.
pub fn save_unheard(tab: BrowserTab, take steps: List<Step>) -> Text {
  text = json.encode(Record { steps })
  tab.store(:local, "match", text, is_heard: false)
  text
}

// Fills in the form for a new match.
pub fn start_match(
  tab: BrowserTab,
  opponent: Str,
  role: Str = "Captain",
  chart: ChartNumber = 1,
  has_supplies: Bool = true,
) {
  tab.click("New match")
  tab.click(css("label b", text: opponent))
  tab.type("Your role in the first winter", role)
  tab.type(css("input[inputmode]"), "{chart}")
  if not has_supplies { tab.click("Coal and cold snaps") }
  tab.click("Cast off")
}

// The button that has a channel's number, or else a part of it, such as ".cost".
pub fn marker(name: Str, part: Str = "") -> Text { css("[aria-label^='{name},'] {part}") }

// The positions of the channels whose buttons match a selector, such as ".is-allowed".
pub fn channels_matching(tab: BrowserTab, selector: Str) -> List<Int> {
  List
    .filled_by(tab.count(css(".marker")), at => at)
    .filter(at => tab.count(css("#channel-{at}{selector}")) == 1)
}

pub fn turn_says(tab: BrowserTab) -> List<Text> { tab.texts(css(".turn h2, .turn p")) }

// The size of the convoy, as the panel beside the chart gives it.
pub fn convoy_size(tab: BrowserTab) -> Int {
  texts = tab.texts(css(".convoy-size"))
  ships = texts[0].cut(' ').0.to_int() else panic("that isn't a number")
  expect texts == [ships.with_noun("ship", "ships")]
  ships
}

pub fn is_icebreaker_at(tab: BrowserTab, place: Str) -> Bool {
  tab.texts(css(".board > .sr-only")) == ["The icebreaker is at {place}."]
}

// What the log says of each move, from the first to the latest.
pub fn log_of(tab: BrowserTab) -> List<Text> { tab.texts(css(".logbook li span")).reversed() }

// What's left of the coal and of the snaps.
pub fn supplies_left(tab: BrowserTab) -> List<Text> { tab.texts(css(".supplies b")) }

pub fn is_snap_readied(tab: BrowserTab) -> Bool { tab.is_visible("Put it away") }

// Where a point of the chart is on the canvas.
pub fn on_canvas(tab: BrowserTab, point: Point) -> (F64, F64) {
  box = tab.bounding_box(css("canvas"))
  scale = max(box.width, box.height) / chart_width
  if box.height > box.width {
    (point.y * scale, point.x * scale)
  } else {
    (point.x * scale, point.y * scale)
  }
}

pub fn color_at(tab: BrowserTab, point: Point) -> Text {
  (x, y) = on_canvas(tab, point)
  color = tab.color_at(css("canvas"), x, y)
  "#{color.r.hex(2)}{color.g.hex(2)}{color.b.hex(2)}"
}

// Moves the pointer to a point of the chart, whether that's on a number or on the canvas.
pub fn point_to(tab: BrowserTab, point: Point) {
  (x, y) = on_canvas(tab, point)
  tab.point_at(css(".board"), x, y)
}

// Clicks wherever the pointer is.
pub fn click_here(tab: BrowserTab) {
  tab.pointer_down()
  tab.pointer_up()
}

// Plays the captain's first four days after open_without_supplies. The frost locks Eider–Ivory, and
// narrows Dunlin–Hare and Krill–Narwhal to 2. Then 2 ships can go by Hare, and 7 by Narwhal.
pub fn play_to_first_convoy(tab: BrowserTab) {
  for channel in ["Harbor–Bear, width 7", "Bear–Fox, width 5", "Fox–Jaeger, width 5"] {
    tab.click(channel)
    wait(1s)
  }

  tab.click("Jaeger–Narwhal, width 4, convoy +1")
}
