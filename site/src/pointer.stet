// What a mouse or a finger has done on the chart.
import ./point { Point }

// How far apart the two halves of a double click or tap may be.
const double_click_ms = 500.0
const double_click_pixels = 10.0

// The channel that the pointer is on.
pub var pointed: Int? = none

// The number that has the focus only because it was clicked or tapped.
pub var pressed: Int? = none

// `spot` is in the window's pixels.
data Click { channel: Int, spot: Point, ms: F64 }

// The latest click or tap that made a move.
var last_click: Click? = none

pub fn point_at(channel: Int?) { @pointed = channel }

// The pointer's button goes down just before the number gets the focus.
pub fn note_press(channel: Int) { @pressed = channel }

// The keyboard has taken that focus over, or it has gone elsewhere.
pub fn forget_press() { @pressed = none }

// Whether this is the second half of a double click or tap, whose first half made a move.
pub fn repeats_last_click(channel: Int, event: PointerEvent) -> Bool {
  last = @last_click else return false
  click = click_on(channel, event) else return false

  // The last night begins and ends by shifting the chart, so the same spot may be another
  // channel's.
  is_on_spot = click.spot.distance_to(last.spot) < double_click_pixels
  click.ms - last.ms < double_click_ms and (click.channel == last.channel or is_on_spot)
}

pub fn remember_click(channel: Int, event: PointerEvent) {
  if click_on(channel, event) is some(click) { @last_click = click }
}

pub fn forget_last_click() { @last_click = none }

// Enter and Space send a click event too, but one that counts no presses of the pointer.
fn click_on(channel: Int, event: PointerEvent) -> Click? {
  if event.click_count == 0 { return none }
  Click { channel, spot: Point(event.client_x, event.client_y), ms: event.time_stamp }
}
