// A click that dives on the stage or closes a dialog uncovers something that she never aimed at. So
// the second half of a double click there does nothing, whatever it lands on.
//
// A click or a tap comes as three events, in this order:
// 1. pointerdown, at which `press` settles whether it's a second half.
// 2. pointerup, at which it may become a first half, by `allow_dive` or `lift`.
// 3. click, on which buttons act. That's the end of it, and `end_click` stops a second half's.
import browser
import ./geometry { Point }

// Two clicks or taps this close, in milliseconds and in pixels, are a double click. That's a longer
// pause than extra/gestures allows.
const longest_pause = 500.0
const farthest_apart = 24.0

// `time` is when it happened, which may be well before a busy page hears of it.
data Click { spot: Point, time: F64 }

fn Click.new(event: PointerEvent) -> Click {
  Click { spot: Point(event.client_x, event.client_y), time: event.time_stamp }
}

fn Click.doubles(self, first: Click) -> Bool {
  @time - first.time <= longest_pause and @spot.distance_to(first.spot) <= farthest_apart
}

// The last click that dived on the stage, or was in a dialog.
var first_half: Click? = none

// Whether the click that's under way is the second half of a double click.
var is_second_half = false

pub fn press(event: PointerEvent) {
  @is_second_half = @first_half is some(first) and Click(event).doubles(first)
}

// The stage asks this as the pointer lifts, since it dives then and not on the click.
pub fn allow_dive(event: PointerEvent) -> Bool {
  if @is_second_half { return false }

  @first_half = Click(event)
  true
}

pub fn lift(event: PointerEvent) {
  if is_in_dialog(browser.event_of(event.handle)?.target_element) { @first_half = Click(event) }
}

// A handler would hear a click only after its button had, so this takes a listener.
task listen { window.on_click(end_click, capture: true) }

fn end_click(event: browser.PointerEvent) {
  // A dialog that's still open takes both halves. A key that presses a button sends a click too,
  // whose count is 0.
  if @is_second_half and not is_in_dialog(event.target_element) and event.detail > 0 {
    event.stop_propagation()
  }

  @is_second_half = false
}

fn is_in_dialog(target: Element?) -> Bool { target?.closest("dialog") is not none }
