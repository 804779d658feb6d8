// A click that dives on the stage or closes a dialog uncovers something that she never aimed at. So
// the second half of a double click there does nothing, whatever it lands on.
import browser
import ./geometry { Point }

// Two clicks or taps this close, in milliseconds and in pixels, are a double click. That's a longer
// pause than extra/gestures allows.
const longest_pause = 500.0
const farthest_apart = 24.0

data Click { spot: Point, time: F64 }

// The last click that dived on the stage, or was in a dialog.
var first: Click? = none

// Whether the press that's under way is the second half of a double click.
pub var is_second = false

// The page hears no press in a dialog, so one that's still open takes a double click as usual.
pub fn press(event: PointerEvent) {
  @is_second = @first is some(first)
    and event.time_stamp - first.time <= longest_pause
    and first.spot.distance_to(Point(event.client_x, event.client_y)) <= farthest_apart
}

pub fn note_dive(event: PointerEvent) {
  @first = Click { spot: Point(event.client_x, event.client_y), time: event.time_stamp }
}

// These listeners come before any handler, and hear the dialogs too.
task listen {
  window.on_pointerup(note_click_in_dialog, capture: true)
  window.on_click(drop_second_click, capture: true)
}

fn note_click_in_dialog(event: browser.PointerEvent) {
  if event.target?.as<Element>()?.closest("dialog") is none { return }

  @first = Click { spot: Point(event.client_x, event.client_y), time: window.performance.now() }
  @is_second = false
}

fn drop_second_click(event: browser.PointerEvent) {
  // A key that presses a button sends a click too, whose count is 0.
  if @is_second and event.detail > 0 { event.stop_propagation() }
  @is_second = false
}
