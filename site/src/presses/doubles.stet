// Tells the second press of a double click or a double tap on a button. The first may have moved or
// removed the button, so the second mustn't reach whatever is there.
import browser
import ../rules/vector { Vector }

// A browser counts a mouse's clicks, by the player's own setting. It has no count for a finger or a
// pen as it lands, so that's a second tap if it's within this many milliseconds and pixels.
const double_tap_time = 500.0
const double_tap_reach = 40.0

// Of the last press that counted: when it clicked a button, and where it was if it was a tap.
var click_time: F64? = none
var tap_place: Vector? = none

pub var is_second_tap = false

// Returns false if the press has to be stopped already, without waiting for its mousedown.
pub fn admit_pointer_down(event: browser.PointerEvent) -> Bool {
  @is_second_tap = false
  if event.pointer_type == "mouse" {
    @tap_place = none

    // A control that's disabled sends no mousedown to stop, but a press on it would move the focus.
    return @click_time is none or event.target_element?.closest(":disabled") is none
  }

  place = Vector { x: event.client_x, y: event.client_y }
  is_soon = @click_time is some(time) and event.time_stamp - time < double_tap_time
  is_near = @tap_place is some(first) and place.distance_to(first) < double_tap_reach
  if is_soon and is_near {
    @is_second_tap = true
    return false
  }

  @click_time = none
  @tap_place = place
  true
}

// `detail` is the count of clicks in a row, which is 0 if a key pressed the button.
pub fn is_second(event: MouseEvent) -> Bool {
  @click_time is not none and (event.detail > 1 or event.detail == 1 and @is_second_tap)
}

// These two hear only of presses that count.
pub fn note_mouse_down() { @click_time = none }

pub fn note_click(event: MouseEvent) {
  // The shade round a dialog closes it as a button would, and its clicks go to the dialog itself.
  target = event.target_element else return
  if target.closest("button") is not none or target.matches("dialog") {
    @click_time = event.time_stamp
  }
}
