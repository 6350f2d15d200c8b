// Makes a double click or a double tap on a button count once. The first press may have moved or
// removed the button, so the second is stopped at the window, before it reaches whatever is there.
// So is a tap that began in practice or a replay, and ends on the player's own run.
import browser
import ./game
import ./presses/sliding
import ./rules/vector { Vector }

// A browser counts a mouse's clicks, by the player's own setting. It has no count for a finger or a
// pen as it lands, so that's a second tap if it's within this many milliseconds and pixels.
const double_tap_time = 500.0
const double_tap_reach = 40.0

// Of the last press that counted: when it clicked a button, and where it was if it was a tap.
var click_time: F64? = none
var tap_place: Vector? = none

var is_second_tap = false

// A finger presses what's there as it lifts, and a key may have put Retake where Undo was.
var has_landed_elsewhere = false
var is_stray_tap = false

pub fn watch() {
  window.on_pointerdown(event => land(event), capture: true)
  window.on_pointerup(event => lift(event), capture: true)
  window.on_mousedown(event => press(event), capture: true)
  window.on_click(event => click(event), capture: true)

  // A slider follows a finger from this event, and the browser's own click and zoom come of it.
  window.on_touchstart(event => if @is_second_tap { drop(event) }, capture: true, passive: false)

  // A key or a click in the middle of a slide acts on the stroke that's showing.
  window.on_keydown(_ => game.accept_preview(), capture: true)
  window.on_click(_ => game.accept_preview(), capture: true)
  window.on_pointerup(event => sliding.release_mouse(event))
}

fn land(event: browser.PointerEvent) {
  @is_second_tap = false
  @is_stray_tap = false
  if event.pointer_type == "mouse" {
    @tap_place = none

    // A control that's disabled sends no mousedown to stop, but a press on it would move the focus.
    if @click_time is not none and event.target_element?.closest(":disabled") is not none {
      drop(event)
    }

    return
  }

  @has_landed_elsewhere = not game.shows_own_run
  place = Vector { x: event.client_x, y: event.client_y }
  is_soon = @click_time is some(time) and event.time_stamp - time < double_tap_time
  is_near = @tap_place is some(first) and place.distance_to(first) < double_tap_reach
  if is_soon and is_near {
    @is_second_tap = true
    drop(event)
  } else {
    @click_time = none
    @tap_place = place
  }
}

fn lift(event: browser.PointerEvent) {
  @is_stray_tap = event.pointer_type != "mouse" and @has_landed_elsewhere and game.shows_own_run
}

fn press(event: MouseEvent) {
  if is_second(event) or is_stray(event) { drop(event) } else { @click_time = none }
}

fn click(event: MouseEvent) {
  if is_second(event) or is_stray(event) { return drop(event) }

  // The shade round a dialog closes it as a button would, and its clicks go to the dialog itself.
  target = event.target_element else return
  if target.closest("button") is not none or target.matches("dialog") {
    @click_time = event.time_stamp
  }
}

// `detail` is the count of clicks in a row, which is 0 if a key pressed the button.
fn is_second(event: MouseEvent) -> Bool {
  @click_time is not none and (event.detail > 1 or event.detail == 1 and @is_second_tap)
}

fn is_stray(event: MouseEvent) -> Bool { @is_stray_tap and event.detail > 0 }

fn drop(event: Event) {
  event.prevent_default()
  event.stop_propagation()
}
