// All that listens to the window. A press that shouldn't count is stopped here, before it reaches
// whatever is under it, so no button needs a guard of its own.
import browser
import ../game
import ./doubles
import ./outlasting
import ./sliding

pub fn start() {
  window.on_pointerdown(event => on_pointer_down(event), capture: true)
  window.on_pointerup(event => outlasting.note_lift(event), capture: true)
  window.on_mousedown(event => on_mouse_down(event), capture: true)
  window.on_click(event => on_click(event), capture: true)

  // A slider follows a finger from this event, and the browser's own click and zoom come of it.
  window.on_touchstart(
    event => if doubles.is_second_tap { drop(event) },
    capture: true,
    passive: false,
  )

  // A key or a click in the middle of a slide acts on the stroke that's showing.
  window.on_keydown(_ => game.accept_preview(), capture: true)
  window.on_click(_ => game.accept_preview(), capture: true)

  window.on_pointerup(event => sliding.release_mouse(event))
}

fn on_pointer_down(event: browser.PointerEvent) {
  outlasting.note_pointer_down(event)
  if not doubles.admit_pointer_down(event) { drop(event) }
}

fn on_mouse_down(event: MouseEvent) {
  if counts(event) { doubles.note_mouse_down() } else { drop(event) }
}

fn on_click(event: MouseEvent) {
  if counts(event) { doubles.note_click(event) } else { drop(event) }
}

fn counts(event: MouseEvent) -> Bool {
  not doubles.is_second(event) and not outlasting.is_stray(event)
}

fn drop(event: Event) {
  event.prevent_default()
  event.stop_propagation()
}
