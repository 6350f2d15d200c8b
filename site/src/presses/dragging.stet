// Lining up a shot by dragging on the lawn.
import ../drawing/svg
import ../game
import ../rules/grip { Grip }

// Only the pointer that began a drag is followed, so a second finger does nothing.
data Drag { pointer: Int, grip: Grip }

var drag: Drag? = none

// A mouse's pointerdown doesn't say whether it's the second of a double click on a button. So it
// waits here for the mousedown that comes straight after, which listening.stet stops if it is.
var mouse_press: PointerEvent? = none

pub var has_dragged = false

pub live is_dragging = @drag is not none

pub fn press(event: PointerEvent) {
  @mouse_press = none
  if event.touch or event.pen { begin(event) } else { @mouse_press = event }
}

pub fn confirm_mouse_press() {
  if @mouse_press.take() is some(event) { begin(event) }
}

fn begin(event: PointerEvent) {
  if event.button != 0 or @is_dragging or not game.is_aiming { return }

  place = svg.place_of(event)
  held = Grip(game.shown.shot, game.shown.run.partner_place(), place, event.touch)
  game.line_up(held.shot_at(place))
  @drag = Drag { pointer: event.id, grip: held }
  @has_dragged = true
}

pub fn follow(event: PointerEvent) {
  if grip_of(event) is some(held) { game.line_up(held.shot_at(svg.place_of(event))) }
}

pub fn end(event: PointerEvent) {
  if grip_of(event) is not none { @drag = none }
}

// The browser took the pointer away, so the player didn't choose where the drag had got to.
pub fn cancel(event: PointerEvent) {
  held = grip_of(event) else return
  game.line_up(held.before)
  @drag = none
}

pub fn let_go() { @drag = none }

fn grip_of(event: PointerEvent) -> Grip? {
  if @drag is some(drag) and drag.pointer == event.id { drag.grip } else { none }
}
