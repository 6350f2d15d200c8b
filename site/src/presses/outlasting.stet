// A press can outlast what it began on, since a key or another pointer may move the game on while
// it's held. What becomes of it depends on what it holds.
//
// - A drag on the lawn belongs to one stroke, and is forgotten when that stroke goes. The lawn
//   follows only a drag that it saw begin, so the pointer then moves nothing.
// - A finger or a mouse on a slider belongs to one stroke too. But the browser goes on moving the
//   slider, so forgetting isn't enough. The press is marked as lost, and ignored until it lifts.
// - A tap belongs to no stroke, and presses whatever is there as it lifts, which may be Retake
//   where Undo was. So it's stopped if it began in practice or a replay, and ends on the player's
//   own run.
// - A mouse on a button is left to the browser. README.md gives that as a limit.
import browser
import ../game
import ../visiting
import ./dragging
import ./sliding

// Once this changes, the stroke that was being lined up has gone.
live stroke_in_hand =
  (visiting.garden, game.is_practice, game.is_aiming, game.shown.run.strokes.size)

task let_go_of_stroke {
  restart on @stroke_in_hand

  dragging.let_go()
  sliding.let_go()
}

var has_tap_begun_elsewhere = false
var is_stray_tap = false

pub fn note_pointer_down(event: browser.PointerEvent) {
  @is_stray_tap = false
  if event.pointer_type != "mouse" { @has_tap_begun_elsewhere = not game.shows_own_run }
}

pub fn note_lift(event: browser.PointerEvent) {
  @is_stray_tap = event.pointer_type != "mouse" and @has_tap_begun_elsewhere and game.shows_own_run
}

// Whether this mousedown or click comes of such a tap. `detail` is 0 if it comes of a key.
pub fn is_stray(event: MouseEvent) -> Bool { @is_stray_tap and event.detail > 0 }
