// Lining up a shot with the sliders. A key or a mouse sets one at once. But the browser's slider
// jumps to a finger as it lands, before anyone knows whether it has come to scroll. So a finger
// only previews its stroke, and lines it up as it lifts.
import browser
import ../game
import ../rules/setting { Setting }
import ../rules/shot { Shot }

type Finger =
  | away
  | resting(tapped: F64?)
  | braking  // It landed to stop a page that was gliding, so it isn't a tap.
  | sliding
  | lost  // The slider is no longer this finger's to set.

// Each slider can have a finger of its own.
var fingers = Setting.all.map(_ => Finger.away)

// The slider that the mouse's button went down on, and whether the mouse may still set it.
type Mouse = up | down(Setting) | lost(Setting)

var mouse = Mouse.up

pub fn listen(setting: Setting, input: HTMLElement) {
  input.on_pointerdown(event => press_mouse(setting, event))
  input.on_touchstart(event => land(setting, event), passive: false)
  input.on_touchmove(_ => start_sliding(setting), passive: true)
  input.on_pointercancel(_ => lose_finger(setting))
  input.on_touchend(event => lift(setting, event))
  input.on_touchcancel(event => lift(setting, event))
}

// The browser has moved the slider to this value.
pub fn follow(setting: Setting, value: F64) {
  match @fingers[Int(setting)] {
    :away => if @mouse != :lost(setting) { set_slider(setting, value) }
    :resting(_) => @fingers[Int(setting)] = :resting(value)
    :sliding => if shot_with(setting, value) is some(shot) { game.show_preview(shot) }
    :braking | :lost => {}
  }
}

// Whatever is on a slider now can't set it again before it lifts.
pub fn let_go() {
  for setting in Setting.all { lose_finger(setting) }
  if @mouse is :down(setting) { @mouse = :lost(setting) }
}

fn shot_with(setting: Setting, value: F64) -> Shot? { setting.set_in(game.shown.shot, value) }

fn set_slider(setting: Setting, value: F64) {
  if shot_with(setting, value) is some(shot) { game.line_up(shot) }
}

fn press_mouse(setting: Setting, event: browser.PointerEvent) {
  if event.pointer_type == "mouse" and event.button == 0 { @mouse = :down(setting) }
}

// The button may come up anywhere on the page.
pub fn release_mouse(event: browser.PointerEvent) {
  if event.pointer_type == "mouse" { @mouse = :up }
}

// A touch can't be cancelled if the page is moving, whether it glides or another finger has it.
fn land(setting: Setting, event: TouchEvent) {
  edit finger = @fingers[Int(setting)]
  if finger != :away { return }
  finger = if event.cancelable {
    :resting(none)
  } else if event.touches.size == 1 {
    :braking
  } else {
    :lost
  }
}

fn start_sliding(setting: Setting) {
  edit finger = @fingers[Int(setting)]
  if finger is :resting(_) | :braking { finger = :sliding }
}

fn lose_finger(setting: Setting) {
  edit finger = @fingers[Int(setting)]
  if finger == :sliding { game.drop_preview() }
  if finger != :away { finger = :lost }
}

fn lift(setting: Setting, event: TouchEvent) {
  if not event.target_touches.is_empty() { return }
  match replace(edit @fingers[Int(setting)], :away) {
    :resting(some(tapped)) => set_slider(setting, tapped)
    :sliding => game.accept_preview()
    else => {}
  }
}
