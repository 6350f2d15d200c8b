// The stroke that's on the lawn now, whether it's the player's or part of a replay.
import ./drawing/flight { Flight }
import ./rules/attempt { Attempt }
import ./sound

pub var shown: Flight? = none

// Shows the last stroke of `after`, and returns when it's over. The caller then clears it.
pub fn show(after: Attempt) {
  var moving = flight.of_last_stroke(after.run, after.shot)
  @shown = moving
  var last_frame = await Window.next_frame()
  while not moving.is_done() {
    now = await Window.next_frame()

    // A hidden tab gets no frames, so a long gap counts as a short one.
    before = moving.time()
    moving.elapsed += min(now - last_frame, 100.0)
    last_frame = now
    @shown = moving
    if moving.knock_since(before) is some(force) { sound.knock(force) }
  }

  sound.announce(moving.stroke.ruling)
}

pub fn clear() { @shown = none }
