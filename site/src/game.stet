// The player's game.
import ./drawing/flight { Flight }
import ./rules/attempt { Attempt }
import ./rules/gardens { Garden }
import ./rules/shot { Shot }

pub var garden = Garden.vicarage
pub var current = Attempt(Garden.vicarage.lawn())

// The stroke that's on the lawn now. It isn't entered in `current` until the balls have stopped, so
// that nothing on the page gives away how it ends.
pub var in_flight: Flight? = none

pub live is_aiming = @in_flight is none and not @current.run.card.is_over
pub live has_room = @current.run.has_room_for(@current.shot)

pub fn line_up(shot: Shot) {
  if @is_aiming { @current.shot = shot }
}

pub action strike() {
  skip if running

  var after = copy @current
  if not after.strike() { return }

  var shown = flight.of_last_stroke(after.run, after.shot)
  @in_flight = shown
  var last_frame = await Window.next_frame()
  while not shown.is_done() {
    now = await Window.next_frame()

    // A hidden tab gets no frames, so a long gap counts as a short one.
    shown.elapsed += min(now - last_frame, 100.0)
    last_frame = now
    @in_flight = shown
  }

  @current = after
  @in_flight = none
}

pub fn retake() {
  if not strike.running { @current.retake() }
}

pub fn start_again() {
  strike.stop()
  @in_flight = none
  @current = Attempt(@garden.lawn())
}
