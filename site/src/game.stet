// The player's game.
import ./drawing/flight { Flight }
import ./records
import ./rules/attempt { Attempt }
import ./rules/gardens { Garden }
import ./rules/shot { Shot }

const garden_key = "garden"

pub var garden = last_garden()
pub var current = Attempt(last_garden().lawn())

// The runs in the other gardens, which wait for the player to come back.
var set_aside = Map<Garden, Attempt>()

// While the balls roll, how the stroke turns out waits in `outcome`, so that nothing on the page
// gives it away.
pub var in_flight: Flight? = none
var outcome: Attempt? = none

pub live is_aiming = @outcome is none and not @current.run.card.is_over
pub live has_room = @current.run.has_room_for(@current.shot)

fn last_garden() -> Garden {
  Garden.from_name(Storage.get(:local, garden_key) else "") else :vicarage
}

pub fn line_up(shot: Shot) {
  if @is_aiming { @current.shot = shot }
}

pub action strike() {
  skip if running

  var after = copy @current
  if not after.strike() { return }

  var shown = flight.of_last_stroke(after.run, after.shot)
  (@in_flight, @outcome) = (shown, after)
  var last_frame = await Window.next_frame()
  while not shown.is_done() {
    now = await Window.next_frame()

    // A hidden tab gets no frames, so a long gap counts as a short one.
    shown.elapsed += min(now - last_frame, 100.0)
    last_frame = now
    @in_flight = shown
  }

  land()
}

fn land() {
  @current = @outcome else return
  (@in_flight, @outcome) = (none, none)
  records.offer(@garden, @current.run)
}

// A stroke that has been played stands, even if the player doesn't stay to watch it.
fn hurry() {
  strike.stop()
  land()
}

pub fn retake() {
  if not strike.running { @current.retake() }
}

pub fn start_again() {
  hurry()
  @current = Attempt(@garden.lawn())
}

pub fn go_to(chosen: Garden) {
  hurry()
  @set_aside[@garden] = @current
  @garden = chosen
  @current = @set_aside.get(chosen) else Attempt(chosen.lawn())
  _ = Storage.set(:local, garden_key, chosen.name)
}
