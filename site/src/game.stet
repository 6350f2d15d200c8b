// The player's game.
import ./flying
import ./records
import ./rules/attempt { Attempt }
import ./rules/gardens { Garden }
import ./rules/shot { Shot }
import ./watching

const garden_key = "garden"

pub var garden = last_garden()
var current = Attempt(last_garden().lawn())

// The runs in the other gardens, which wait for the player to come back.
var set_aside = Map<Garden, Attempt>()

// While the balls roll, how the stroke turns out waits here, so that nothing gives it away.
var outcome: Attempt? = none

// What the lawn and the panel show.
pub live shown = watching.replay?.attempt else @current

pub live is_idle = @outcome is none and watching.replay is none
pub live is_aiming = @is_idle and not @current.run.card.is_over
pub live can_retake = @is_idle and @current.can_retake()
pub live has_room = @current.run.has_room_for(@current.shot)

fn last_garden() -> Garden {
  Garden.from_name(Storage.get(:local, garden_key) else "") else :vicarage
}

pub fn line_up(shot: Shot) {
  if @is_aiming { @current.shot = shot }
}

pub action strike() {
  skip if running

  var after = copy @current
  if not @is_aiming or not after.strike() { return }

  @outcome = after
  records.offer(@garden, after.run)
  await flying.show(after)
  land()
}

fn land() {
  @current = @outcome else return
  @outcome = none
  flying.clear()
  records.uncover()
}

// Clears the lawn for something else. A stroke that has been played stands, even if the player
// doesn't stay to watch it.
fn hurry() {
  watching.stop()
  strike.stop()
  land()
}

pub fn retake() {
  if @can_retake { @current.retake() }
}

pub fn start_again() {
  hurry()
  @current = Attempt(@garden.lawn())
}

pub fn go_to(chosen: Garden) {
  hurry()
  @set_aside[@garden] = @current
  @garden = chosen
  @current = @set_aside.get(chosen) else Attempt(chosen.lawn())
  _ = Storage.set(:local, garden_key, chosen.name)
}

pub fn watch(title: Str, shots: [Shot]) {
  hurry()
  watching.watch(title, @garden.lawn(), shots)
}
