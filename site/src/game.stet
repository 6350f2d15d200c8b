// The player's game.
import worker
import ./flying
import ./kept_runs
import ./records
import ./rules/advice { Advice, advise }
import ./rules/attempt { Attempt }
import ./rules/gardens { Garden }
import ./rules/kept { Kept }
import ./rules/shot { Shot }
import ./rules/visit { Visit }
import ./rules/words
import ./watching

const garden_key = "garden"

pub var garden = last_garden()
var current = Visit(kept_runs.open(last_garden()))

// The runs in the other gardens, which wait here even if the browser won't keep them.
var set_aside = Map<Garden, Attempt>()

// While the balls roll, how the stroke turns out waits here, so that nothing gives it away.
var outcome: Visit? = none

// The stroke that a finger is sliding to. It's only shown until the finger lifts, since the browser
// may yet take that touch to scroll the page.
var preview: Shot? = none
live previewed = with_shot(@current, @preview)

// What the gardener said of the stroke and the position as they are now.
var said: Text? = none
pub live gardeners_words = if @preview is none { @said } else { none }

// What the lawn and the panel show.
pub live shown = watching.replay?.attempt else @previewed.active()

pub live is_idle = @outcome is none and watching.replay is none
pub live is_aiming = @is_idle and not @current.active().run.card.is_over
pub live is_untouched = @current.is_untouched()
pub live is_practice = @current.practice is not none
pub live shows_own_run = not @is_practice and watching.replay is none
pub live can_practice = @is_idle and not @is_practice
pub live can_ask = @is_aiming and @is_practice
pub live can_take_back = @is_idle and @current.can_take_back()
pub live can_use_stroke = @is_idle and @previewed.can_use_stroke()
pub live forecast = @previewed.forecast()
pub live has_room = @previewed.active().run.has_room_for(@previewed.active().shot)

// A key can move the game on in the middle of a drag or a slide. Once this changes, that belongs to
// a stroke that's gone.
pub live turn = (@garden, @is_practice, @is_aiming, @shown.run.strokes.size)

fn last_garden() -> Garden {
  Garden.from_name(Storage.get(:local, garden_key) else "") else :vicarage
}

fn with_shot(take visit: Visit, shot: Shot?) -> Visit {
  if shot is some(it) { visit.line_up(it) }
  visit
}

// Only a change to the player's own run is kept, since another tab may have kept a newer one.
fn change_visit(make_change: fn(edit Visit)) {
  before = Kept(@current.own)
  make_change(edit @current)
  after = Kept(@current.own)
  if after != before { kept_runs.keep(@garden, after) }
}

pub fn line_up(shot: Shot) {
  @preview = none
  if not @is_aiming or shot == @current.active().shot { return }
  dismiss_gardener()
  change_visit(visit => visit.line_up(shot))
}

pub fn show_preview(shot: Shot) {
  if @is_aiming { @preview = shot }
}

pub fn accept_preview() {
  if @preview is some(shot) { line_up(shot) }
}

pub fn drop_preview() { @preview = none }

pub action ask_gardener() {
  skip if running

  if not @can_ask { return }
  @said = none
  (place, run) = (@garden, @current.active().run)

  // If the worker can't be loaded, the page has to stand still while he thinks.
  advice: Advice? = await worker.run(() => advise(place, run)) else advise(place, run)
  if advice is some(found) { @current.line_up(found.shot) }
  @said = words.gardener_says(advice?.promise)
}

// Whatever changes the stroke or the position calls this, so that he never answers for another.
fn dismiss_gardener() {
  ask_gardener.stop()
  @said = none
}

pub action strike() {
  skip if running

  var after = copy @current
  if not @is_aiming or not after.strike() { return }

  dismiss_gardener()
  @outcome = after
  if after.practice is none {
    records.offer(@garden, after)
    kept_runs.keep(@garden, Kept(after.own))
  }

  await flying.show(after.active())
  end_roll()
}

fn end_roll() {
  @current = @outcome else return
  @outcome = none
  flying.clear()
  records.uncover()
}

// Clears the lawn for something else. A stroke that has been played stands, even if the player
// doesn't stay to watch it.
fn hurry() {
  dismiss_gardener()
  watching.stop()
  strike.stop()
  end_roll()
}

pub fn take_back() {
  if not @can_take_back { return }
  dismiss_gardener()
  change_visit(visit => visit.take_back())
}

pub fn start_again() {
  if watching.replay is not none { return }
  hurry()
  change_visit(visit => visit.start_again())
}

pub fn practice_own_run() {
  if @can_practice { @current.practice_own_run() }
}

pub fn practice_shots(shots: [Shot]) {
  if @can_practice { @current.practice_shots(shots) }
}

pub fn back_to_own_run() {
  hurry()
  @current.leave_practice()
}

pub fn use_stroke() {
  if not @can_use_stroke { return }
  dismiss_gardener()
  change_visit(visit => visit.use_stroke())
}

pub fn go_to(chosen: Garden) {
  hurry()
  @set_aside[@garden] = @current.own
  @garden = chosen
  @current = Visit(@set_aside.get(chosen) else kept_runs.open(chosen))
  _ = Storage.set(:local, garden_key, chosen.name)
}

pub fn watch(title: Str, shots: [Shot]) {
  back_to_own_run()
  watching.watch(title, @garden.lawn(), shots)
}
