// What the page shows of the player's visit, and each thing that the player can do to it.
import ./flying
import ./gardener
import ./records
import ./rules/gardens { Garden }
import ./rules/shot { Shot }
import ./rules/visit { Visit }
import ./visiting
import ./watching

// The visit as it was before the stroke that's rolling, so that nothing gives that stroke away.
var before_stroke: Visit? = none

// The stroke that a finger is sliding to. It's only shown until the finger lifts, since the browser
// may yet take that touch to scroll the page.
var preview: Shot? = none

// The visit as the player sees it. The live values below read no other, so the buttons always agree
// with the lawn. What the player does goes to `visiting.current`, through `change_visit`.
live apparent = with_shot(@before_stroke else visiting.current, @preview)

// What the lawn and the panel show.
pub live shown = watching.replay?.attempt else @apparent.active()

pub live is_previewing = @preview is not none
pub live is_idle = @before_stroke is none and watching.replay is none
pub live is_aiming = @is_idle and not @apparent.active().run.card.is_over
pub live is_untouched = @apparent.is_untouched()
pub live is_practice = @apparent.practice is not none
pub live shows_own_run = not @is_practice and watching.replay is none
pub live can_practice = @is_idle and not @is_practice
pub live can_take_back = @is_idle and @apparent.can_take_back()
pub live can_use_stroke = @is_idle and @apparent.can_use_stroke()
pub live forecast = @apparent.forecast()
pub live has_room = @apparent.active().run.has_room_for(@apparent.active().shot)

fn with_shot(take visit: Visit, shot: Shot?) -> Visit {
  if shot is some(it) { visit.line_up(it) }
  visit
}

fn change_visit(make_change: fn(edit Visit)) {
  gardener.dismiss()
  visiting.change(make_change)
}

pub fn line_up(shot: Shot) {
  @preview = none
  if not @is_aiming or shot == visiting.current.active().shot { return }
  change_visit(visit => visit.line_up(shot))
}

pub fn show_preview(shot: Shot) {
  if @is_aiming { @preview = shot }
}

pub fn accept_preview() {
  if @preview is some(shot) { line_up(shot) }
}

pub fn drop_preview() { @preview = none }

// The stroke stands at once, and the roll only shows it.
pub action strike() {
  skip if running

  var after = copy visiting.current
  if not @is_aiming or not after.strike() { return }

  @before_stroke = visiting.current
  if after.practice is none { records.offer(visiting.garden, after) }
  change_visit(visit => visit = copy after)

  await flying.show(after.active())
  end_roll()
}

// Shows how the stroke turned out.
fn end_roll() {
  if @before_stroke is none { return }
  @before_stroke = none
  flying.clear()
  records.uncover()
}

fn skip_roll() {
  strike.stop()
  end_roll()
}

pub fn take_back() {
  if @can_take_back { change_visit(visit => visit.take_back()) }
}

pub fn start_again() {
  if watching.replay is not none { return }
  skip_roll()
  change_visit(visit => visit.start_again())
}

pub fn practice_own_run() {
  if @can_practice { change_visit(visit => visit.practice_own_run()) }
}

pub fn practice_shots(shots: [Shot]) {
  if @can_practice { change_visit(visit => visit.practice_shots(shots)) }
}

pub fn use_stroke() {
  if @can_use_stroke { change_visit(visit => visit.use_stroke()) }
}

// Leaves the player's own run at rest on the lawn, whatever was there.
pub fn back_to_own_run() {
  watching.stop()
  skip_roll()
  change_visit(visit => visit.leave_practice())
}

pub fn go_to(chosen: Garden) {
  back_to_own_run()
  visiting.go_to(chosen)
}

pub fn watch(title: Str, shots: [Shot]) {
  back_to_own_run()
  watching.watch(title, visiting.garden.lawn(), shots)
}
