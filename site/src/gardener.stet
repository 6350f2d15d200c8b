// The gardener on the page: asking him, what he says, and when he stops.
import worker
import ./game
import ./rules/advice { Advice, advise }
import ./rules/words
import ./visiting

var said: Text? = none

// He spoke of the stroke that's lined up, so he's silent while a preview shows another.
pub live saying = if game.is_previewing { none } else { @said }

pub live can_ask = game.is_aiming and game.is_practice

pub action ask() {
  skip if running

  if not @can_ask { return }
  @said = none
  (garden, run) = (visiting.garden, visiting.current.active().run)

  // If the worker can't be loaded, the page has to stand still while he thinks.
  advice: Advice? = await worker.run(() => advise(garden, run)) else advise(garden, run)
  if advice is some(found) { visiting.change(visit => visit.line_up(found.shot)) }
  @said = words.gardener_says(advice?.promise)
}

// Each change that the player makes calls this, so that he never answers for another position.
pub fn dismiss() {
  ask.stop()
  @said = none
}
