// The buttons that play a stroke, take one back, or stop a replay.
import icons { Icon }
import ../game
import ../watching

pub view Buttons() {
  <div class="buttons">
    if watching.replay is some(replay) {
      <button class="primary" autofocus on.click={stop_watching()}>"Stop watching"</button>
      <p class="now-showing">{replay.title}</p>
    } else {
      <PlayButtons/>
    }
  </div>
}

fn stop_watching() {
  watching.stop()
  Window.focus("strike")
}

fn practice() {
  game.practice_own_run()
  Window.focus("strike")
}

fn press_main_button() {
  if game.shown.run.card.is_over { game.start_again() } else { game.strike() }
}

view PlayButtons() {
  live is_over = game.shown.run.card.is_over

  // It's one button, and isn't disabled while the balls roll, so that it keeps the focus.
  <button
    id="strike"
    class="primary"
    aria-disabled={game.strike.running or not (@is_over or game.has_room)}
    on.click={press_main_button()}
  >
    if @is_over { "Play again" } else { "Strike" }
  </button>
  if not game.is_practice {
    <button class="to-practice" disabled={not game.can_practice} on.click={practice()}>
      "Practice"
    </button>
  }
  <button disabled={not game.can_take_back} on.click={game.take_back()}>
    <Icon name={icons.undo_2}/>
    if game.is_practice { "Undo" } else { "Retake ({game.shown.retakes_left})" }
  </button>
  <button disabled={@is_over or game.is_untouched} on.click={game.start_again()}>
    <Icon name={icons.rotate_ccw}/>
    "Start over"
  </button>
}
