// The bar that goes with the practice lawn.
import icons { Icon }
import ../game
import ../gardener

pub view PracticeBar() {
  <div class="practice-bar" role="group" aria-label="In practice">
    // It isn't disabled while he thinks, so that it keeps the focus.
    <button
      disabled={not gardener.can_ask}
      aria-disabled={gardener.ask.running}
      on.click={gardener.ask()}
    >
      <Icon name={icons.sprout}/>
      "Ask the gardener"
    </button>
    <p class="gardener" role="status">
      if gardener.ask.running {
        <span class="spinner" aria-hidden="true"></span>
        "The gardener is thinking…"
      } else if gardener.saying is some(said) {
        {said}
      }
    </p>

    // Each way out removes its own button, so the focus needs another place.
    <div class="ways-out">
      <button
        disabled={not game.can_use_stroke}
        data-tip="Lines it up in your run, for one retake"
        on.click={
          game.use_stroke()
          Window.focus("strike")
        }
      >
        <Icon name={icons.check}/>
        "Use this stroke"
      </button>
      <button
        on.click={
          game.back_to_own_run()
          Window.focus("strike")
        }
      >
        <Icon name={icons.arrow_left}/>
        "Back to my run"
      </button>
    </div>
  </div>
}
