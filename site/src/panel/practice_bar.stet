// The bar under the practice lawn.
import icons { Icon }
import ../game

// Each way out removes its own button, so the focus needs another place.
pub view PracticeBar() {
  <div class="practice-bar" role="group" aria-label="In practice">
    <button
      disabled={not game.can_use_stroke}
      data-tip="Lines it up in your run, for one retake"
      on.click={game.use_stroke(); Window.focus("strike")}
    >
      <Icon name={icons.check}/>
      "Use this stroke"
    </button>
    <button on.click={game.back_to_own_run(); Window.focus("strike")}>
      <Icon name={icons.arrow_left}/>
      "Back to my run"
    </button>
  </div>
}
