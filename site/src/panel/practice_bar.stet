// The bar under the practice lawn.
import icons { Icon }
import ../game

pub view PracticeBar() {
  <div class="practice-bar" role="group" aria-label="In practice">
    <button class="back" on.click={go_back()}><Icon name={icons.arrow_left}/>"Back to my run"</button>
  </div>
}

// The button that was pressed is about to go, so the focus needs another place.
fn go_back() {
  game.back_to_own_run()
  Window.focus("strike")
}
