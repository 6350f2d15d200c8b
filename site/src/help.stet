// The rules, and the keys.
import widgets/dialog
import widgets/shortcuts { Command }
import ./rules/attempt { retakes_allowed }

pub type Shortcut = strike | retake | start_again | practice | ask | mute | help

pub const commands: List<Command<Shortcut>> = [
  Command { id: Shortcut.strike, label: "Strike", keys: "s" },
  Command {
    id: Shortcut.retake,
    label: "Retake the last stroke, or undo it in practice",
    keys: "r",
  },
  Command { id: Shortcut.start_again, label: "Start a new run", keys: "n" },
  Command { id: Shortcut.practice, label: "Practice, or go back to your run", keys: "p" },
  Command { id: Shortcut.ask, label: "Ask the gardener, in practice", keys: "g" },
  Command { id: Shortcut.mute, label: "Turn the sound off or on", keys: "m" },
  Command { id: Shortcut.help, label: "Show these rules", keys: "?" },
]

pub view Help(on.close) {
  <dialog.Dialog class="help" aria-label="How to play" on.close={on.close()}>
    <h2 tabindex="-1" autofocus>"How to play"</h2>
    <ol>
      <li>
        <strong>"Every stroke is a split. "</strong>
        "Your white ball is set against the ball it last hit, and the mallet drives the two apart."
      </li>
      <li>
        <strong>"Keep the run alive. "</strong>
        "Your ball must pass the next hoop, the way its arrows point, or hit a fresh ball. "
        "Once the two are struck, any touch between your ball and another is a hit, whichever ran "
        "into which."
      </li>
      <li>
        <strong>"Borrow each ball once between hoops. "</strong>
        "A hoop starts the count again. Unless that stroke also hit a ball, you go on from the "
        "same partner, wherever you sent it. So send it somewhere useful."
      </li>
    </ol>
    <h3>"Lining up"</h3>
    <p>
      "The two rings show where the balls would stop on open grass, and collisions are yours to "
      "judge. Drag either ring, or drag your ball to turn the whole stroke."
    </p>
    <p>
      "Or use the sliders. Placement sets your partner's line. Aiming off that line sends your ball "
      "out to that side, and following through carries it farther forward."
    </p>
    <p>
      "You have {retakes_allowed} retakes in a run. Finish in par to earn the garden's star. "
      "Your runs are kept in this browser."
    </p>
    <h3>"Practice"</h3>
    <p>
      "Practice opens a copy of your run, and Practice it a copy of your longest. Nothing there "
      "counts, Undo is unlimited, and a forecast shows just what your stroke would do, bounces and "
      "all. Ask the gardener, and he lines up the best stroke he can find, though he may miss one."
    </p>
    <p>
      "Back to my run is free. Use this stroke lines the practice stroke up in your run, for one "
      "retake. The practice has to stand on your run's strokes, or on all but the last, which that "
      "retake then takes back."
    </p>
    <div class="wide-only">
      <h3>"Keys"</h3>
      <shortcuts.Sheet commands={commands}/>
    </div>
    <button class="primary" on.click={on.close()}>"To the lawn"</button>
  </dialog.Dialog>
}
