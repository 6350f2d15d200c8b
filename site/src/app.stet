import icons { Icon }
import widgets/shortcuts
import widgets/tabs
import widgets/tooltips
import ./court { Court }
import ./game
import ./gardener
import ./help { Help }
import ./panel/buttons { Buttons }
import ./panel/practice_bar { PracticeBar }
import ./panel/scorecard { Outlook, Score, VerdictBox }
import ./panel/sliders { Sliders }
import ./picker { GardenPicker }
import ./presses/listening
import ./record_book { RecordBook }
import ./rules/gardens { Garden }
import ./rules/par { par }
import ./sound
import ./visiting

var shows_help = false
var listener = shortcuts.Listener()

fn press(event: KeyEvent) {
  // A key that's held down would play stroke after stroke, or use up every retake.
  if event.repeat { return }

  shortcut = @listener.press(event, help.commands) else return
  match shortcut {
    :strike => game.strike()
    :retake => game.take_back()
    :start_again => game.start_again()
    :practice => if game.is_practice { game.back_to_own_run() } else { game.practice_own_run() }
    :ask => gardener.ask()
    :mute => sound.toggle()
    :help => @shows_help = true
  }
}

view Page() {
  <main on.mount={listening.start()} on.keydown={press(event)}>
    <Masthead/>
    <GardenPicker/>
    <tabs.Panel id="gardens">
      <div class="game" class.practice={game.is_practice}>
        <Court/>
        if game.is_practice { <PracticeBar/> }
        <Panel/>
      </div>
      <RecordBook garden={visiting.garden} key={visiting.garden}/>
    </tabs.Panel>
    if @shows_help { <Help on.close={@shows_help = false}/> }
    <tooltips.Tooltips/>
  </main>
}

view Masthead() {
  <header>
    <hgroup>
      <h1>"Croquet on Borrowed Balls"</h1>
      <p>"Every stroke splits two balls. Leave yourself a partner farther on."</p>
    </hgroup>
    <button class="ghost" aria-label="How to play" on.click={@shows_help = true}>
      <Icon name={icons.book_open}/>
      <span class="wide-only">"How to play"</span>
    </button>
    <button
      class="ghost icon"
      aria-label="Mute"
      aria-pressed={sound.is_muted}
      data-tip="Mute"
      data-tip-keys="M"
      on.click={sound.toggle()}
    >
      if sound.is_muted { <Icon name={icons.volume_x}/> } else { <Icon name={icons.volume_2}/> }
    </button>
  </header>
}

view Panel() {
  <aside aria-label={if game.is_practice { "The practice" } else { "The run" }}>
    if game.is_practice { <p class="legend">"Practice: nothing here counts"</p> }
    <Score run={game.shown.run} par={par(visiting.garden)}/>
    <VerdictBox run={game.shown.run} par={par(visiting.garden)} is_practice={game.is_practice}>
      if game.is_aiming and not game.has_room and not game.shown.run.is_boxed_in() {
        <p class="note danger">"There's no room for your ball there. Move it round."</p>
      } else if game.shown.run.strokes.is_empty() {
        <p class="note">{visiting.garden.hint}</p>
      } else if game.is_idle
          and not game.is_practice
          and game.shown.run.card.is_complete()
          and visiting.garden.next() is some(next) {
        <button class="onward" on.click={go_on_to(next)}>
          "Next: {next.title}"<Icon name={icons.arrow_right}/>
        </button>
      }
    </VerdictBox>
    if game.forecast is some(forecast) {
      <Outlook forecast={forecast} hoop_count={game.shown.run.card.hoop_count}/>
    }
    <Sliders/>
    <Buttons/>
  </aside>
}

// The button that was pressed is about to go, so the focus needs another place.
fn go_on_to(garden: Garden) {
  game.go_to(garden)
  Window.focus("strike")
}
