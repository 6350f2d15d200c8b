import widgets/tabs
import ./court { Court }
import ./game
import ./panel/controls { Buttons, Sliders }
import ./panel/scorecard { Ruling, Score }
import ./picker { GardenPicker }
import ./record_book { RecordBook }
import ./rules/par { par }

view Page() {
  <main>
    <header>
      <hgroup>
        <h1>"Croquet on Borrowed Balls"</h1>
        <p>"Every stroke splits two balls. Leave yourself a partner farther on."</p>
      </hgroup>
    </header>
    <GardenPicker/>
    <tabs.Panel id="gardens">
      <div class="game">
        <Court/>
        <Panel/>
      </div>
      <RecordBook garden={game.garden} key={game.garden}/>
    </tabs.Panel>
  </main>
}

view Panel() {
  <aside aria-label="The run">
    <Score run={game.shown.run} par={par(game.garden)}/>
    <Ruling run={game.shown.run} par={par(game.garden)}>
      if game.is_aiming and not game.has_room {
        <p class="note danger">"There's no room for your ball there. Move it round."</p>
      } else if game.shown.run.strokes.is_empty() {
        <p class="note">{game.garden.advice}</p>
      }
    </Ruling>
    <Sliders/>
    <Buttons/>
  </aside>
}
