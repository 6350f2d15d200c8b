// The lawn, with the game on it.
import ./drawing/flight { Flight }
import ./drawing/guides { Caption, Guide, Mallet, Tracks, TruePaths }
import ./drawing/petals { Petals }
import ./drawing/pieces { BallPiece, BallShine, HoopIron, HoopMarking }
import ./drawing/scenery { PracticeSign, Scenery }
import ./drawing/svg
import ./flying
import ./game
import ./presses/dragging
import ./rules/lawn { Placed }
import ./rules/run { Run }
import ./rules/shot { Shot }

pub view Court() {
  live run = game.shown.run
  live shot = game.shown.shot

  <svg
    id="court"
    class="court"
    class.aiming={game.is_aiming}
    class.dragging={dragging.is_dragging}
    class.practice={game.is_practice}
    viewBox={svg.view_box}
    role="img"
    aria-label={if game.is_practice { "The practice lawn" } else { "The lawn" }}
    on.pointerdown={dragging.press(event)}
    on.mousedown={dragging.confirm_mouse_press()}
    on.pointermove={dragging.follow(event)}
    on.pointerup={dragging.end(event)}
    on.pointercancel={dragging.cancel(event)}
  >
    <BallShine/>
    <Scenery obstacles={@run.lawn.obstacles}/>
    if game.is_practice { <PracticeSign/> }
    for i, hoop in @run.lawn.hoops key i {
      <HoopMarking hoop={hoop} number={i + 1} progress={pieces.progress(i + 1, @run.card.hoops)}/>
    }
    if flying.shown is some(shown) {
      <InFlight shown={shown}/>
    } else {
      <AtRest run={@run} shot={@shot}/>
    }
    for i, hoop in @run.lawn.hoops key i { <HoopIron hoop={hoop}/> }
    if @run.card.is_complete() { <Petals/> }
  </svg>
}

view InFlight(shown: Flight) {
  <Tracks roll={shown.stroke.roll} time={shown.time()}/>
  <Mallet
    shot={shown.stroke.shot}
    ball={shown.stroke.roll.path(:white)[0]}
    backswing={shown.backswing()}
    opacity={max(0.0, 1.0 - 2.0 * shown.time())}
  />
  for placed in shown.balls() { <BallPiece placed={placed}/> }
}

view AtRest(run: Run, shot: Shot) {
  if run.strokes.last() is some(stroke) {
    <g class="last-stroke" class.faded={not run.card.is_over}>
      <Tracks roll={stroke.roll} time={1.0}/>
    </g>
    if run.card.is_over {
      for placed in stroke.roll.balls_at(1.0) { <BallPiece placed={placed}/> }
    }
  }
  if not run.card.is_over { <LinedUp run={run} shot={shot}/> }
}

view LinedUp(run: Run, shot: Shot) {
  live starts = shot.starts(run.partner_place())
  live landings = shot.landings(run.partner_place())

  <Guide ball={run.card.partner()} from={@starts.partner} to={@landings.partner}/>
  <Guide ball={:white} from={@starts.yours} to={@landings.yours}/>
  if game.forecast is some(forecast) { <TruePaths roll={forecast.stroke.roll}/> }
  <Mallet shot={shot} ball={@starts.yours} backswing={0.0} opacity={1.0}/>
  for placed in run.partners { <BallPiece placed={placed}/> }
  <BallPiece placed={Placed { ball: :white, place: @starts.yours }}/>
  if game.is_aiming and run.strokes.is_empty() and not dragging.has_dragged {
    is_yours_lower = @landings.yours.y >= @landings.partner.y
    <Caption place={@landings.partner} text="Drag: Red stops here" is_below={not is_yours_lower}/>
    <Caption place={@landings.yours} text="Drag: you stop here" is_below={is_yours_lower}/>
  }
  if not run.has_room_for(shot) {
    <path class="no-room" d="M -9 -9 L 9 9 M 9 -9 L -9 9" transform={svg.placing(@starts.yours)}/>
  }
}
