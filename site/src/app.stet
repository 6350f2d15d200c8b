import ./drawing/pieces { BallPiece, BallShine, HoopIron, HoopMarking }
import ./drawing/scenery { Scenery }
import ./drawing/svg
import ./rules/gardens { Garden }

view Page() {
  <main>
    <h1>"Croquet on Borrowed Balls"</h1>
    for garden in Garden.all {
      lawn = garden.lawn()
      <svg viewBox={svg.view_box} width="420" role="img" aria-label={garden.title}>
        <BallShine/>
        <Scenery obstacles={lawn.obstacles}/>
        for i, hoop in lawn.hoops key i {
          <HoopMarking hoop={hoop} number={i + 1} progress={pieces.progress(i + 1, 0)}/>
        }
        for placed in lawn.partners { <BallPiece placed={placed}/> }
        for i, hoop in lawn.hoops key i { <HoopIron hoop={hoop}/> }
      </svg>
    }
  </main>
}
