// The hoops and the balls.
import ../rules/lawn { Hoop, Placed, hoop_reach, leg_radius }
import ../rules/solid { ball_radius }
import ../rules/vector { Vector, heading }
import ./svg

pub type Progress = passed | next | later

pub fn progress(number: Int, hoops_passed: Int) -> Progress {
  if number <= hoops_passed { :passed } else if number == hoops_passed + 1 { :next } else { :later }
}

pub fn number_place(hoop: Hoop) -> Vector {
  hoop.place + heading(hoop.bearing - 90.0) * (hoop_reach + 18.0)
}

// What's painted on the grass at a hoop: its number, and arrows that lead through it.
pub view HoopMarking(hoop: Hoop, number: Int, progress: Progress) {
  <g class="marking {progress.name}">
    <g transform={svg.placing(hoop.place, bearing: hoop.bearing)}>
      <path class="approach" d="M -17 0 L -44 84 Q 0 98 44 84 L 17 0 Z"/>
      <path class="arrows" d="M -7 40 l 7 -7 l 7 7 M -7 24 l 7 -7 l 7 7 M -7 -14 l 7 -7 l 7 7"/>
    </g>
    <text class="hoop-number" transform={svg.placing(number_place(hoop))}>"{number}"</text>
  </g>
}

// The iron itself, which is drawn over the balls, since they roll under it.
pub view HoopIron(hoop: Hoop) {
  <g class="iron">
    <polyline points={svg.points(hoop.legs())}/>
    for i, leg in hoop.legs() key i { <circle cx={leg.x} cy={leg.y} r={leg_radius}/> }
  </g>
}

// Each partner has its initial on it, so that nobody has to tell them apart by color.
pub view BallPiece(placed: Placed) {
  <g class="ball {placed.ball.name}" transform={svg.placing(placed.place)}>
    <circle class="shadow" cx="2" cy="3" r={ball_radius}/>
    <circle class="paint" r={ball_radius}/>
    <circle fill="url(#shine)" r={ball_radius}/>
    if placed.ball != :white { <text>{placed.ball.title.first_bytes(1)}</text> }
  </g>
}

// A picture that has balls needs this once.
pub view BallShine() {
  <defs>
    <radialGradient id="shine" cx="0.35" cy="0.3" r="0.75">
      <stop offset="0" stop-color="#fff" stop-opacity="0.6"/>
      <stop offset="0.4" stop-color="#fff" stop-opacity="0"/>
      <stop offset="1" stop-color="#000" stop-opacity="0.35"/>
    </radialGradient>
  </defs>
}
