// What's drawn to help with a stroke: where the pair is headed, and where it went.
import ../rules/ball { Ball }
import ../rules/lawn
import ../rules/roll { Roll }
import ../rules/shot { Shot }
import ../rules/solid { ball_radius }
import ../rules/vector { Vector }
import ./svg

// A lane as wide as the ball, which shows whether it will clear a hoop's legs, and a ring where it
// would stop on open grass.
pub view Guide(ball: Ball, from: Vector, to: Vector) {
  <g class="guide {ball.name}">
    <polyline class="lane" points={svg.points([from, to])} stroke-width={2.0 * ball_radius}/>
    <polyline class="center" points={svg.points([from, to])}/>
    <g class="ring" transform={svg.placing(to)}>
      <circle class="halo" r={ball_radius + 8.0}/>
      <circle r={ball_radius}/>
    </g>
  </g>
}

// Where each ball that a stroke moves would really go, and where it would stop.
pub view TruePaths(roll: Roll) {
  for ball in Ball.all {
    path = roll.path(ball)
    if path.size > 1 {
      <g class="true-path {ball.name}">
        <polyline points={svg.points(path)}/>
        <circle class="stop" r={ball_radius} transform={svg.placing(path[path.size - 1])}/>
      </g>
    }
  }
}

// How far a caption may reach from its middle, which is on a phone, where it's enlarged.
const caption_reach = Vector { x: 124.0, y: 20.0 }

// A label over or under a ring, for a player who hasn't yet found that they can be dragged. It
// changes sides if it must, and stays on the lawn even when the ring doesn't.
pub view Caption(place: Vector, text: Str, is_below: Bool) {
  (top, bottom) = (caption_reach.y, lawn.height - caption_reach.y)
  offset = if is_below { 40.0 } else { -40.0 }
  y = if top <= place.y + offset <= bottom { place.y + offset } else { place.y - offset }
  x = place.x.clamp(caption_reach.x, lawn.width - caption_reach.x)

  <g class="caption" transform={svg.placing(Vector { x, y: y.clamp(top, bottom) })}>
    <rect x="-76" y="-12" width="152" height="24" rx="12"/>
    <text>{text}</text>
  </g>
}

pub view Mallet(shot: Shot, ball: Vector, backswing: F64, opacity: F64) {
  <g class="mallet" transform={svg.placing(ball, bearing: shot.swing_bearing())} opacity={opacity}>
    <g transform={svg.placing(Vector { y: ball_radius + 1.0 + backswing })}>
      <rect class="shadow" x="-5" y="3" width="15" height="38" rx="3"/>
      <rect class="head" x="-7.5" width="15" height="38" rx="3"/>
      <path class="bands" d="M -7.5 5 h 15 M -7.5 33 h 15"/>
      <circle class="shaft" cy="19" r="3.5"/>
    </g>
  </g>
}

// The tracks that the balls have left in the dew, with a dot at each recorded contact.
pub view Tracks(roll: Roll, time: F64) {
  <g class="tracks">
    for ball in Ball.all {
      path = roll.path(ball, time: time)
      if path.size > 1 { <polyline class={ball.name} points={svg.points(path)}/> }
    }
    for i, mark in roll.marks.filter(it => it.time <= time) key i {
      <g class="mark" transform={svg.placing(mark.place)}>
        <circle class="ripple" r="26"/>
        <circle r="3"/>
      </g>
    }
  </g>
}
