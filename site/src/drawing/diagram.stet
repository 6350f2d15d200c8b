// A run drawn in ink, like a figure in an old croquet manual.
import ../rules/ball { Ball }
import ../rules/lawn { Hoop, Obstacle, hoop_reach }
import ../rules/run { Run, Stroke }
import ../rules/solid { ball_radius }
import ../rules/vector { Vector }
import ./pieces
import ./svg

// If a stroke is `singled_out`, the others are drawn faintly.
pub view Diagram(run: Run, label: Str, singled_out: Size?) {
  <svg class="diagram" viewBox={svg.view_box} role="img" aria-label={label}>
    <defs>
      <pattern
        id="hatching"
        width="6"
        height="6"
        patternUnits="userSpaceOnUse"
        patternTransform="rotate(45)"
      >
        <path class="hatch" d="M 3 0 V 6"/>
      </pattern>
    </defs>
    <rect
      class="frame"
      x="-5"
      y="-5"
      width={lawn.width + 10.0}
      height={lawn.height + 10.0}
      stroke-width="2.5"
    />
    <rect class="frame" width={lawn.width} height={lawn.height}/>
    for i, obstacle in run.lawn.obstacles key i { <Hatched obstacle={obstacle}/> }
    for i, hoop in run.lawn.hoops key i {
      <HoopSign hoop={hoop} number={i + 1} is_passed={i < run.card.hoops}/>
    }
    // Every line goes under every disc, so that none is struck through.
    for i, stroke in run.strokes key i {
      <g class="stroke" class.faint={is_faint(i, singled_out)}><Arrows stroke={stroke}/></g>
    }
    for placed in run.lawn.partners { <Disc ball={placed.ball} place={placed.place}/> }
    for i, stroke in run.strokes key i {
      <g class="stroke" class.faint={is_faint(i, singled_out)}>
        <Discs stroke={stroke} number={i + 1}/>
      </g>
    }
  </svg>
}

fn is_faint(index: Size, singled_out: Size?) -> Bool {
  singled_out is not none and singled_out != index
}

view Hatched(obstacle: Obstacle) {
  match obstacle {
    :hedge(from, to) => {
      <polyline
        class="hedge"
        points={svg.points([from, to])}
        stroke="url(#hatching)"
        stroke-width={2.0 * lawn.hedge_radius}
      />
    }
    :bed(place, radius) | :fountain(place, radius) => {
      <circle class="bed" cx={place.x} cy={place.y} r={radius} fill="url(#hatching)"/>
    }
  }
}

view HoopSign(hoop: Hoop, number: Int, is_passed: Bool) {
  <g class="hoop" class.passed={is_passed}>
    <g transform={svg.placing(hoop.place, bearing: hoop.bearing)}>
      <path d="M {-hoop_reach} 0 H {hoop_reach}"/>
      for x in [-hoop_reach, hoop_reach] key x < 0.0 {
        <path class="point" d="M {x} -8 l 4.5 12 h -9 Z"/>
      }
    </g>
    <text transform={svg.placing(pieces.number_place(hoop))}>"{number}"</text>
  </g>
}

view Arrows(stroke: Stroke) {
  for ball in Ball.all {
    path = stroke.roll.path(ball)
    if path.size > 1 {
      <Arrow ball={ball} path={path} is_knocked={ball != :white and ball != stroke.loan.ball}/>
    }
  }
}

// The stroke's number is where the player's ball was put down.
view Discs(stroke: Stroke, number: Int) {
  live yours = stroke.roll.path(:white)

  for ball in Ball.all {
    path = stroke.roll.path(ball)
    if ball != :white and path.size > 1 { <Disc ball={ball} place={path[path.size - 1]}/> }
  }
  if stroke.ruling is :ended(_) {
    <path
      class="ending"
      d="M -8 -8 L 8 8 M 8 -8 L -8 8"
      transform={svg.placing(@yours[@yours.size - 1])}
    />
  }
  <g class="number" transform={svg.placing(@yours[0])}>
    <circle r={ball_radius}/>
    <text>"{number}"</text>
  </g>
}

// A partner's arrow stops at the edge of the disc that marks where it came to rest.
view Arrow(ball: Ball, path: [Vector], is_knocked: Bool) {
  end = path[path.size - 1]
  last_leg = end - path[path.size - 2]
  tip = if ball == :white { end } else { end - last_leg.unit() * ball_radius }

  <g class="arrow {ball.name}" class.knocked={is_knocked}>
    <polyline points={svg.points(path)}/>
    if last_leg.length() > 2.0 * ball_radius {
      <path
        d="M 0 -1 l 5 13 l -5 -3 l -5 3 Z"
        transform={svg.placing(tip, bearing: last_leg.bearing())}
      />
    }
  </g>
}

view Disc(ball: Ball, place: Vector) {
  <g class="disc {ball.name}" transform={svg.placing(place)}>
    <circle r={ball_radius - 1.0}/>
    <text>{ball.title.first_bytes(1)}</text>
  </g>
}

pub view Key() {
  <ul class="key">
    <Sample ball={:white} is_knocked={false} meaning="Your ball"/>
    <Sample ball={:red} is_knocked={false} meaning="The borrowed ball"/>
    <Sample ball={:blue} is_knocked={true} meaning="A ball that was hit"/>
  </ul>
}

view Sample(ball: Ball, is_knocked: Bool, meaning: Str) {
  <li>
    <svg
      class="arrow {ball.name}"
      class.knocked={is_knocked}
      viewBox="0 -3 36 6"
      aria-hidden="true"
    >
      <polyline points="2,0 34,0"/>
    </svg>
    {meaning}
  </li>
}
