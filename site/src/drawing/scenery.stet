// The parts of a garden that never change: its grass, its boards and what's planted in it.
import random
import ../rules/lawn { Obstacle }
import ../rules/vector { Vector, heading }
import ./svg

const stripe_width = 50.0

// Each of a sunflower's seeds is this many degrees round from the last, which spreads them evenly.
const golden_angle = 137.5

// A clump of leaves or a flower. `shade` picks one of three colors.
data Sprig { place: Vector, radius: F64, shade: Int }

pub view Scenery(obstacles: [Obstacle]) {
  <defs>
    <radialGradient id="sunlight" cx="0.3" cy="0.2" r="1">
      <stop offset="0" stop-color="#f4ffb0" stop-opacity="0.22"/>
      <stop offset="0.55" stop-color="#f4ffb0" stop-opacity="0"/>
      <stop offset="0.55" stop-color="#06240f" stop-opacity="0"/>
      <stop offset="1" stop-color="#06240f" stop-opacity="0.3"/>
    </radialGradient>
  </defs>
  <rect
    class="boards"
    x={-svg.margin}
    y={-svg.margin}
    width={svg.width}
    height={svg.height}
    rx="9"
  />
  <rect class="board-edge" x="-3" y="-3" width={lawn.width + 6.0} height={lawn.height + 6.0}/>
  <rect class="grass" width={lawn.width} height={lawn.height}/>
  for i in 0..7 {
    <rect class="stripe" x={F64(i) * 2.0 * stripe_width} width={stripe_width} height={lawn.height}/>
  }
  <rect fill="url(#sunlight)" width={lawn.width} height={lawn.height}/>
  <path class="board-shadow" d="M 2 {lawn.height} V 2 H {lawn.width}"/>
  for i, obstacle in obstacles key i {
    match obstacle {
      :hedge(from, to) => <Hedge from={from} to={to}/>
      :bed(place, radius) => <Bed place={place} radius={radius}/>
      :fountain(place, radius) => <Fountain place={place} radius={radius}/>
    }
  }
}

// This hangs from the top boards of the practice lawn.
pub view PracticeSign() {
  <g class="sign" transform={svg.placing(Vector { x: lawn.width / 2.0, y: -svg.margin })}>
    <rect x="-80" y="-8" width="160" height="36" rx="8"/>
    <text y="14">"Practice lawn"</text>
  </g>
}

view Hedge(from: Vector, to: Vector) {
  <g class="hedge" stroke-width={2.0 * lawn.hedge_radius}>
    <polyline class="shadow" points={svg.points([from, to])} transform="translate(3 4)"/>
    <polyline points={svg.points([from, to])}/>
  </g>
  <Sprigs kind="leaf" sprigs={hedge_leaves(from, to)}/>
}

view Bed(place: Vector, radius: F64) {
  <g transform={svg.placing(place)}>
    <circle class="cast-shadow" cx="3" cy="4" r={radius}/>
    <circle class="soil" r={radius - 2.5}/>
    <circle class="bricks" r={radius - 2.5}/>
    <Sprigs kind="leaf" sprigs={spiral(radius - 13.0, 6.5, 8.0)}/>
    <Sprigs kind="rose" sprigs={spiral(radius - 11.0, 8.5, 3.8)}/>
  </g>
}

view Fountain(place: Vector, radius: F64) {
  <g transform={svg.placing(place)}>
    <circle class="cast-shadow" cx="3" cy="4" r={radius}/>
    <circle class="stone" r={radius}/>
    <circle class="water" r={radius - 10.0}/>
    for i in 1..=3 {
      <circle class="ripple" r={11.0 + F64(i) * (radius - 21.0) / 4.0}/>
    }
    <circle class="stone" r="11"/>
    <circle class="water" r="5"/>
  </g>
}

view Sprigs(kind: Literal, sprigs: [Sprig]) {
  <g class={kind}>
    for i, sprig in sprigs key i {
      <circle class="shade-{sprig.shade}" cx={sprig.place.x} cy={sprig.place.y} r={sprig.radius}/>
    }
  </g>
}

// The seeds are fixed, so that a garden looks the same on every visit.
fn hedge_leaves(from: Vector, to: Vector) -> List<Sprig> {
  var chance = random.new(1)
  count = (from.distance_to(to) / 3.0).to_int_clamped(2, 300)
  List.filled_by(count, i => Sprig {
    place: from + (to - from) * (F64(i) / F64(count - 1)) + heading(chance.float() * 360.0) * 6.5,
    radius: 3.0 + chance.float() * 3.5,
    shade: chance.below(3),
  })
}

fn spiral(reach: F64, spacing: F64, size: F64) -> List<Sprig> {
  var chance = random.new(2)
  count = (reach * reach / (spacing * spacing)).to_int_clamped(1, 300)
  List.filled_by(count, i => Sprig {
    place: heading(F64(i) * golden_angle) * (spacing * (F64(i) + 0.5).sqrt()),
    radius: size * (0.8 + chance.float() * 0.35),
    shade: chance.below(3),
  })
}
