// Rose petals that drift across the lawn after a full round.
import random
import ../rules/lawn
import ../rules/vector { Vector }
import ./svg

const petal_count = 70

data Petal { place: Vector, bearing: F64, delay_ms: Int }

fn scatter() -> List<Petal> {
  var chance = random.new(3)
  List.filled_by(petal_count, _ => Petal {
    place: Vector { x: chance.float() * lawn.width, y: chance.float() * lawn.height },
    bearing: chance.float() * 70.0 - 55.0,
    delay_ms: chance.below(1200),
  })
}

pub view Petals() {
  <g class="petals">
    for i, petal in scatter() key i {
      <g transform={svg.placing(petal.place, bearing: petal.bearing)}>
        <path
          class="shade-{i % 3}"
          d="M 0 -8 C 9 -6 7 6 0 8 C -7 4 -7 -4 0 -8"
          style.animation-delay="{petal.delay_ms}ms"
        />
      </g>
    }
  </g>
}
