// A lawn, with its hoops, its obstacles and where its balls start.
import ./ball { Ball }
import ./contact { Contact, Side }
import ./solid { Solid, ball_radius }
import ./vector { Vector, heading }

// A full court is 35 yards by 28, and there are 20 units to the yard.
pub const width = 700.0
pub const height = 560.0

// From the middle of a hoop to the middle of either leg.
pub const hoop_reach = 21.0
pub const leg_radius = 3.0
pub const hedge_radius = 13.0

// A hoop is passed by going along its bearing.
pub data Hoop { place: Vector, bearing: F64 }

pub type Obstacle =
  | hedge(from: Vector, to: Vector)
  | bed(place: Vector, radius: F64)
  | fountain(place: Vector, radius: F64)

pub data Placed { key ball: Ball, place: Vector }

// Red is among `partners`, since every run begins with it. The white ball isn't, since it's picked
// up before every stroke.
pub data Lawn { hoops: List<Hoop>, obstacles: List<Obstacle> = [], partners: List<Placed> }
  where hoops.size > 0
    and partners.any(placed => placed.ball == :red)
    and partners.all(placed => placed.ball != :white)

pub fn Hoop.legs(self) -> List<Vector> {
  across = heading(@bearing).turned_right() * hoop_reach
  [@place - across, @place + across]
}

// If a ball's center crosses the line between the legs on its way from `from` to `to`, this gives
// how much of the way it had gone, and the side that it came from.
pub fn Hoop.crossing(self, from: Vector, to: Vector) -> (F64, Side)? {
  forward = heading(@bearing)
  (before, after) = ((from - @place).along(forward), (to - @place).along(forward))
  if (before > 0.0) == (after > 0.0) { return none }

  part = before / (before - after)
  if (from + (to - from) * part).distance_to(@place) >= hoop_reach { return none }
  (part, if after > 0.0 { Side.front } else { Side.back })
}

table Obstacle.solid(self) -> Solid {
  :hedge(from, to)         => Solid { from, to, radius: hedge_radius, bounce: 0.25, contact: :bounced(:hedge) }
  :bed(place, radius)      => round_solid(place, radius, 0.5, :bounced(:bed))
  :fountain(place, radius) => round_solid(place, radius, 0.9, :bounced(:fountain))
}

fn round_solid(place: Vector, radius: F64, bounce: F64, contact: Contact) -> Solid {
  Solid { from: place, to: place, radius, bounce, contact }
}

fn boards() -> List<Solid> {
  corners = [Vector {}, Vector { x: width }, Vector { x: width, y: height }, Vector { y: height }]
  List.filled_by(4, i => Solid {
    from: corners[i],
    to: corners[(i + 1) % 4],
    radius: 0.0,
    bounce: 0.7,
    contact: :bounced(:boards),
  })
}

pub fn Lawn.solids(self) -> List<Solid> {
  var solids = boards() + @obstacles.map(obstacle => obstacle.solid())
  for i, hoop in @hoops {
    for leg in hoop.legs() {
      solids.push(round_solid(leg, leg_radius, 0.4, :clipped(i + 1)))
    }
  }

  solids
}

// Whether a ball could be put down at `place`, clear of the lawn's fixtures and of `others`.
pub fn Lawn.has_room(self, place: Vector, others: [Placed]) -> Bool {
  // Balls that touch are as good as clear, whichever way the rounding falls.
  slack = 1e-6
  0.0 < place.x < width
    and 0.0 < place.y < height
    and @solids().all(solid => solid.gap(place) > -slack)
    and others.all(other => other.place.distance_to(place) > 2.0 * ball_radius - slack)
}
