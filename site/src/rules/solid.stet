// The fixed things that a ball bounces off, and when a rolling ball will meet one.
import ./contact { Contact }
import ./vector { Vector }

pub const ball_radius = 11.0

// Two things that close more slowly than this are resting together. Without it, rounding would have
// them collide over and over.
const least_closing_speed = 1e-6

// Every point within `radius` of a line. One shape serves for boards, hedges, beds and hoops' legs.
// `bounce` is the part of a ball's speed toward it that comes back.
pub data Solid { from: Vector, to: Vector, radius: F64, bounce: F64, contact: Contact }
  where contact is :bounced(_) | :clipped(_)

// How much grass lies between this and a ball. It's negative if they overlap.
pub fn Solid.gap(self, place: Vector) -> F64 {
  place.distance_to(place.nearest_on(@from, @to)) - @radius - ball_radius
}

// The velocity of a ball that touches this at `place`, once it has bounced.
pub fn Solid.rebound(self, place: Vector, velocity: Vector) -> Vector {
  outward = @outward(place)
  velocity - outward * (velocity.along(outward) * (1.0 + @bounce))
}

fn Solid.outward(self, place: Vector) -> Vector { (place - place.nearest_on(@from, @to)).unit() }

pub fn Solid.time_to_meet(self, place: Vector, velocity: Vector) -> F64? {
  reach = @radius + ball_radius
  times = [
    time_to_close(place - @from, velocity, reach),
    time_to_close(place - @to, velocity, reach),
    @time_to_side(place, velocity, reach),
  ]

  // A ball that rolls along a side grazes the end. A bounce wouldn't turn it, so it would meet the
  // end again and again.
  times
    .filter_map(time => time)
    .filter(time => -velocity.along(@outward(place + velocity * time)) >= least_closing_speed)
    .min_by(time => time)
}

fn Solid.time_to_side(self, place: Vector, velocity: Vector, reach: F64) -> F64? {
  direction = (@to - @from).unit()
  offset = (place - @from).along(direction.turned_right())
  closing_speed = -offset.sign() * velocity.along(direction.turned_right())
  if closing_speed < least_closing_speed { return none }

  time = max(0.0, (offset.abs() - reach) / closing_speed)
  distance_along = (place + velocity * time - @from).along(direction)
  if 0.0 <= distance_along <= @from.distance_to(@to) { time } else { none }
}

// When a point that starts at `offset` from another, and moves at `velocity`, comes within `reach`.
pub fn time_to_close(offset: Vector, velocity: Vector, reach: F64) -> F64? {
  closing = -offset.along(velocity)
  if closing < least_closing_speed * reach { return none }

  speed_squared = velocity.along(velocity)
  discriminant = closing * closing - speed_squared * (offset.along(offset) - reach * reach)
  if discriminant < 0.0 { return none }
  max(0.0, (closing - discriminant.sqrt()) / speed_squared)
}
