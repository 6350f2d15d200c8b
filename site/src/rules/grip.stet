// A drag on the lawn: what the pointer took hold of, and the shot that it makes as it moves.
import ./fitting { closest_shot }
import ./shot { Pair, Role, Shot }
import ./vector { Vector, heading }

// A press this near to something takes hold of it where it is.
const grasp = 26.0

// `offset` and `turn` are how far the press was from the thing's center, so that it doesn't jump.
type Hold = ring(role: Role, offset: Vector) | ball(turn: F64)

pub type Grip { pub readonly before: Shot, partner_place: Vector, hold: Hold }

// A press on open grass takes the ring whose lane is nearest. The ring comes to a mouse, but stays
// clear of a finger, which would hide it.
pub fn Grip.new(shot: Shot, partner_place: Vector, press: Vector, is_finger: Bool) -> Grip {
  (starts, landings) = (shot.starts(partner_place), shot.landings(partner_place))
  to_ring = nearer(role => press.distance_to(landings.of(role)))
  to_lane = nearer(role => press.distance_to(press.nearest_on(starts.of(role), landings.of(role))))
  mallet_end = starts.yours - heading(shot.swing_bearing()) * 45.0
  ring_gap = press.distance_to(landings.of(to_ring))
  ball_gap = press.distance_to(press.nearest_on(starts.yours, mallet_end))

  hold: Hold = if ring_gap <= min(grasp, ball_gap) {
    :ring(to_ring, landings.of(to_ring) - press)
  } else if ball_gap <= grasp {
    :ball(shot.line - (partner_place - press).bearing())
  } else {
    :ring(to_lane, if is_finger { landings.of(to_lane) - press } else { Vector {} })
  }

  Grip { before: shot, partner_place, hold }
}

// This always starts from the shot before the drag, so a ring that had to give way springs back. A
// press that hasn't moved gives that very shot, since even a rounding would count as a change.
pub fn Grip.shot_at(self, pointer: Vector) -> Shot {
  landings = @before.landings(@partner_place)
  match @hold {
    :ball(turn) if @before.line - (@partner_place - pointer).bearing() == turn => @before
    :ball(turn) => Shot {
      ..@before,
      line: ((@partner_place - pointer).bearing() + turn).floor_mod(360.0),
    }
    :ring(role, offset) if (pointer + offset).distance_to(landings.of(role)) < 1e-6 => @before
    :ring(:yours, offset) =>
      closest_shot(@partner_place, Pair { ..landings, yours: pointer + offset }, :yours)
    :ring(:partner, offset) =>
      closest_shot(@partner_place, Pair { ..landings, partner: pointer + offset }, :partner)
  }
}

fn nearer(distance: fn(Role) -> F64) -> Role {
  if distance(:yours) <= distance(:partner) { :yours } else { :partner }
}
