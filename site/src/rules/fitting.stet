// Works back from where the player wants the two balls to stop, to the shot that comes closest.
import ./shot { Pair, Role, Shot, follow_through_for, least_strength, widest_aim }
import ./solid { ball_radius }
import ./vector { Vector }

// A miss by the ball that the player is steering counts for this many times the other's.
const steered_weight = 30.0

// Each round of the search tries a grid with this many steps on either side of the best so far.
const grid_steps = 6

data Wish { partner_place: Vector, landings: Pair, steered: Role }

// The steered ball lands where it's wanted if any shot can do that, and the other one gives way.
//
// Aim and follow-through fix the shape of a split, and then the steered ball fixes its bearing and
// its strength. So there are just two things to search for.
pub fn closest_shot(partner_place: Vector, landings: Pair, steered: Role) -> Shot {
  wish = Wish { partner_place, landings, steered }
  var best = wish.first_guess(), span = 2.0
  for _ in 0..8 {
    best = wish.best_near(best, span)
    span /= 3.0
  }

  best
}

// The shot of this shape that stops the player's ball nearest to `target`, wherever the other goes.
pub fn shot_toward(partner_place: Vector, target: Vector, aim: F64, follow_through: F64) -> Shot {
  wish = Wish { partner_place, landings: Pair { yours: target, partner: target }, steered: :yours }
  wish.shot_with(aim, follow_through)
}

// Undoes the split. That's exact if the wish can be met, even at the limits of strength, where the
// search alone can stall.
fn Wish.first_guess(self) -> Shot {
  partners_roll = @landings.partner - @partner_place
  line = partners_roll.unit()
  swing = @landings.yours - (@partner_place - line * (2.0 * ball_radius)) + partners_roll
  along = swing.along(line)
  if along <= 0.0 { return @shot_with(0.0, 50.0) }

  aim = swing.along(line.turned_right()).atan2(along).to_degrees()
  @shot_with(aim, follow_through_for(partners_roll.length() / along))
}

// The grid is `span` times as wide as each setting's whole range.
fn Wish.best_near(self, center: Shot, span: F64) -> Shot {
  var best = center, least_miss = @miss(center)
  for row in -grid_steps..=grid_steps {
    for column in -grid_steps..=grid_steps {
      aim = center.aim + span * widest_aim * F64(row) / F64(grid_steps)
      follow_through = center.follow_through + span * 50.0 * F64(column) / F64(grid_steps)
      tried = @shot_with(aim, follow_through)
      miss = @miss(tried)
      if miss < least_miss { (best, least_miss) = (tried, miss) }
    }
  }

  best
}

fn Wish.miss(self, shot: Shot) -> F64 {
  reached = shot.landings(@partner_place)
  [Role.yours, Role.partner].sum(role => {
    weight = if role == @steered { steered_weight } else { 1.0 }
    weight * reached.of(role).distance_to(@landings.of(role))
  })
}

// The shot of this shape that takes the steered ball nearest to where it's wanted.
fn Wish.shot_with(self, aim: F64, follow_through: F64) -> Shot {
  shape = Shot {
    line: 0.0,
    aim: aim.clamp(-widest_aim, widest_aim),
    strength: 100.0,
    follow_through: follow_through.clamp(0.0, 100.0),
  }

  wanted = @landings.of(@steered) - @partner_place
  start = shape.starts(Vector {}).of(@steered)
  full = shape.split().of(@steered)

  strength = (100.0 * part_to_reach(start, full, wanted.length())).clamp(least_strength, 100.0)
  unturned = start + full * (strength / 100.0)
  Shot { ..shape, strength, line: (wanted.bearing() - unturned.bearing()).floor_mod(360.0) }
}

// How much of `step` takes `start` to `distance` from the origin, or as near to that as it gets.
fn part_to_reach(start: Vector, step: Vector, distance: F64) -> F64 {
  nearest = -start.along(step) / step.along(step)
  clearance = (start + step * nearest).length()
  nearest + max(0.0, distance * distance - clearance * clearance).sqrt() / step.length()
}
