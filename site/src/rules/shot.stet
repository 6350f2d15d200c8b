// What the player chooses for a stroke, and how it splits the two balls.
import json { Json }
import ./solid { ball_radius }
import ./vector { Vector, heading }

pub const widest_aim = 45.0
pub const least_strength = 10.0

// How far the two balls roll between them in a straight stroke at full strength, which is 25 yards.
pub const full_roll = 500.0

const stop_shots_share = 0.95
const share_per_percent = 0.004

pub type Bearing = F64 where 0.0 <= it <= 360.0
pub type Aim = F64 where -widest_aim <= it <= widest_aim
pub type Strength = F64 where least_strength <= it <= 100.0
pub type FollowThrough = F64 where 0.0 <= it <= 100.0

// Every setting of the Placement slider, which goes round in half degrees.
pub const placements: List<Bearing> = List.filled_by(720, step => F64(step) / 2.0)

// `line` is the bearing from the player's ball to its partner, and `aim` is how many degrees to the
// right of that the mallet swings. The other two are percentages.
pub data Shot { line: Bearing, aim: Aim, strength: Strength, follow_through: FollowThrough }
pub Shot is Json

// A place, or a distance to roll, for each ball of the pair.
pub data Pair { yours: Vector, partner: Vector }
pub type Role = yours | partner

pub fn Pair.of(self, role: Role) -> Vector {
  if role == :yours { @yours } else { @partner }
}

pub fn Shot.swing_bearing(self) -> F64 { @line + @aim }

// Where the two balls stand for the stroke, touching.
pub fn Shot.starts(self, partner: Vector) -> Pair {
  Pair { yours: place_against(partner, @line), partner }
}

pub fn place_against(partner: Vector, line: Bearing) -> Vector {
  partner - heading(line) * (2.0 * ball_radius)
}

// How far each ball would roll on open grass. The two add up to the swing, which gives the
// croquet player's rule of thumb: aim halfway between where the balls should stop.
pub fn Shot.split(self) -> Pair {
  swing = heading(@swing_bearing()) * (full_roll * @strength / 100.0)
  line = heading(@line)
  partner = line * (swing.along(line) * partners_share(@follow_through))
  Pair { yours: swing - partner, partner }
}

// Where the two balls would stop on open grass.
pub fn Shot.landings(self, partner: Vector) -> Pair {
  (starts, split) = (@starts(partner), @split())
  Pair { yours: starts.yours + split.yours, partner: partner + split.partner }
}

// The partner's part of the push along the line. Following through keeps more for the player's
// ball.
fn partners_share(follow_through: FollowThrough) -> F64 {
  // Both balls go forward, and the partner always goes faster, so they part.
  claim 0.54 < result < 0.96

  stop_shots_share - share_per_percent * follow_through
}

// The follow-through that would give the partner this share, which may be more than can be played.
pub fn follow_through_for(share: F64) -> F64 { (stop_shots_share - share) / share_per_percent }
