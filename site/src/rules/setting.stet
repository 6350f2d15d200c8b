// A shot's four settings, as the sliders show and change them.
import ./shot { Aim, Bearing, FollowThrough, Shot, Strength, least_strength, widest_aim }

pub table Setting | label: Str       | least: F64     | most: F64 {
  placement       | "Placement"      | 0.0            | 360.0
  aim             | "Aim"            | -widest_aim    | widest_aim
  follow_through  | "Follow-through" | 0.0            | 100.0
  strength        | "Strength"       | least_strength | 100.0
}

pub fn Setting.value_in(self, shot: Shot) -> F64 {
  match self {
    :placement => shot.line
    :aim => shot.aim
    :follow_through => shot.follow_through
    :strength => shot.strength
  }
}

// The same shot with this setting changed, or none if the value is out of range.
pub fn Setting.set_in(self, shot: Shot, value: F64) -> Shot? {
  match self {
    :placement => Shot { ..shot, line: try Bearing.of(value) }
    :aim => Shot { ..shot, aim: try Aim.of(value) }
    :follow_through => Shot { ..shot, follow_through: try FollowThrough.of(value) }
    :strength => Shot { ..shot, strength: try Strength.of(value) }
  }
}

pub fn Setting.reading(self, shot: Shot) -> Text {
  match self {
    :placement => degrees(shot.line)
    :aim => aim_reading(shot.aim)
    :follow_through => follow_through_reading(shot.follow_through)
    :strength => "{shot.strength.to_fixed(0)}%"
  }
}

fn degrees(angle: F64) -> Text { "{angle.to_fixed(1)}°" }

fn aim_reading(aim: Aim) -> Text {
  if aim.abs() < 0.05 { return "straight" }
  "{degrees(aim.abs())} {if aim < 0.0 { "left" } else { "right" }}"
}

fn follow_through_reading(follow_through: FollowThrough) -> Text {
  part = follow_through.round().to_int_clamped(0, 100)
  "{follow_through_name(part)}, {part}%"
}

// These are what croquet players call the strokes.
table follow_through_name(part: Int) -> Str {
  0..25  => "stop shot"
  25..50 => "drive"
  50..75 => "half roll"
  else   => "full roll"
}
