// The shots that the tests of the rules and of the page have in common.
import ./shot { Aim, Bearing, FollowThrough, Shot, Strength }

// In the order that a ticket writes them.
pub fn stroke(line: Bearing, aim: Aim, strength: Strength, follow_through: FollowThrough) -> Shot {
  Shot { line, aim, strength, follow_through }
}

// These three are a full round of the Vicarage, and are the strokes that the gardener gives there.
pub const hoop_one = stroke(64.5, 8.0, 89.0, 70.0)
pub const hoop_two = stroke(77.0, -20.0, 46.0, 50.0)
pub const hoop_three = stroke(262.5, -20.0, 89.0, 5.0)

// The partner rolls 47.5 units north, and your ball 2.5, which touches nothing.
pub const feeble_tap = stroke(0.0, 0.0, 10.0, 0.0)

// What's lined up as the Vicarage opens.
pub const opening_shot_in_vicarage = stroke(63.0, 30.0, 40.0, 50.0)

// From the Vicarage's start, this rolls both balls east through the first hoop. Red's ring is at
// (294.8, 393.6).
pub const both_through_hoop = stroke(93.0, 0.0, 60.0, 100.0)

// From the Vicarage's start, this passes the hoop, and leaves Red so close to the bottom boards
// that a Placement of 0 has no room.
pub const to_the_boards = stroke(185.0, -45.0, 60.0, 50.0)

// From the Vicarage's start, your ball stands at (130, 407) and would stop at (230, 363.7), and Red
// would stop at (130, 255.1).
pub const north_split = stroke(0.0, 30.0, 40.0, 50.0)
