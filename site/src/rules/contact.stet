// What's recorded while the balls roll. The referee is given this and nothing else.
import ./ball { Ball }

// The side from which a ball came to a hoop. A hoop's arrow points from its front to its back.
pub type Side = front | back

pub type Surface = boards | hedge | bed | fountain

// Hoops are numbered from 1. Every case but the last is something that the player's ball did.
pub type Contact =
  | hit(ball: Ball)
  | passed(hoop: Int, side: Side)
  | clipped(hoop: Int)
  | bounced(surface: Surface)
  | sent_through(ball: Ball, hoop: Int)

// Finds the contacts that score, when `passed_so_far` of the lawn's hoops have been passed already.
// It returns their positions in the list, so its size is the number of hoops scored.
pub fn scoring_passes(contacts: [Contact], passed_so_far: Size, hoop_count: Size) -> List<Size> {
  require passed_so_far <= hoop_count

  // Each is a pass of the very next hoop, from its front, and comes after the one before.
  claim passed_so_far + result.size <= hoop_count
  claim every k, at in result {
    at < contacts.size and contacts[at] == :passed(passed_so_far + k + 1, :front)
  }

  claim every k in 1..result.size { result[k - 1] < result[k] }

  // Each is the first that could score, so that none is put off until the next hoop has gone by.
  claim every k, at in result {
    from = if k == 0 { 0 } else { result[k - 1] + 1 }
    every earlier in from..at { contacts[earlier] != :passed(passed_so_far + k + 1, :front) }
  }

  // No later contact would have scored one more.
  claim if passed_so_far + result.size < hoop_count {
    every at, contact in contacts {
      if contact == :passed(passed_so_far + result.size + 1, :front) {
        result.size > 0 and at < result[result.size - 1]
      }
    }
  }

  var scoring = List<Size>()
  for at, contact in contacts {
    next_hoop = passed_so_far + scoring.size + 1
    if next_hoop <= hoop_count and contact == :passed(next_hoop, :front) { scoring.push(at) }
  }

  scoring
}
