// A player's go at a garden: the run so far, the shot being lined up, and the retakes in hand.
import ./lawn { Lawn }
import ./run { Run, played }
import ./shot { Shot, placements }

pub const retakes_allowed = 3

pub type Retakes = Int where 0 <= it <= retakes_allowed

pub type Attempt {
  pub readonly run: Run,
  pub shot: Shot,
  pub readonly retakes_left: Int = retakes_allowed,
}
  claim 0 <= @retakes_left <= retakes_allowed

  // The run is just what its shots make, so they're all that a retake or a record needs.
  claim identical(played(@run.lawn, @run.shots()), some(@run))

// What's saved of a run reads back as the very run that was played.
pub proof fn shots_make_the_same_run(attempt: Attempt) {
  claim identical(Run.as_far_as_allowed(attempt.run.lawn, attempt.run.shots()), attempt.run)
}

pub fn Attempt.new(lawn: Lawn) -> Attempt {
  claim result.retakes_left == retakes_allowed
    and result.run.strokes.is_empty()
    and identical(result.run.lawn, lawn)

  fresh = Run(lawn)
  Attempt { shot: opening_shot(fresh), run: fresh }
}

// An attempt that has played these shots, as far as they're allowed.
pub fn Attempt.as_far_as_allowed(lawn: Lawn, shots: [Shot]) -> Attempt {
  claim identical(result.run.lawn, lawn)

  var attempt = Attempt(lawn)
  for shot in shots {
    attempt.shot = shot
    if not attempt.strike() { break }
  }

  attempt
}

// An attempt that has played all of these shots, or none if one of them isn't allowed.
pub fn Attempt.whole_or_none(
  lawn: Lawn,
  shots: [Shot],
  shot: Shot,
  retakes_left: Retakes,
) -> Attempt? {
  claim (result is none) == (played(lawn, shots) is none)
  claim if result is some(attempt) {
    identical(some(attempt.run), played(lawn, shots))
      and identical(attempt.shot, shot)
      and attempt.retakes_left == retakes_left
  }

  run = Run.as_far_as_allowed(lawn, shots)
  if run.strokes.size < shots.size { return none }
  Attempt { run, shot, retakes_left }
}

// Plays the shot that's lined up, and lines up the next. Returns false if it isn't allowed.
pub fn Attempt.strike(edit self) -> Bool {
  claim result == (not old @run.card.is_over and (old @run).has_room_for(old @shot))
  claim if result {
    identical(some(@run), (old @run).after(old @shot))
  } else {
    identical(self, old self)
  }

  claim @retakes_left == old @retakes_left

  // If any setting of the Placement slider has room, the shot that's lined up next has room.
  claim if result and not @run.card.is_over and not @run.has_room_for(@shot) {
    every line in placements { not @run.has_room_for(Shot { ..@shot, line }) }
  }

  if not @run.play(@shot) { return false }
  if not @run.card.is_over { @shot = opening_shot(@run) }
  true
}

// Lining up a shot doesn't count, since it costs nothing.
pub fn Attempt.is_untouched(self) -> Bool {
  @run.strokes.is_empty() and @retakes_left == retakes_allowed
}

pub fn Attempt.can_retake(self) -> Bool {
  @retakes_left > 0 and @run.strokes.size > 0 and not @run.card.is_complete()
}

// Puts the balls back as they were before the last stroke, with that stroke lined up to adjust.
pub fn Attempt.retake(edit self) {
  spec before = old self
  spec is_allowed = before.retakes_left > 0
    and before.run.strokes.size > 0
    and before.run.card.hoops < before.run.lawn.hoops.size
  claim if not is_allowed { identical(self, before) }
  claim if is_allowed { @retakes_left == before.retakes_left - 1 }

  // The run is as it was one stroke ago, and striking again would bring back the one just undone.
  claim if is_allowed {
    earlier = before.run.shots()[..before.run.strokes.size - 1]
    identical(some(@run), played(before.run.lawn, earlier))
  }

  claim if is_allowed { identical(@run.after(@shot), some(before.run)) }

  if not @can_retake() { return }

  @step_back()
  @retakes_left -= 1
}

// This is free, so it's only for practice and for `retake`.
pub fn Attempt.step_back(edit self) {
  spec before = old self
  claim @retakes_left == before.retakes_left and identical(@run.lawn, before.run.lawn)
  claim if before.run.strokes.is_empty() {
    identical(self, before)
  } else {
    earlier = before.run.shots()[..before.run.strokes.size - 1]
    identical(some(@run), played(before.run.lawn, earlier))
      and identical(@run.after(@shot), some(before.run))
  }

  var shots = @run.shots()
  @shot = shots.pop() else return
  @run = Run.as_far_as_allowed(@run.lawn, shots)
}

// Lining up a stroke that was worked out in practice costs a retake too.
pub fn Attempt.spend_retake(edit self) {
  proved require @retakes_left > 0

  @retakes_left -= 1
}

// A gentle split that straddles the way to the next hoop, so that there's something to adjust. It's
// turned as far as it takes to find room for the player's ball.
fn opening_shot(run: Run) -> Shot {
  claim run.has_room_for(result) or every line in placements { not run.has_room_at(line) }

  toward_hoop = (run.lawn.hoops[run.card.hoops].place - run.partner_place()).bearing().round()
  wanted = (toward_hoop - 30.0).floor_mod(360.0)
  choices = placements.sorted_by(line => (wanted - line).floor_mod(360.0))
  nearest = choices.first_where(line => run.has_room_at(line))
  Shot { line: nearest else wanted, aim: 30.0, strength: 40.0, follow_through: 50.0 }
}
