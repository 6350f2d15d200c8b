// A player's go at a garden: the run so far, the shot being lined up, and the retakes in hand.
import ./lawn { Lawn }
import ./run { Run, replay }
import ./shot { Shot }

pub const retakes_allowed = 3

pub type Attempt {
  pub readonly run: Run,
  pub shot: Shot,
  pub readonly retakes_left: Int = retakes_allowed,
}
  claim 0 <= @retakes_left <= retakes_allowed

pub fn Attempt.new(lawn: Lawn) -> Attempt {
  fresh = Run(lawn)
  Attempt { shot: opening_shot(fresh), run: fresh }
}

// Plays the shot that's lined up, and lines up the next. Returns false if it isn't allowed.
pub fn Attempt.strike(edit self) -> Bool {
  if not @run.play(@shot) { return false }
  if not @run.card.is_over { @shot = opening_shot(@run) }
  true
}

pub fn Attempt.can_retake(self) -> Bool {
  @retakes_left > 0 and @run.strokes.size > 0 and not @run.card.is_complete()
}

// Puts the balls back as they were before the last stroke, with that stroke lined up to adjust.
pub fn Attempt.retake(edit self) {
  if not @can_retake() { return }

  var shots = @run.shots()
  @shot = shots.pop() else return
  @run = replay(@run.lawn, shots)
  @retakes_left -= 1
}

// A gentle split that straddles the way to the next hoop, so that there's something to adjust. It's
// turned as far as it takes to find room for the player's ball.
fn opening_shot(run: Run) -> Shot {
  toward_hoop = (run.lawn.hoops[run.card.hoops].place - run.partner_place()).bearing().round()
  choices = List.filled_by(180, step => Shot {
    line: (toward_hoop - 30.0 - 2.0 * F64(step)).floor_mod(360.0),
    aim: 30.0,
    strength: 40.0,
    follow_through: 50.0,
  })

  choices.first_where(shot => run.has_room_for(shot)) else choices[0]
}
