// A stroke as it's shown: the mallet swings, the balls roll, and the player's ball is carried to
// its next partner.
import math { pi }
import ../rules/lawn { Placed }
import ../rules/run { Run, Stroke }
import ../rules/shot { Shot }
import ../rules/vector { Vector }

// Times are in milliseconds.
const swing_time = 420.0
const pause_time = 200.0
const carry_time = 380.0

// `next_start` is none if the stroke ended the run.
pub data Flight { stroke: Stroke, next_start: Vector?, elapsed: F64 = 0.0 }

pub fn of_last_stroke(run: Run, next_shot: Shot) -> Flight {
  Flight {
    stroke: run.strokes.last() else panic("no stroke has been played"),
    next_start: if run.card.is_over { none } else { next_shot.starts(run.partner_place()).yours },
  }
}

fn Flight.roll_time(self) -> F64 { 900.0 + 10.0 * @stroke.shot.strength }
fn Flight.carry_begins(self) -> F64 { swing_time + @roll_time() + pause_time }

fn Flight.part_of(self, begins: F64, lasts: F64) -> F64 {
  ((@elapsed - begins) / lasts).clamp(0.0, 1.0)
}

pub fn Flight.is_done(self) -> Bool {
  @elapsed >= @carry_begins() + (if @next_start is none { 0.0 } else { carry_time })
}

// How far the mallet is drawn back. It goes back slowly, and comes forward fast.
pub fn Flight.backswing(self) -> F64 {
  (@part_of(0.0, swing_time).powi(2) * pi).sin() * (10.0 + 0.3 * @stroke.shot.strength)
}

// The time on the roll's own clock, which slows down as the balls do.
pub fn Flight.time(self) -> F64 { 1.0 - (1.0 - @part_of(swing_time, @roll_time())).pow(2.5) }

// If the mallet or a collision has come since `time`, this is about how hard it was, from 0 to 1.
pub fn Flight.knock_since(self, time: F64) -> F64? {
  frame = try @stroke.roll.frames.first_where(it => time <= it.time < @time())
  (1.0 - frame.time) * @stroke.shot.strength / 100.0
}

pub fn Flight.balls(self) -> List<Placed> {
  var balls = @stroke.roll.balls_at(@time())
  start = @next_start else return balls
  carried = (1.0 - (@part_of(@carry_begins(), carry_time) * pi).cos()) / 2.0
  for edit placed in balls {
    if placed.ball == :white { placed.place += (start - placed.place) * carried }
  }

  balls
}
