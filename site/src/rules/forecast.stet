// What a stroke would do, found by playing it on a copy of the run.
import ./ball { Ball }
import ./run { Run, Stroke }
import ./shot { Shot }

pub type Prospect = finish | hoop(number: Size) | borrow(ball: Ball) | ending
pub data Forecast { stroke: Stroke, prospect: Prospect }

// There's none if the run is over, or if there's no room.
pub fn foresee(run: Run, shot: Shot) -> Forecast? {
  claim (result is none) == (run.after(shot) is none)
  claim if result is some(forecast) and run.after(shot) is some(next) {
    identical(next.strokes.last(), some(forecast.stroke))
      and forecast.prospect == first_that_is_true(run, next)
  }

  next = try run.after(shot)
  stroke = next.strokes[next.strokes.size - 1]
  prospect: Prospect = match stroke.ruling {
    :complete => :finish
    :hoop(_) => :hoop(next.card.hoops)
    :fresh_ball(ball) => :borrow(ball)
    :ended(_) => :ending
  }

  Forecast { stroke, prospect }
}

// This goes by what becomes of the card, and not by the ruling.
spec fn first_that_is_true(before: Run, after: Run) -> Prospect {
  if after.card.hoops == after.lawn.hoops.size { return :finish }
  if after.card.hoops > before.card.hoops { return :hoop(after.card.hoops) }
  if after.card.is_over { :ending } else { :borrow(after.card.partner()) }
}
