// A run: the strokes played so far on one lawn, and where they've left the balls.
import ./ball { Ball }
import ./lawn { Lawn, Placed }
import ./referee { Card, Loan, Ruling, is_fairly_ruled }
import ./roll { Body, Roll, names }
import ./shot { Bearing, Shot, place_against, placements }
import ./vector { Vector }

// `loan` is the ball that the stroke was played from.
pub data Stroke { shot: Shot, loan: Loan, roll: Roll, ruling: Ruling }

pub type Run {
  pub readonly lawn: Lawn,
  pub readonly card: Card,
  pub readonly partners: List<Placed>,
  pub readonly strokes: List<Stroke>,
}
  // The rule below is read off the card, so the prover needs these first. The card is for this
  // lawn, begins with Red on loan and no hoop passed, and has each stroke's loan in turn.
  claim @card.hoop_count == @lawn.hoops.size
  claim @card.loans[0] == Loan { ball: :red, hoops: 0 }
  claim if @strokes.is_empty() { @card.hoops == 0 and not @card.is_over }
  claim @card.loans.size == @strokes.size + (if @card.is_over { 0 } else { 1 })
  claim every i, stroke in @strokes { stroke.loan == @card.loans[i] }

  // The rule: every stroke was fairly ruled on its own contacts, and the card went on from there.
  claim every i, stroke in @strokes {
    is_fairly_ruled(
      stroke.roll.contacts(),
      stroke.ruling,
      @card.loans[..i + 1],
      hoops_after(@card, i),
      @card.hoop_count,
    )
  }
  claim every i, stroke in @strokes {
    if stroke.ruling is :hoop(partner) | :fresh_ball(partner) {
      i + 1 < @card.loans.size and @card.loans[i + 1].ball == partner
    }
  }

  // No two strokes between the same hoops were played from the same ball.
  claim every later in 0..@strokes.size {
    every earlier in 0..later { @strokes[earlier].loan != @strokes[later].loan }
  }

  // Nothing is played after a stroke that ended the run.
  claim every i, stroke in @strokes {
    (stroke.ruling is :ended(_) | :complete) == (@card.is_over and i == @strokes.size - 1)
  }

  // The lawn keeps all of its balls, and only those are ever lent.
  claim names(@partners) == names(@lawn.partners)
  claim every loan in @card.loans { names(@lawn.partners).has(loan.ball) }

// How many hoops had been passed once the stroke at `index` was over.
spec fn hoops_after(card: Card, index: Size) -> Size {
  card.loans.get(index + 1)?.hoops else card.hoops
}

pub fn Run.new(lawn: Lawn) -> Run {
  claim identical(result.lawn, lawn) and identical(result.partners, lawn.partners)
  claim result.strokes.is_empty()

  Run { lawn: copy lawn, card: Card(lawn.hoops.size), partners: copy lawn.partners, strokes: [] }
}

// The run that comes of playing each shot in turn, if all of them are allowed.
pub spec fn played(lawn: Lawn, shots: [Shot]) -> Run? {
  last = shots.last() else return started(lawn)
  (try played(lawn, shots[..shots.size - 1])).after(last)
}

// A proof takes an optional result as none if the call runs out of memory, which `played` needs.
fn started(lawn: Lawn) -> Run? { Run(lawn) }

// This is for claims, which can't call `play`.
pub fn Run.after(self, shot: Shot) -> Run? {
  var next = copy self
  if next.play(shot) { next } else { none }
}

// If all of the shots are allowed, then so are the first few.
proof fn allows_each(lawn: Lawn, shots: [Shot], count: Size) {
  require count <= shots.size and played(lawn, shots) is not none

  claim played(lawn, shots[..count]) is not none

  if count < shots.size { allows_each(lawn, shots[..shots.size - 1], count) }
}

// Plays the shots from the start, as far as they're allowed.
pub fn Run.as_far_as_allowed(lawn: Lawn, shots: [Shot]) -> Run {
  // Saved shots come here each time that the page opens, and none of them can break it.
  claim never panics
  claim terminates
  claim identical(result.lawn, lawn)
  claim result.strokes.size <= shots.size
  claim every i, stroke in result.strokes { identical(stroke.shot, shots[i]) }
  claim if shots.get(result.strokes.size) is some(next) {
    result.card.is_over or not result.has_room_for(next)
  }

  claim if played(lawn, shots) is some(whole) { identical(result, whole) }
  claim if result.strokes.size == shots.size { played(lawn, shots) is not none }

  var run = Run(lawn)
  for at, shot in shots {
    invariant run.strokes.size == at
    invariant identical(played(lawn, shots[..at]), some(run))

    prove identical(shots[..at + 1][..at], shots[..at])
    prove if played(lawn, shots) is not none { played(lawn, shots[..at + 1]) is not none } by {
      allows_each(lawn, shots, at + 1)
    }

    if not run.play(shot) { break }
  }

  run
}

pub fn Run.shots(self) -> List<Shot> { @strokes.map(stroke => stroke.shot) }

pub fn Run.partner_place(self) -> Vector {
  claim never panics
  claim any placed in @partners {
    placed.ball == @card.partner() and identical(placed.place, result)
  }

  found = @partners.first_where(placed => placed.ball == @card.partner())
  found?.place else panic("the referee lent a ball that isn't on the lawn")
}

pub fn Run.has_room_for(self, shot: Shot) -> Bool { @has_room_at(shot.line) }

pub fn Run.has_room_at(self, line: Bearing) -> Bool {
  @lawn.has_room(place_against(@partner_place(), line), @partners)
}

// Another stroke has been awarded, but there's nowhere to play it from.
pub fn Run.is_boxed_in(self) -> Bool {
  not @card.is_over and not placements.any(line => @has_room_at(line))
}

// Returns false if the run is over, or if there's no room to put the player's ball down.
pub fn Run.play(edit self, shot: Shot) -> Bool {
  claim result == (not old @card.is_over and (old self).has_room_for(shot))
  claim if not result { identical(self, old self) }
  claim if result { @strokes.size == old @strokes.size + 1 }

  // The stroke goes down as it was played, and the earlier ones stand.
  claim if result { identical(@strokes[@strokes.size - 1].shot, shot) }
  claim every i, earlier in old @strokes { identical(@strokes[i], earlier) }
  claim identical(@lawn, old @lawn)
  claim if result {
    identical(@strokes[@strokes.size - 1].roll, Roll(@lawn, (old self).bodies_struck_by(shot)))
  }

  // It starts with the player's ball set down at the partner that was awarded, and the others where
  // they lay. They stay where it leaves them.
  claim if result {
    roll = @strokes[@strokes.size - 1].roll
    yours = Placed { ball: :white, place: shot.starts((old self).partner_place()).yours }
    identical(roll.frames[0].balls, [yours] + old @partners)
      and identical(@partners, roll.balls_at(1.0)[1..])
  }

  if @card.is_over or not @has_room_for(shot) { return false }

  loan = Loan { ball: @card.partner(), hoops: @card.hoops }
  rolled = Roll(@lawn, @bodies_struck_by(shot))
  prove names(rolled.frames[0].balls) == [Ball.white] + names(@partners)
  ruling = @card.judge(rolled.contacts())
  @partners = rolled.balls_at(1.0)[1..]  // The player's ball comes first, and is picked up.
  @strokes.push(Stroke { shot, loan, roll: rolled, ruling })
  true
}

fn Run.bodies_struck_by(self, shot: Shot) -> List<Body> {
  // The mallet drives the player's ball and the awarded partner, and no other.
  claim result.size == @partners.size + 1
  claim result[0].ball == :white and identical(result[0].velocity, shot.split().yours)
  claim every body in result[1..] {
    identical(
      body.velocity,
      if body.ball == @card.partner() { shot.split().partner } else { Vector {} },
    )
  }

  split = shot.split()
  yours = Body { ball: :white, place: shot.starts(@partner_place()).yours, velocity: split.yours }
  [yours] + @partners.map(placed => Body {
    ball: placed.ball,
    place: placed.place,
    velocity: if placed.ball == @card.partner() { split.partner } else { Vector {} },
  })
}
