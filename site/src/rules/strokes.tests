// Plays generated strokes in the seven gardens, and goes over each with a tape measure. The
// measuring uses none of the game's own geometry, so that a slip there can't hide itself.
import random
import ./ball { Ball }
import ./contact { Contact, Side }
import ./gardens { Garden }
import ./lawn { Hoop, Lawn, Placed }
import ./par { gardeners_round }
import ./roll { Frame, Roll }
import ./run { Run }
import ./shot { Shot }
import ./vector { Vector, heading }

// A ball may be put down a millionth of a unit into something, and rounding adds a little.
const tolerance = 1e-5

data Line { from: Vector, to: Vector }

// A ball touches this when its center is `reach` from the line.
data Fixture { line: Line, reach: F64, contact: Contact }

fn at(x: F64, y: F64) -> Vector { Vector { x, y } }
fn dot(place: Vector) -> Line { Line { from: place, to: place } }
fn Line.length(self) -> F64 { @from.distance_to(@to) }

// This is positive if the place is to the right of the line, and negative if it's to the left.
fn Line.side_of(self, place: Vector) -> F64 {
  (@to.x - @from.x) * (place.y - @from.y) - (@to.y - @from.y) * (place.x - @from.x)
}

fn Line.crosses(self, other: Line) -> Bool {
  @side_of(other.from) * @side_of(other.to) < 0.0
    and other.side_of(@from) * other.side_of(@to) < 0.0
}

fn Line.distance_to(self, place: Vector) -> F64 {
  span = @to - @from
  if (place - @from).along(span) <= 0.0 { return place.distance_to(@from) }
  if (place - @to).along(span) >= 0.0 { return place.distance_to(@to) }
  @side_of(place).abs() / span.length()
}

fn Line.least_distance(self, other: Line) -> F64 {
  if @crosses(other) { return 0.0 }
  min(
    min(@distance_to(other.from), @distance_to(other.to)),
    min(other.distance_to(@from), other.distance_to(@to)),
  )
}

// From the left leg to the right, as seen from the front.
fn mouth(hoop: Hoop) -> Line {
  across = at(hoop.bearing.to_radians().cos(), hoop.bearing.to_radians().sin()) * 21.0
  Line { from: hoop.place - across, to: hoop.place + across }
}

fn fixtures(lawn: Lawn) -> List<Fixture> {
  var found = lawn.obstacles.map(obstacle => match obstacle {
    :hedge(from, to) => Fixture { line: Line { from, to }, reach: 24.0, contact: :bounced(:hedge) }
    :bed(place, radius) => Fixture {
      line: dot(place),
      reach: radius + 11.0,
      contact: :bounced(:bed),
    }
    :fountain(place, radius) => Fixture {
      line: dot(place),
      reach: radius + 11.0,
      contact: :bounced(:fountain),
    }
  })

  corners = [at(0.0, 0.0), at(700.0, 0.0), at(700.0, 560.0), at(0.0, 560.0), at(0.0, 0.0)]
  for i in 0..4 {
    line = Line { from: corners[i], to: corners[i + 1] }
    found.push(Fixture { line, reach: 11.0, contact: :bounced(:boards) })
  }

  for i, hoop in lawn.hoops {
    for leg in [mouth(hoop).from, mouth(hoop).to] {
      found.push(Fixture { line: dot(leg), reach: 14.0, contact: :clipped(i + 1) })
    }
  }

  found
}

fn place_of(balls: [Placed], ball: Ball) -> Vector {
  balls.first_where(placed => placed.ball == ball)?.place else panic("{ball.title} is missing")
}

// The way that a ball went to reach the frame at `index`.
fn way_to(roll: Roll, index: Int, ball: Ball) -> Line {
  Line {
    from: place_of(roll.frames[index - 1].balls, ball),
    to: place_of(roll.frames[index].balls, ball),
  }
}

// Plays the shot if it's allowed, and checks the stroke.
fn play_and_measure(edit run: Run, shot: Shot) -> Bool {
  (before, partner) = (copy run.partners, run.card.partner())
  if not run.play(shot) { return false }

  roll = run.strokes[run.strokes.size - 1].roll
  (first, last) = (roll.frames[0].balls, roll.frames[roll.frames.size - 1].balls)
  expect first.filter(placed => placed.ball != :white) == before
  expect last.filter(placed => placed.ball != :white) == run.partners
  expect place_of(first, :white).distance_to(place_of(before, partner)).is_near(22.0, 1e-6)
  expect roll.path(:white).size > 1 and roll.path(partner).size > 1

  // The balls rolled on after their last collision, so no limit stopped them.
  expect last != roll.frames[roll.frames.size - 2].balls
  expect_no_overlap(run.lawn, roll)
  expect_passes_recorded(run.lawn, roll)
  expect_touches_real(run.lawn, roll)
  expect_turns_recorded(roll)
  true
}

// This covers the whole of each ball's way, and not just some moments on it.
fn expect_no_overlap(lawn: Lawn, roll: Roll) {
  (balls, fixed) = (roll.frames[0].balls.map(placed => placed.ball), fixtures(lawn))
  for index in 1..roll.frames.size {
    for i, ball in balls {
      way = way_to(roll, index, ball)
      expect 0.0 < way.to.x < 700.0 and 0.0 < way.to.y < 560.0
      for fixture in fixed {
        expect way.least_distance(fixture.line) > fixture.reach - tolerance
      }

      for other in balls[..i].map(it => way_to(roll, index, it)) {
        apart = Line { from: way.from - other.from, to: way.to - other.to }
        expect apart.distance_to(Vector {}) > 22.0 - tolerance
      }
    }
  }
}

// The contacts have each time that a ball went between a hoop's legs, in order, and no others.
fn expect_passes_recorded(lawn: Lawn, roll: Roll) {
  var passes = List<(F64, Contact)>()
  for index in 1..roll.frames.size {
    (began, ended) = (roll.frames[index - 1].time, roll.frames[index].time)
    for ball in roll.frames[0].balls.map(placed => placed.ball) {
      way = way_to(roll, index, ball)
      for i, gate in lawn.hoops.map(hoop => mouth(hoop)) {
        // Rounding decides whether a ball that's right on the line has crossed it.
        if min(gate.distance_to(way.from), gate.distance_to(way.to)) < 1e-9 { return }
        if not way.crosses(gate) { continue }

        (before, after) = (gate.side_of(way.from), gate.side_of(way.to))
        time = began + (ended - began) * before / (before - after)
        side: Side = if before > 0.0 { :front } else { :back }
        passes.push(
          (time, if ball == :white { :passed(i + 1, side) } else { :sent_through(ball, i + 1) })
        )
      }
    }
  }

  expect roll.contacts().filter(contact => is_pass(contact))
    == passes.sorted_by(pass => pass.0).map(pass => pass.1)
}

fn is_pass(contact: Contact) -> Bool { contact is :passed(_, _) | :sent_through(_, _) }

// At each recorded hit or bounce, the player's ball was touching the thing that's named.
fn expect_touches_real(lawn: Lawn, roll: Roll) {
  expect roll.marks == roll.marks.sorted_by(mark => mark.time)
  for mark in roll.marks.filter(it => not is_pass(it.contact)) {
    balls = roll.balls_at(mark.time)
    yours = place_of(balls, :white)
    expect mark.place.distance_to(yours) < tolerance
    if mark.contact is :hit(ball) {
      expect place_of(balls, ball).distance_to(yours).is_near(22.0, tolerance)
    } else {
      expect fixtures(lawn).any(
        fixture => fixture.contact == mark.contact
          and fixture.line.distance_to(yours).is_near(fixture.reach, tolerance)
      )
    }
  }
}

// Nothing turned or slowed the player's ball without being recorded.
fn expect_turns_recorded(roll: Roll) {
  touches = roll.marks.filter(mark => not is_pass(mark.contact))
  var last: (F64, Vector)? = none
  for index in 1..roll.frames.size {
    (began, ended) = (roll.frames[index - 1].time, roll.frames[index].time)

    // A shorter way than this is too short to take a speed from.
    if ended - began < 1e-6 { continue }
    way = way_to(roll, index, :white)
    velocity = (way.to - way.from) / (ended - began)
    if last is some((since, earlier)) and velocity.distance_to(earlier) > 1e-3 {
      expect touches.any(mark => since <= mark.time <= began)
    }

    last = (ended, velocity)
  }
}

test "in every garden, a stroke from any point of the gardener's round measures up" (shot: Shot) {
  for garden in Garden.all {
    var run = Run(garden.lawn())
    for gardeners in gardeners_round(garden) {
      var tried = copy run
      _ = play_and_measure(edit tried, shot)
      expect play_and_measure(edit run, gardeners)
    }
  }
}

// Half of these are square to the hedges and the boards, as a player can make them with the
// sliders.
fn any_shot(edit rng: random.Rng) -> Shot {
  Shot {
    line: if rng.below(2) == 0 { 45.0 * F64(rng.below(8)) } else { 360.0 * rng.float() },
    aim: if rng.below(2) == 0 { 0.0 } else { 90.0 * rng.float() - 45.0 },
    strength: 10.0 + 90.0 * rng.float(),
    follow_through: 100.0 * rng.float(),
  }
}

// Drops the garden's balls about `spot`, and edges each toward it for as many steps as are given.
// After a hundred, they're jammed against whatever is there, and against each other.
fn gathered(lawn: Lawn, spot: Vector, steps: Int, edit rng: random.Rng) -> Lawn {
  var partners = List<Placed>()
  for placed in lawn.partners {
    var place = spot, stride = 16.0
    while not lawn.has_room(place, partners) {
      place = spot + heading(360.0 * rng.float()) * (150.0 * rng.float())
    }

    for _ in 0..steps {
      tried = place + heading((spot - place).bearing() + 170.0 * (rng.float() - 0.5)) * stride
      if lawn.has_room(tried, partners) { place = tried } else { stride *= 0.75 }
    }

    partners.push(Placed { ..placed, place })
  }

  Lawn { ..lawn, partners }
}

test "in every garden, strokes measure up among balls that crowd round a fixture" (seed: u32) {
  set_time_limit(120s)
  var rng = random.new(seed)
  for garden in Garden.all {
    fixed = fixtures(garden.lawn())
    line = fixed[rng.below(fixed.size)].line
    spot = line.from + (line.to - line.from) * [0.0, rng.float(), 1.0][rng.below(3)]
    crowded = gathered(garden.lawn(), spot, [0, 10, 100][rng.below(3)], edit rng)
    for _ in 0..10 {
      var run = Run(crowded)
      while not run.card.is_over and play_and_measure(edit run, any_shot(edit rng)) {}
    }
  }
}

test "strokes measure up wherever a hedge joins another, or the boards" {
  set_time_limit(120s)
  joins: List<(Garden, Vector)> = [
    (:maze, at(500.0, 380.0)),
    (:maze, at(500.0, 170.0)),
    (:maze, at(13.0, 380.0)),
    (:yew_walk, at(235.0, 547.0)),
    (:yew_walk, at(465.0, 13.0)),
  ]

  // At 24 from a hedge's middle, Red is touching it.
  offsets = [-90.0, -24.0, -2.0, 0.0, 2.0, 24.0, 90.0]
  for (garden, join) in joins {
    var bounces = 0
    for place in offsets.flat_map(x => offsets.map(y => join + at(x, y))) {
      if not garden.lawn().has_room(place, []) { continue }
      lawn = Lawn { ..garden.lawn(), partners: [Placed { ball: :red, place }] }
      for line in 0..360 by 15 {
        for aim in [-45.0, 0.0, 45.0] {
          var run = Run(lawn)
          shot = Shot { line: F64(line), aim, strength: 100.0, follow_through: 100.0 }
          if not play_and_measure(edit run, shot) { continue }
          bounces += run.strokes[0].roll.contacts().count(contact => contact == :bounced(:hedge))
        }
      }
    }

    expect bounces > 100
  }
}

test "balls that jam between a bed and the boards roll on when they come free" {
  run = Run.as_far_as_allowed(Garden.vicarage.lawn(), [
    Shot { line: 54.0, aim: 12.5, strength: 94.0, follow_through: 91.5 },
    Shot { line: 335.0, aim: 29.0, strength: 84.0, follow_through: 50.0 },
    Shot { line: 209.0, aim: 45.0, strength: 98.0, follow_through: 76.0 },
  ])

  roll = run.strokes[2].roll
  expect roll.marks.size > 100
  expect way_to(roll, roll.frames.size - 1, :red).length().is_near(74.0, 1.0)
}

data Setup { lawn: Lawn, shot: Shot }

fn Setup.collisions(self) -> Int {
  var run = Run(@lawn)
  if run.play(@shot) { run.strokes[0].roll.frames.size - 2 } else { 0 }
}

// Moves a ball a little if there's room, and turns the shot, which is played as hard as it can be.
fn Setup.nudged(self, edit rng: random.Rng) -> Setup {
  size = [0.3, 2.0, 12.0][rng.below(3)]
  var partners = copy @lawn.partners
  index = rng.below(partners.size)
  moved = partners.remove(index)
  place = moved.place + at(rng.normal(), rng.normal()) * size
  partners.insert(
    index,
    if @lawn.has_room(place, partners) { Placed { ..moved, place } } else { moved },
  )
  Setup {
    lawn: Lawn { ..@lawn, partners },
    shot: Shot {
      line: (@shot.line + rng.normal() * size).floor_mod(360.0),
      aim: (@shot.aim + rng.normal() * size).clamp(-45.0, 45.0),
      strength: 100.0,
      follow_through: 100.0,
    },
  }
}

// A random stroke hardly ever jams, so this hunts for the ones that rattle longest.
test "strokes measure up where balls jam, in gaps that are a little too narrow for them" {
  set_time_limit(120s)
  gaps: List<(Garden, Vector)> = [(:vicarage, at(215.0, 20.0)), (:rectory, at(18.0, 270.0))]
  var rng = random.new(1), jams = 0
  for (garden, gap) in gaps {
    for _ in 0..120 {
      var worst = Setup {
        lawn: gathered(garden.lawn(), gap, 10, edit rng),
        shot: any_shot(edit rng),
      }

      var most = 0
      for _ in 0..1000 {
        tried = worst.nudged(edit rng)
        collisions = tried.collisions()
        if collisions >= most { (worst, most) = (tried, collisions) }
      }

      var run = Run(worst.lawn)
      if play_and_measure(edit run, worst.shot) and most >= 100 { jams += 1 }
    }
  }

  expect jams >= 5
}
