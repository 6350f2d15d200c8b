// Rolls the balls, and records every contact.
//
// The grass slows each ball in proportion to its speed. So on a clock that slows with them, and
// runs from 0 to 1, they all go straight and steadily between collisions. That lets each collision
// be solved for exactly, with no small steps for a fast ball to jump a hoop's leg in.
import ./ball { Ball }
import ./contact { Contact }
import ./lawn { Hoop, Lawn, Placed }
import ./solid { Solid, ball_radius, time_to_close }
import ./vector { Vector }

const ball_bounce = 0.7

// Balls that jam in a narrow gap can rattle a couple of thousand times before they come free. In
// case some never do, everything stops after this many.
const most_collisions = 10_000

// `velocity` is how far the ball would go in a whole stroke.
pub data Body { ball: Ball, place: Vector, velocity: Vector = Vector {} }

// Where the balls are at the start, at a collision or at the end. They go straight in between.
pub data Frame { time: F64, balls: List<Placed> }

pub data Mark { time: F64, place: Vector, contact: Contact }

pub type Roll { pub readonly frames: List<Frame>, pub readonly marks: List<Mark> }
  // No ball comes or goes during a roll, and only a ball that's there can be hit.
  claim @frames.size > 0
  claim every frame in @frames { names(frame.balls) == names(@frames[0].balls) }
  claim hits_only(@marks, names(@frames[0].balls))

pub spec fn names(balls: [Placed]) -> [Ball] { balls.map(placed => placed.ball) }

spec fn hits_only(marks: [Mark], balls: [Ball]) -> Bool {
  every mark in marks {
    if mark.contact is :hit(ball) { balls.has(ball) }
  }
}

type Other = body(index: Size) | solid(Solid)
data Collision { delay: F64, index: Size, other: Other }

spec fn Collision.is_among(self, body_count: Size) -> Bool {
  @index < body_count and if @other is :body(other) { other < body_count }
}

type Rolling { bodies: List<Body>, time: F64 = 0.0, marks: List<Mark> = [] }
  claim hits_only(@marks, @bodies.map(body => body.ball))

spec fn Rolling.names(self) -> [Ball] { @bodies.map(body => body.ball) }

pub fn Roll.new(lawn: Lawn, take bodies: List<Body>) -> Roll {
  claim identical(result.frames[0].balls, (old bodies).map(body => Placed {
    ball: body.ball,
    place: body.place,
  }))

  solids = lawn.solids()
  var rolling = Rolling { bodies }
  var frames: List<Frame> = [rolling.frame()]
  spec start = frames[0]
  for _ in 0..most_collisions {
    invariant frames.size > 0 and identical(frames[0], start)
    invariant rolling.names() == names(start.balls)
    invariant every frame in frames { names(frame.balls) == names(start.balls) }

    collision = rolling.next_collision(solids) else {
      rolling.advance(1.0 - rolling.time, lawn.hoops)
      break
    }

    rolling.advance(collision.delay, lawn.hoops)
    rolling.collide(collision)
    frames.push(rolling.frame())
  }

  frames.push(Frame { ..rolling.frame(), time: 1.0 })
  rolling.marks.sort_by(mark => mark.time)
  Roll { frames, marks: rolling.marks }
}

pub fn Roll.contacts(self) -> List<Contact> {
  claim result.size == @marks.size and every i, mark in @marks { result[i] == mark.contact }
  claim every ball: Ball {
    if result.has(:hit(ball)) { names(@frames[0].balls).has(ball) }
  }

  @marks.map(mark => mark.contact)
}

pub fn Roll.balls_at(self, time: F64) -> List<Placed> {
  claim names(result) == names(@frames[0].balls)

  next = @frames.find_where(frame => frame.time > time) else return @frames[@frames.size - 1].balls
  (from, to) = (@frames[max(next - 1, 0)], @frames[next])
  part = if next == 0 { 0.0 } else { (time - from.time) / (to.time - from.time) }
  List.filled_by(from.balls.size, i => {
    start = from.balls[i]
    Placed { ..start, place: start.place + (to.balls[i].place - start.place) * part }
  })
}

// The corners of a ball's path up to `time`. A ball that hasn't moved has just one.
pub fn Roll.path(self, ball: Ball, time: F64 = 1.0) -> List<Vector> {
  passed = @frames.filter(frame => frame.time < time).flat_map(frame => frame.balls)
  var path = List<Vector>()
  for placed in passed + @balls_at(time) {
    if placed.ball != ball or path.last() == placed.place { continue }
    if goes_straight_on(path, placed.place) { _ = path.pop() }
    path.push(placed.place)
  }

  path
}

// A collision between other balls makes a frame, but no corner in this one's path.
fn goes_straight_on(path: [Vector], next: Vector) -> Bool {
  if path.size < 2 { return false }
  (before, last) = (path[path.size - 2], path[path.size - 1])
  (last - before).unit().distance_to((next - last).unit()) < 1e-6
}

fn Rolling.frame(self) -> Frame {
  Frame { time: @time, balls: @bodies.map(body => Placed { ball: body.ball, place: body.place }) }
}

fn Rolling.next_collision(self, solids: [Solid]) -> Collision? {
  claim if result is some(collision) { collision.is_among(@bodies.size) }

  var coming = List<Collision>()
  for index, body in @bodies {
    invariant every next in coming { next.is_among(@bodies.size) }

    for solid in solids {
      delay = solid.time_to_meet(body.place, body.velocity) else continue
      coming.push(Collision { delay, index, other: :solid(solid) })
    }

    for earlier, other in @bodies[..index] {
      (offset, velocity) = (body.place - other.place, body.velocity - other.velocity)
      delay = time_to_close(offset, velocity, 2.0 * ball_radius) else continue
      coming.push(Collision { delay, index, other: :body(earlier) })
    }
  }

  coming.filter(next => @time + next.delay < 1.0).min_by(next => next.delay)
}

// Moves every ball straight on, and notes the hoops that they pass through.
fn Rolling.advance(edit self, delay: F64, hoops: [Hoop]) {
  claim @names() == (old self).names()

  for edit body in @bodies {
    step = body.velocity * delay
    for i, hoop in hoops {
      (part, side) = hoop.crossing(body.place, body.place + step) else continue
      contact: Contact = if body.ball == :white {
        :passed(i + 1, side)
      } else {
        :sent_through(body.ball, i + 1)
      }

      @marks.push(Mark { time: @time + delay * part, place: body.place + step * part, contact })
    }

    body.place += step
  }

  @time += delay
}

fn Rolling.collide(edit self, collision: Collision) {
  proved require collision.is_among(@bodies.size)

  claim @names() == (old self).names()

  match collision.other {
    :solid(solid) => @bounce(collision.index, solid)
    :body(other) => @knock(collision.index, other)
  }
}

fn Rolling.bounce(edit self, index: Size, solid: Solid) {
  body = @bodies[index]
  @mark(body, solid.contact)
  @bodies[index].velocity = solid.rebound(body.place, body.velocity)
}

fn Rolling.knock(edit self, first: Size, second: Size) {
  (a, b) = (@bodies[first], @bodies[second])
  @mark(a, :hit(b.ball))
  @mark(b, :hit(a.ball))

  line = (b.place - a.place).unit()
  push = line * ((a.velocity - b.velocity).along(line) * (1.0 + ball_bounce) / 2.0)
  @bodies[first].velocity -= push
  @bodies[second].velocity += push
}

// What the other balls touch isn't recorded.
fn Rolling.mark(edit self, body: Body, contact: Contact) {
  proved require if contact is :hit(ball) { @names().has(ball) }

  if body.ball == :white {
    @marks.push(Mark { time: @time, place: body.place, contact })
  }
}
