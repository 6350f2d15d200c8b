// The player's time in one garden: their own attempt, and any practice that's open beside it.
import ./attempt { Attempt }
import ./forecast { Forecast, foresee }
import ./run { played }
import ./shot { Shot }

// Whatever is played goes to `practice` while there is one.
pub type Visit { pub readonly own: Attempt, pub readonly practice: Attempt? = none }
  claim if @practice is some(practice) { identical(practice.run.lawn, @own.run.lawn) }

pub fn Visit.new(take own: Attempt) -> Visit { Visit { own } }

pub fn Visit.active(self) -> read Attempt {
  if @practice is some(practice) { practice } else { @own }
}

// What's done in practice stays in practice, and outside it none is opened.
spec fn stays_apart(before: Visit, after: Visit) -> Bool {
  if before.practice is none {
    after.practice is none
  } else {
    after.practice is not none and identical(after.own, before.own)
  }
}

pub fn Visit.line_up(edit self, shot: Shot) {
  claim stays_apart(old self, self)
  claim identical(@active().shot, shot) and identical(@active().run, (old self).active().run)

  if edit @practice is some(practice) { practice.shot = shot } else { @own.shot = shot }
}

pub fn Visit.forecast(self) -> Forecast? {
  claim if @practice is none { result is none }

  practice = try @practice
  foresee(practice.run, practice.shot)
}

// Returns false if the stroke isn't allowed.
pub fn Visit.strike(edit self) -> Bool {
  spec before = (old self).active()
  claim stays_apart(old self, self)
  claim if result {
    identical(before.run.after(before.shot), some(@active().run))
  } else {
    identical(self, old self)
  }

  // In practice there's a forecast of just the strokes that can be played, and it comes true.
  claim if old @practice is not none { result == ((old self).forecast() is not none) }
  claim if (old self).forecast() is some(forecast) {
    identical(@active().run.strokes.last(), some(forecast.stroke))
  }

  if edit @practice is some(practice) { practice.strike() } else { @own.strike() }
}

pub fn Visit.can_take_back(self) -> Bool {
  if @practice is some(practice) { practice.run.strokes.size > 0 } else { @own.can_retake() }
}

// This is Undo in practice, and otherwise a retake.
pub fn Visit.take_back(edit self) {
  claim stays_apart(old self, self)

  // Any stroke of a practice can be undone, and is then lined up again.
  claim if old @practice is some(before) and before.run.strokes.size > 0 {
    identical(@active().run.after(@active().shot), some(before.run))
  }

  // The player's own run never loses a stroke for nothing.
  claim identical(@own, old @own) or @own.retakes_left == old @own.retakes_left - 1

  if edit @practice is some(practice) { practice.step_back() } else { @own.retake() }
}

pub fn Visit.start_again(edit self) {
  claim stays_apart(old self, self) and @active().run.strokes.is_empty()

  fresh = Attempt(@own.run.lawn)
  if @practice is none { @own = fresh } else { @practice = fresh }
}

pub fn Visit.practice_own_run(edit self) {
  claim identical(@own, old @own) and @practice is not none
  claim opens_from(@own, @active())

  @practice = reopened(@own)
}

pub fn Visit.practice_shots(edit self, shots: [Shot]) {
  claim identical(@own, old @own) and @practice is not none

  @practice = reopened(Attempt.as_far_as_allowed(@own.run.lawn, shots))
}

// A practice opens on the same run and stroke, or before the last stroke of a run that's over.
spec fn opens_from(original: Attempt, practice: Attempt) -> Bool {
  if original.run.card.is_over {
    identical(practice.run.after(practice.shot), some(original.run))
  } else {
    identical(practice.run, original.run) and identical(practice.shot, original.shot)
  }
}

fn reopened(original: Attempt) -> Attempt {
  var practice = copy original
  if practice.run.card.is_over { practice.step_back() }
  practice
}

pub fn Visit.leave_practice(edit self) {
  claim identical(@own, old @own) and @practice is none

  @practice = none
}

pub fn Visit.can_use_stroke(self) -> Bool {
  practice = @practice else return false
  (standing, own) = (practice.run.shots(), @own.run.shots())
  @own.retakes_left > 0
    and not @own.run.card.is_complete()
    and not practice.run.card.is_over
    and practice.run.has_room_for(practice.shot)
    and (standing == own or standing.size + 1 == own.size and standing == own[..standing.size])
}

// Leaves practice with its stroke lined up in the player's own run.
pub fn Visit.use_stroke(edit self) {
  spec own = old @own
  spec practice = (old self).active()
  spec standing = practice.run.strokes.size
  spec is_allowed = old @practice is not none
    and own.retakes_left > 0
    and own.run.card.hoops < own.run.lawn.hoops.size
    and not practice.run.card.is_over
    and practice.run.has_room_for(practice.shot)
    and own.run.strokes.size - 1 <= standing <= own.run.strokes.size
    and practice.run.shots() == own.run.shots()[..standing]

  // The rule: for one retake, the run stands on the practice's strokes, with its stroke lined up.
  // So no stroke is played for the player, and at most one is lost.
  claim if not is_allowed { identical(self, old self) }
  claim if is_allowed {
    @practice is none
      and @own.retakes_left == own.retakes_left - 1
      and identical(@own.shot, practice.shot)
      and identical(some(@own.run), played(own.run.lawn, own.run.shots()[..standing]))
  }

  if not @can_use_stroke() { return }

  left = @practice.take() else return
  if left.run.strokes.size < @own.run.strokes.size { @own.retake() } else { @own.spend_retake() }
  @own.shot = left.shot
}

// Starting over would change nothing but the shot that's lined up. A practice has no retakes to win
// back.
pub fn Visit.is_untouched(self) -> Bool {
  if @practice is some(practice) { practice.run.strokes.is_empty() } else { @own.is_untouched() }
}
