// What's kept of a run from one visit to the next, and how the run is made from it again.
import json { Json }
import ./attempt { Attempt, Retakes }
import ./lawn { Lawn }
import ./run { played }
import ./shot { Shot }

// Where the balls lie and what was ruled come of playing the shots again. No field has a default,
// since one that's missing is damage.
pub data Kept { shots: List<Shot>, lined_up: Shot, retakes_left: Retakes }
pub Kept is Json { is_saved = true }

pub fn Kept.new(attempt: Attempt) -> Kept {
  Kept { shots: attempt.run.shots(), lined_up: attempt.shot, retakes_left: attempt.retakes_left }
}

pub fn Kept.text(self) -> Text { json.encode(self) }

// Returns none if the text can't be read, or holds a stroke that couldn't have been played.
pub fn read_attempt(lawn: Lawn, text: Str) -> Attempt? {
  // Kept text comes here as the page opens, so none may stop it from showing the records.
  claim never panics
  claim terminates

  // A run comes back whole or not at all.
  claim if json.try_decode<Kept>(text) is some(kept) and played(lawn, kept.shots) is some(run) {
    result is some(attempt) and identical(attempt.run, run)
  } else {
    result is none
  }

  kept = try json.try_decode<Kept>(text)
  Attempt.whole_or_none(lawn, kept.shots, kept.lined_up, kept.retakes_left)
}

// The run, the lined-up stroke and the retakes are all that a stroke depends on, so one that's
// played after a reload does what it would have done without it.
pub proof fn comes_back_exactly(attempt: Attempt) {
  claim identical(read_attempt(attempt.run.lawn, Kept(attempt).text()), some(attempt))
}
