// What's kept of a run from one visit to the next, and how the run is made from it again.
import json { Json }
import ./attempt { Attempt, Retakes }
import ./lawn { Lawn }
import ./shot { Shot }

// Where the balls lie and what was ruled come of playing the shots again. No field has a default,
// since one that's missing is damage.
pub data Kept { shots: List<Shot>, lined_up: Shot, retakes_left: Retakes }
pub Kept is Json { is_saved = true }

pub fn Kept.new(attempt: Attempt) -> Kept {
  Kept { shots: attempt.run.shots(), lined_up: attempt.shot, retakes_left: attempt.retakes_left }
}

pub fn Kept.text(self) -> Text { json.encode(self) }

// Returns none if the text can't be read, or holds a stroke that couldn't have been played.
pub fn read_attempt(lawn: Lawn, text: Str) -> Attempt? {
  kept = try json.try_decode<Kept>(text)
  Attempt.restored(lawn, kept.shots, kept.lined_up, kept.retakes_left)
}
