// The longest runs, which are kept in the browser.
import storage
import ./rules/gardens { Garden }
import ./rules/longest { Records }
import ./rules/reading { read_records }
import ./rules/run { Run }
import ./rules/visit { Visit }

pub const storage_key = "longest-runs"

live saved = storage.slot(storage_key, Records {}, from_text: read_records)

// The records as they were before the stroke that's rolling, so that they don't give it away.
var before_stroke: Records? = none

pub fn longest_in(garden: Garden) -> Run { (@before_stroke else @saved.value).longest(garden) }

// This saves at once, since the page may be left before the balls stop. It shows from `uncover` on.
pub fn offer(garden: Garden, visit: Visit) {
  proved require visit.practice is none

  @before_stroke = @saved.value
  shots = visit.own.run.shots()
  @saved.change(it => it.offer(garden, shots))
}

pub fn uncover() { @before_stroke = none }
