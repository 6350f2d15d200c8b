// The longest runs, which are kept in the browser.
import storage
import ./rules/gardens { Garden }
import ./rules/longest { Records }
import ./rules/run { Run }

live saved = storage.slot("longest-runs", Records {})

pub fn longest_in(garden: Garden) -> Run { @saved.value.longest(garden) }

pub fn offer(garden: Garden, run: Run) {
  shots = run.shots()
  @saved.change(it => it.offer(garden, shots))
}
