// The run in each garden, which is kept in the browser. Each has a key of its own, so that keeping
// one can't touch a record, or a run that another tab has kept in another garden.
import ./records
import ./rules/attempt { Attempt }
import ./rules/gardens { Garden }
import ./rules/kept { Kept, read_attempt }

fn key_of(garden: Garden) -> Text { "run/{garden.name}" }

// The run that's kept, or else a new one.
pub fn open(garden: Garden) -> Attempt {
  // Whatever it finds, it writes nothing, so no damage can spread to a record.
  claim never uses Storage.set

  text = Storage.get(:local, key_of(garden)) else return Attempt(garden.lawn())
  read_attempt(garden.lawn(), text) else Attempt(garden.lawn())
}

// If the browser refuses, the run just lasts as long as the page does.
pub fn keep(garden: Garden, run: Kept) {
  claim before Storage.set(_, key, _) {
    key != records.storage_key
      and every other: Garden { (key == key_of(other)) == (other == garden) }
  }

  _ = Storage.set(:local, key_of(garden), run.text())
}
