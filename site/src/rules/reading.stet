// Reads the saved records, so that damage to one garden's shots can't reach another's.
import json { Json, RawJson }
import ./longest { Records }
import ./shot { Shot }

// This is the shape of Records, with each garden's entry still unread.
data Unread { shots: Map<Text, RawJson> = Map() }
Unread is Json

// Returns none if the text can't be read garden by garden at all.
pub fn read_records(text: Str) -> Records? {
  if json.try_decode<Records>(text) is some(whole) { whole } else { salvage(text) }
}

fn salvage(text: Str) -> Records? {
  claim (result is none) == (json.try_decode<Unread>(text) is none)

  // Each garden's shots come from its own entry, and from nothing else in the text.
  claim if result is some(records) and json.try_decode<Unread>(text) is some(unread) {
    every name: Text {
      if unread.shots.get(name) is some(entry) {
        identical(records.shots.get(name), some(undamaged_shots(entry.text())))
      } else {
        not records.shots.has(name)
      }
    }
  }

  unread = try json.try_decode<Unread>(text)
  var records = Records {}
  for name, entry in unread.shots { records.shots[name] = undamaged_shots(entry.text()) }

  records
}

// A shot is played from where the one before left the balls, so none counts after a damaged one.
fn undamaged_shots(entry: Str) -> List<Shot> {
  claim if json.try_decode<List<RawJson>>(entry) is some(items) {
    result.size <= items.size
      and (every i, shot in result {
        identical(json.try_decode<Shot>(items[i].text()), some(shot))
      })
      and if items.get(result.size) is some(next) { json.try_decode<Shot>(next.text()) is none }
  } else {
    result.is_empty()
  }

  items = json.try_decode<List<RawJson>>(entry) else return []
  var shots = List<Shot>()
  for item in items { shots.push(json.try_decode<Shot>(item.text()) else break) }

  shots
}
