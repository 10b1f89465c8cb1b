// How a run's recordings are stored. The store limits a row's size, so they're kept in batches.
import server/store
import ./state { Key }
import ./survey { Chainage, Direction, Recording, Trace }

pub const recordings_per_batch = 5_000

// The key is the run's, and then the batch's number.
type Recordings = store.Table<(Text, Text, Int), List<Recording>, store.OnDisk>

spec fn batch_of(stored: Recordings, run: Key, number: Int) -> List<Recording>? {
  if Int.min_value() <= number <= Int.max_value() {
    stored.row((run.0, run.1, number))
  } else {
    none
  }
}

// The run's rows have these batches, and no batch follows them.
spec fn has_batches(stored: Recordings, run: Key, batches: [List<Recording>]) -> Bool {
  (every number, batch in batches { batch_of(stored, run, number) == some(batch) })
    and batch_of(stored, run, batches.size) is none
}

spec data Batches { all: List<List<Recording>> }

// The run's batches hold just these recordings, in this order.
pub spec fn has_recorded(stored: Recordings, run: Key, recordings: [Recording]) -> Bool {
  any batches: Batches {
    has_batches(stored, run, batches.all) and batches.all.flat_map(batch => batch) == recordings
  }
}

// Replaces all that's stored for the run.
pub fn save_recordings(edit stored: Recordings, run: Key, recordings: [Recording]) {
  claim has_recorded(stored, run, recordings)
  claim every key: (Text, Text, Int) {
    (key.0, key.1) == run or stored.row(key) == (old stored).row(key)
  }

  _ = stored.remove_range(:under(run))
  var number = 0
  spec var saved = List<List<Recording>>()
  for batch in recordings.chunks(recordings_per_batch) {
    invariant number == saved.size
      and every other: Int { batch_of(stored, run, other) == saved.get(other) }
    invariant saved.flat_map(each => each) + _rest.remaining().flat_map(each => each) == recordings

    stored.insert((run.0, run.1, number), copy batch)
    spec saved = saved + [batch]
    number += 1
  }
}

pub fn load_trace(stored: Recordings, run: Key, direction: Direction, origin: Chainage) -> Trace {
  claim result.direction == direction and result.origin == origin
  claim has_recorded(stored, run, result.recordings)

  var trace = Trace(direction, origin), number = 0
  spec var loaded = List<List<Recording>>()
  while stored.get((run.0, run.1, number)) is some(batch) {
    invariant number == loaded.size
      and every at, each in loaded { batch_of(stored, run, at) == some(each) }
    invariant trace.recordings == loaded.flat_map(each => each)

    for at, each in batch {
      invariant trace.recordings == loaded.flat_map(earlier => earlier) + batch[..at]

      trace.add(each.from, each.to, each.condition) catch _ {
        panic("it was a valid trace when it was saved")
      }
    }

    spec loaded = loaded + [batch]
    number += 1
  }

  trace
}

// So the recordings that are loaded are the ones that were saved last.
pub proof fn recordings_read_back(
  stored: Recordings,
  run: Key,
  saved: [Recording],
  loaded: [Recording],
) {
  require has_recorded(stored, run, saved), has_recorded(stored, run, loaded)
  claim loaded == saved
}
