// Finds measurements that were exported more than once, with different detectors or start times.
import ./catalog { Catalog }
import ./runs { Run, RunId }

// Fainter measurements can have the same counts by chance.
const min_counts = 1000

pub spec fn are_copies(run: Run, other: Run) -> Bool {
  run.subject is :sample(_)
    and other.subject is :sample(_)
    and run.id != other.id
    and run.real_ms == other.real_ms
    and run.live_ms == other.live_ms
    and run.counts == other.counts
    and run.counts.sum() >= 1000
}

spec fn has_copy_at(gathered: Catalog, id: RunId, run: Run) -> Bool {
  gathered.entries.get(id) is some(entry) and any other in entry.versions { are_copies(run, other) }
}

// The first of the run's copies, by detector and then time.
pub spec fn first_copy(run: Run, gathered: Catalog) -> RunId? {
  opaque

  claim if result is some(first) { has_copy_at(gathered, first, run) }
  claim every id: RunId {
    if has_copy_at(gathered, id, run) { result is some(first) and first <= id }
  }

  gathered.entries.keys().filter(id => has_copy_at(gathered, id, run)).min()
}

// What a detector counted, without any labels.
data Reading { real_ms: u32, live_ms: u32, counts: [u32] }

// This is none for a run that can't be a copy.
fn reading_of(run: Run) -> Reading? {
  if run.subject is :reference(_) or run.counts.sum(count => Int(count)) < min_counts {
    return none
  }

  Reading { real_ms: run.real_ms, live_ms: run.live_ms, counts: run.counts }
}

spec fn has_reading(held: [Run], reading: Reading) -> Bool {
  any run in held { reading_of(run) == reading }
}

spec fn is_listed(by_reading: Map<Reading, List<RunId>>, reading: Reading, id: RunId) -> Bool {
  by_reading.get(reading) is some(ids) and ids.has(id)
}

// The ids that each reading has in a catalog, in order.
pub type Labels { by_reading: Map<Reading, List<RunId>> }
  claim every _, ids in @by_reading { ids.is_sorted() }

pub spec fn Labels.are_of(self, gathered: Catalog) -> Bool {
  opaque

  (every reading, ids in @by_reading {
    every id in ids {
      gathered.entries.get(id) is some(entry) and has_reading(entry.versions, reading)
    }
  }) and every id, entry in gathered.entries { are_listed(entry.versions, id, @by_reading) }
}

spec fn are_listed(held: [Run], id: RunId, by_reading: Map<Reading, List<RunId>>) -> Bool {
  every run in held {
    if reading_of(run) is some(reading) { is_listed(by_reading, reading, id) }
  }
}

pub fn Labels.new(gathered: Catalog) -> Labels {
  claim result.are_of(gathered)

  var by_reading = Map<Reading, List<RunId>>()
  for id, entry in gathered.entries {
    invariant every done, earlier in gathered.entries {
      _rest.has(done) or are_listed(earlier.versions, done, by_reading)
    }

    for n, run in entry.versions {
      invariant are_listed(entry.versions[..n], id, by_reading)

      reading = reading_of(run) else continue
      by_reading.get_or_insert(reading, []).push(id)
    }
  }

  for _, edit ids in by_reading { ids.sort() }
  Labels { by_reading }
}

pub fn Labels.first_other(self, run: Run) -> RunId? {
  claim every gathered: Catalog {
    if @are_of(gathered) { result == first_copy(run, gathered) }
  }

  reading = try reading_of(run)
  ids = try @by_reading.get(reading)
  prove every gathered: Catalog {
    if @are_of(gathered) {
      every id in ids { id == run.id or has_copy_at(gathered, id, run) }
    }
  }

  prove every gathered: Catalog {
    if @are_of(gathered) and first_copy(run, gathered) is some(first) {
      first != run.id and ids.has(first)
    }
  }

  found = ids.first_where(id => id != run.id)
  prove every id in ids { id == run.id or (found is some(first) and first <= id) }
  found
}
