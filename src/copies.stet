// Finds measurements that were exported more than once, with different detectors or start times.
import ./catalog { Catalog }
import ./runs { Run, RunId }

// Fainter measurements can have the same counts by chance.
const min_counts = 1000

pub spec fn are_copies(run: Run, other: Run) -> Bool {
  run.subject is :sample(_)
    and other.subject is :sample(_)
    and run.id != other.id
    and run.real_ms == other.real_ms
    and run.live_ms == other.live_ms
    and run.counts == other.counts
    and run.counts.sum() >= 1000
}

spec fn has_copy_at(gathered: Catalog, id: RunId, run: Run) -> Bool {
  gathered.entries.get(id) is some(entry) and any other in entry.versions { are_copies(run, other) }
}

// The first of the run's copies, by detector and then time.
pub spec fn first_copy(run: Run, gathered: Catalog) -> RunId? {
  gathered.entries.keys().filter(id => has_copy_at(gathered, id, run)).min()
}

// What a detector counted, without any labels.
data Reading { real_ms: u32, live_ms: u32, counts: [u32] }

// This is none for a run that can't be a copy.
fn reading_of(run: Run) -> Reading? {
  if run.subject is :reference(_) or run.counts.sum(count => Int(count)) < min_counts {
    return none
  }

  Reading { real_ms: run.real_ms, live_ms: run.live_ms, counts: run.counts }
}

// The ids that each reading has in a catalog, in order.
pub type Labels { by_reading: Map<Reading, List<RunId>> }

pub fn Labels.new(gathered: Catalog) -> Labels {
  var by_reading = Map<Reading, List<RunId>>()
  for id, entry in gathered.entries {
    for run in entry.versions {
      reading = reading_of(run) else continue
      by_reading.get_or_insert(reading, []).push(id)
    }
  }

  for _, edit ids in by_reading { ids.sort() }
  Labels { by_reading }
}

pub fn Labels.first_other(self, run: Run) -> RunId? {
  ids = try @by_reading.get(try reading_of(run))
  ids.first_where(id => id != run.id)
}
