// Gathers the runs from all files, so that each is there once.
import ./runs { Run, RunId }

// `copies` is how many records had this run's id, and `versions` are the different things they
// said.
pub data Entry { versions: List<Run> = [], copies: Size = 0 }

// Nothing shows which of two versions is right, so neither can be used.
pub fn Entry.is_disputed(self) -> Bool { @versions.size > 1 }

pub type Catalog { pub readonly entries: Map<RunId, Entry> }
  claim every id, entry in @entries {
    every run in entry.versions { run.id == id }
  }

  // Identical copies are one version, so they never make a dispute.
  claim every _, entry in @entries {
    every n, run in entry.versions { not entry.versions[..n].has(run) }
  }

pub fn Catalog.new() -> Catalog { Catalog { entries: Map() } }

pub spec fn Catalog.holds(self, run: Run) -> Bool {
  @entries.get(run.id) is some(entry) and entry.versions.has(run)
}

pub fn Catalog.add(edit self, take run: Run) {
  // No version of a run is lost or invented, so a conflict can't be hidden.
  claim every other: Run {
    @holds(other) == (other == old run or (old self).holds(other))
  }

  edit entry = @entries.get_or_insert(run.id, Entry {})
  entry.copies += 1
  entry.versions.push_unique(run)
}

// Returns false if there's no such run.
pub fn Catalog.remove(edit self, id: RunId) -> Bool {
  claim result == (old @entries).has(id)
  claim every run: Run { @holds(run) == (run.id != id and (old self).holds(run)) }

  @entries.swap_remove(id) is not none
}
