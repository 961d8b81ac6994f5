// Decides which measurements may be summed, and on which corrected scale.
import ./catalog { Catalog }
import ./drift { Rejection, Tolerances }
import ./energy { Energy, Scale }
import ./runs { Calibration, Run, RunId }

// `max_age` is the most time that may lie between the starts of a measurement and its reference.
pub data Policy { tolerances: Tolerances, max_age: Duration }

pub type Verdict = accepted(Scale) | rejected(Rejection) | disputed
pub data Reference { id: RunId, calibration: Calibration, verdict: Verdict }

pub type Decision = summed(reference: RunId, scale: Scale) | set_aside(Reason)

pub type Reason =
  | disputed
  | bad_live_time
  | no_reference
  | distant_reference(RunId)
  | rejected_reference(RunId)

// Returns the references in the order of their ids.
pub fn judge_references(gathered: Catalog, policy: Policy) -> List<Reference> {
  var references = List<Reference>()
  for id, entry in gathered.entries {
    for run in entry.versions {
      :reference(lines) = run.subject else continue
      verdict: Verdict = if entry.is_disputed() { :disputed } else { judge(run, lines, policy) }
      references.push(Reference { id, calibration: run.calibration, verdict })
    }
  }

  references.sorted_by(reference => reference.id)
}

fn judge(run: Run, lines: [Energy], policy: Policy) -> Verdict {
  scale = drift.corrected_scale(run.counts, lines, run.calibration, policy.tolerances) catch e {
    return :rejected(e)
  }

  :accepted(scale)
}

pub fn decide(run: Run, references: [Reference], policy: Policy) -> Decision {
  // A measurement is summed only on the scale of an accepted reference that belongs to it.
  claim if result is :summed(id, scale) {
    any reference in references {
      reference.id == id
        and reference.verdict == :accepted(scale)
        and reference.calibration == run.calibration
        and id.detector == run.id.detector
        and (id.started - run.id.started).abs() <= policy.max_age
    }
  }

  claim if result is :summed(_, _) { 0 < run.live_ms <= run.real_ms }

  if run.live_ms == 0 or run.live_ms > run.real_ms { return :set_aside(:bad_live_time) }

  nearest = nearest_reference(run, references) else return :set_aside(:no_reference)
  if nearest.time_from(run) > policy.max_age { return :set_aside(:distant_reference(nearest.id)) }

  match nearest.verdict {
    :accepted(scale) => :summed(nearest.id, scale)
    :rejected(_) | :disputed => :set_aside(:rejected_reference(nearest.id))
  }
}

// Rejected references count too. One may mean that the scale has jumped, and then a good one from
// further away would give a wrong correction.
fn nearest_reference(run: Run, references: [Reference]) -> read Reference? {
  var nearest: read Reference? = none
  for reference in references {
    if reference.id.detector != run.id.detector or reference.calibration != run.calibration {
      continue
    }

    if nearest is some(best) and best.rank(run) <= reference.rank(run) { continue }
    nearest = reference
  }

  nearest
}

// Of two references that are equally near, the earlier comes first.
fn Reference.rank(self, run: Run) -> (Duration, Moment) { (@time_from(run), @id.started) }

fn Reference.time_from(self, run: Run) -> Duration { (@id.started - run.id.started).abs() }
