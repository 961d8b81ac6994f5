// Decides which measurements may be summed, and on which corrected scale.
import ./catalog { Catalog }
import ./drift { Rejection, Tolerances }
import ./energy { Energy, Scale }
import ./runs { Calibration, Run, RunId }

// `max_age` is the most time that may lie between the starts of a measurement and its reference.
pub data Policy { tolerances: Tolerances, max_age: Duration }

pub type Verdict = accepted(Scale) | rejected(Rejection) | disputed
pub data Reference { id: RunId, calibration: Calibration, verdict: Verdict }

pub type Decision = summed(reference: RunId, scale: Scale) | set_aside(Reason)

pub type Reason =
  | disputed
  | bad_live_time
  | no_reference
  | distant_reference(RunId)
  | rejected_reference(RunId)

// Whether this is the verdict on one of the catalog's references.
spec fn Reference.is_from(self, gathered: Catalog, policy: Policy) -> Bool {
  entry = gathered.entries.get(@id) else return false
  any run in entry.versions {
    run.subject is :reference(lines)
      and @calibration == run.calibration
      and @verdict == if entry.versions.size == 1 { judge(run, lines, policy) } else { :disputed }
  }
}

// Whether each of these runs that's a reference has a verdict in the list.
spec fn are_listed(held: [Run], references: [Reference]) -> Bool {
  every run in held {
    if run.subject is :reference(_) {
      any reference in references {
        reference.id == run.id and reference.calibration == run.calibration
      }
    }
  }
}

// Whether these are the verdicts on all the catalog's references, and on nothing else.
pub spec fn are_references_of(references: [Reference], gathered: Catalog, policy: Policy) -> Bool {
  (every reference in references { reference.is_from(gathered, policy) })
    and every _, entry in gathered.entries { are_listed(entry.versions, references) }
}

// Whether the catalog has just one version of this run, which is a reference that passes the checks
// with `scale` as its fitted scale.
pub spec fn is_sound(gathered: Catalog, id: RunId, scale: Scale, policy: Policy) -> Bool {
  entry = gathered.entries.get(id) else return false
  [run] = entry.versions else return false
  :reference(lines) = run.subject else return false
  found = drift.peaks_of(run.counts, run.calibration)
  drift.passes_checks(found, lines, run.calibration.scale, scale, policy.tolerances)
}

// Returns the references in the order of their ids.
pub fn judge_references(gathered: Catalog, policy: Policy) -> List<Reference> {
  claim are_references_of(result, gathered, policy)
  claim every reference in result {
    if reference.verdict is :accepted(scale) { is_sound(gathered, reference.id, scale, policy) }
  }

  var references = List<Reference>()
  for id, entry in gathered.entries {
    invariant every done, earlier in gathered.entries {
      _rest.has(done) or are_listed(earlier.versions, references)
    }

    for n, run in entry.versions {
      invariant every reference in references { reference.is_from(gathered, policy) }
      invariant are_listed(entry.versions[..n], references)

      :reference(lines) = run.subject else continue
      verdict: Verdict = if entry.is_disputed() { :disputed } else { judge(run, lines, policy) }
      references.push(Reference { id, calibration: run.calibration, verdict })
    }
  }

  references.sorted_by(reference => reference.id)
}

fn judge(run: Run, lines: [Energy], policy: Policy) -> Verdict {
  claim if drift.corrected_scale(
    run.counts, lines, run.calibration, policy.tolerances,
  ) returns scale {
    result == :accepted(scale)
  } else {
    result is :rejected(_)
  }

  scale = drift.corrected_scale(run.counts, lines, run.calibration, policy.tolerances) catch e {
    return :rejected(e)
  }

  :accepted(scale)
}

spec fn Reference.could_serve(self, run: Run) -> Bool {
  @id.detector == run.id.detector and @calibration == run.calibration
}

// Whether `first` starts nearer to the run than `second` does, or just as near and earlier.
spec fn is_nearer(first: RunId, second: RunId, run: Run) -> Bool {
  (to_first, to_second) = (first.started - run.id.started, second.started - run.id.started)
  to_first.abs() < to_second.abs() or (to_first.abs() == to_second.abs() and to_first < to_second)
}

pub fn decide(run: Run, references: [Reference], policy: Policy) -> Decision {
  // A measurement is summed only on the scale of an accepted reference that belongs to it.
  claim if result is :summed(id, scale) {
    any reference in references {
      reference.id == id
        and reference.verdict == :accepted(scale)
        and reference.calibration == run.calibration
        and id.detector == run.id.detector
        and (id.started - run.id.started).abs() <= policy.max_age
    }
  }

  claim if result is :summed(_, _) { 0 < run.live_ms <= run.real_ms }

  // No nearer reference is passed over, even a rejected one.
  claim if result is :summed(id, _) | :set_aside(:distant_reference(id) | :rejected_reference(id)) {
    every other in references {
      not (other.could_serve(run) and is_nearer(other.id, id, run))
    }
  }

  // A measurement is set aside only for a reason that's true.
  claim if result is :set_aside(reason) {
    match reason {
      :disputed => false
      :bad_live_time => not (0 < run.live_ms <= run.real_ms)
      :no_reference => every reference in references { not reference.could_serve(run) }
      :distant_reference(id) => any reference in references {
        reference.id == id
          and reference.could_serve(run)
          and (id.started - run.id.started).abs() > policy.max_age
      }
      :rejected_reference(id) => any reference in references {
        reference.id == id and reference.could_serve(run) and reference.verdict is not :accepted(_)
      }
    }
  }

  if run.live_ms == 0 or run.live_ms > run.real_ms { return :set_aside(:bad_live_time) }

  nearest = nearest_reference(run, references) else return :set_aside(:no_reference)
  if nearest.time_from(run) > policy.max_age { return :set_aside(:distant_reference(nearest.id)) }

  match nearest.verdict {
    :accepted(scale) => :summed(nearest.id, scale)
    :rejected(_) | :disputed => :set_aside(:rejected_reference(nearest.id))
  }
}

// Rejected references count too. One may mean that the scale has jumped, and then a good one from
// further away would give a wrong correction.
fn nearest_reference(run: Run, references: [Reference]) -> read Reference? {
  claim if result is some(found) { references.has(found) and found.could_serve(run) }

  var nearest: read Reference? = none
  for reference in references {
    if reference.id.detector != run.id.detector or reference.calibration != run.calibration {
      continue
    }

    if nearest is some(best) and best.rank(run) <= reference.rank(run) { continue }
    nearest = reference
  }

  nearest
}

// Of two references that are equally near, the earlier comes first.
fn Reference.rank(self, run: Run) -> (Duration, Moment) { (@time_from(run), @id.started) }

fn Reference.time_from(self, run: Run) -> Duration { (@id.started - run.id.started).abs() }
