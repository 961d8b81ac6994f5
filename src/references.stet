// Judges each reference in the catalog, and finds the one that's nearest to a measurement.
import ./acceptance { Rejection, Tolerances, corrected_scale }
import ./catalog { Catalog }
import ./energy { Energy, Scale, Width }
import ./runs { Calibration, Run, RunId }

// `max_age` is the most time that may lie between the starts of a measurement and its reference,
// and `max_drift` is how far the scale may have moved in that time. That's judged at the
// reference's known lines, and at `window_ends`, which has both ends of every window and band.
pub data Policy {
  tolerances: Tolerances,
  max_age: Duration,
  max_drift: Width,
  window_ends: List<Energy>,
}

pub type ReferenceVerdict = accepted(Scale) | rejected(Rejection) | disputed

pub data Reference {
  id: RunId,
  calibration: Calibration,
  lines: List<Energy>,
  verdict: ReferenceVerdict,
}

// Whether this is the verdict on one of the catalog's references.
spec fn Reference.is_from(self, gathered: Catalog, policy: Policy) -> Bool {
  entry = gathered.entries.get(@id) else return false
  any run in entry.versions {
    run.subject is :reference(lines)
      and @calibration == run.calibration
      and @lines == lines
      and @verdict == if entry.versions.size == 1 { judge(run, lines, policy) } else { :disputed }
  }
}

// Whether each of these runs that's a reference has a verdict in the list.
spec fn are_listed(held: [Run], references: [Reference]) -> Bool {
  every run in held {
    if run.subject is :reference(_) {
      any reference in references {
        reference.id == run.id and reference.calibration == run.calibration
      }
    }
  }
}

// Whether these are the verdicts on all the catalog's references, and on nothing else.
pub spec fn are_references_of(references: [Reference], gathered: Catalog, policy: Policy) -> Bool {
  (every reference in references { reference.is_from(gathered, policy) })
    and every _, entry in gathered.entries { are_listed(entry.versions, references) }
}

// Whether the catalog has just one version of this run, which is a reference that passes the checks
// with `scale` as its fitted scale.
pub spec fn is_sound(gathered: Catalog, id: RunId, scale: Scale, policy: Policy) -> Bool {
  entry = gathered.entries.get(id) else return false
  [run] = entry.versions else return false
  :reference(lines) = run.subject else return false
  found = acceptance.peaks_of(run.counts, run.calibration)
  acceptance.passes_checks(found, lines, run.calibration.scale, scale, policy.tolerances)
}

// Returns the references in the order of their ids.
pub fn judge_references(gathered: Catalog, policy: Policy) -> List<Reference> {
  claim are_references_of(result, gathered, policy)
  claim every reference in result {
    if reference.verdict is :accepted(scale) { is_sound(gathered, reference.id, scale, policy) }
  }

  var references = List<Reference>()
  for id, entry in gathered.entries {
    invariant every done, earlier in gathered.entries {
      _rest.has(done) or are_listed(earlier.versions, references)
    }

    for n, run in entry.versions {
      invariant every reference in references { reference.is_from(gathered, policy) }
      invariant are_listed(entry.versions[..n], references)

      :reference(lines) = run.subject else continue
      verdict: ReferenceVerdict = if entry.is_disputed() {
        :disputed
      } else {
        judge(run, lines, policy)
      }

      references.push(Reference { id, calibration: run.calibration, lines, verdict })
    }
  }

  references.sorted_by(reference => reference.id)
}

fn judge(run: Run, lines: [Energy], policy: Policy) -> ReferenceVerdict {
  claim if corrected_scale(run.counts, lines, run.calibration, policy.tolerances) returns scale {
    result == :accepted(scale)
  } else {
    result is :rejected(_)
  }

  scale = corrected_scale(run.counts, lines, run.calibration, policy.tolerances) catch e {
    return :rejected(e)
  }

  :accepted(scale)
}

pub spec fn Reference.could_serve(self, run: Run) -> Bool {
  @id.detector == run.id.detector and @calibration == run.calibration
}

// Whether `first` starts nearer to the run than `second` does, or just as near and earlier.
pub spec fn is_nearer(first: RunId, second: RunId, run: Run) -> Bool {
  (to_first, to_second) = (first.started - run.id.started, second.started - run.id.started)
  to_first.abs() < to_second.abs() or (to_first.abs() == to_second.abs() and to_first < to_second)
}

// Whether this is the run's nearest reference, and is accepted and within the time limit.
pub spec fn Reference.is_usable(self, run: Run, references: [Reference], policy: Policy) -> Bool {
  @could_serve(run)
    and @verdict is :accepted(_)
    and (@id.started - run.id.started).abs() <= policy.max_age
    and every other in references {
      not (other.could_serve(run) and is_nearer(other.id, @id, run))
    }
}

// Rejected references count too. One may mean that the scale has jumped, and then a good one from
// further away would give a wrong correction.
pub fn nearest_reference(run: Run, references: [Reference]) -> read Reference? {
  claim if result is some(found) { references.has(found) and found.could_serve(run) }
  claim every other in references {
    if other.could_serve(run) {
      result is some(found) and not is_nearer(other.id, found.id, run)
    }
  }

  var nearest: read Reference? = none
  for reference in references {
    if nearest is some(best) and best.rank(run) <= reference.rank(run) { continue }
    if reference.matches(run) { nearest = reference }
  }

  nearest
}

pub fn Reference.matches(self, run: Run) -> Bool {
  @id.detector == run.id.detector and @calibration == run.calibration
}

// Of two references that are equally near, the earlier comes first.
pub fn Reference.rank(self, run: Run) -> (Duration, Moment) { (@time_from(run), @id.started) }

pub fn Reference.time_from(self, run: Run) -> Duration { (@id.started - run.id.started).abs() }
