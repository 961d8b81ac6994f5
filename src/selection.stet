// Decides which measurements may be summed, and on which corrected scale.
import ./acceptance { Rejection, Tolerances, corrected_scale }
import ./catalog { Catalog }
import ./energy { Energy, Scale, Width }
import ./runs { Calibration, Run, RunId }

// `max_age` is the most time that may lie between the starts of a measurement and its reference,
// and `max_drift` is how far the scale may have moved in that time. That's judged at the
// reference's known lines, and at `window_ends`, which has both ends of every window and band.
pub data Policy {
  tolerances: Tolerances,
  max_age: Duration,
  max_drift: Width,
  window_ends: List<Energy>,
}

pub type ReferenceVerdict = accepted(Scale) | rejected(Rejection) | disputed

pub data Reference {
  id: RunId,
  calibration: Calibration,
  lines: List<Energy>,
  verdict: ReferenceVerdict,
}

pub type Decision = summed(reference: RunId, scale: Scale) | set_aside(Reason)

pub type Reason =
  | disputed
  | bad_live_time
  | no_reference
  | distant_reference(RunId)
  | rejected_reference(RunId)
  | same_counts(RunId)
  | scale_moved(earlier: RunId, later: RunId)
  | rejected_across(RunId)

// Whether this is the verdict on one of the catalog's references.
spec fn Reference.is_from(self, gathered: Catalog, policy: Policy) -> Bool {
  entry = gathered.entries.get(@id) else return false
  any run in entry.versions {
    run.subject is :reference(lines)
      and @calibration == run.calibration
      and @lines == lines
      and @verdict == if entry.versions.size == 1 { judge(run, lines, policy) } else { :disputed }
  }
}

// Whether each of these runs that's a reference has a verdict in the list.
spec fn are_listed(held: [Run], references: [Reference]) -> Bool {
  every run in held {
    if run.subject is :reference(_) {
      any reference in references {
        reference.id == run.id and reference.calibration == run.calibration
      }
    }
  }
}

// Whether these are the verdicts on all the catalog's references, and on nothing else.
pub spec fn are_references_of(references: [Reference], gathered: Catalog, policy: Policy) -> Bool {
  (every reference in references { reference.is_from(gathered, policy) })
    and every _, entry in gathered.entries { are_listed(entry.versions, references) }
}

// Whether the catalog has just one version of this run, which is a reference that passes the checks
// with `scale` as its fitted scale.
pub spec fn is_sound(gathered: Catalog, id: RunId, scale: Scale, policy: Policy) -> Bool {
  entry = gathered.entries.get(id) else return false
  [run] = entry.versions else return false
  :reference(lines) = run.subject else return false
  found = acceptance.peaks_of(run.counts, run.calibration)
  acceptance.passes_checks(found, lines, run.calibration.scale, scale, policy.tolerances)
}

// Returns the references in the order of their ids.
pub fn judge_references(gathered: Catalog, policy: Policy) -> List<Reference> {
  claim are_references_of(result, gathered, policy)
  claim every reference in result {
    if reference.verdict is :accepted(scale) { is_sound(gathered, reference.id, scale, policy) }
  }

  var references = List<Reference>()
  for id, entry in gathered.entries {
    invariant every done, earlier in gathered.entries {
      _rest.has(done) or are_listed(earlier.versions, references)
    }

    for n, run in entry.versions {
      invariant every reference in references { reference.is_from(gathered, policy) }
      invariant are_listed(entry.versions[..n], references)

      :reference(lines) = run.subject else continue
      verdict: ReferenceVerdict = if entry.is_disputed() {
        :disputed
      } else {
        judge(run, lines, policy)
      }

      references.push(Reference { id, calibration: run.calibration, lines, verdict })
    }
  }

  references.sorted_by(reference => reference.id)
}

fn judge(run: Run, lines: [Energy], policy: Policy) -> ReferenceVerdict {
  claim if corrected_scale(run.counts, lines, run.calibration, policy.tolerances) returns scale {
    result == :accepted(scale)
  } else {
    result is :rejected(_)
  }

  scale = corrected_scale(run.counts, lines, run.calibration, policy.tolerances) catch e {
    return :rejected(e)
  }

  :accepted(scale)
}

spec fn Reference.could_serve(self, run: Run) -> Bool {
  @id.detector == run.id.detector and @calibration == run.calibration
}

// Whether `first` starts nearer to the run than `second` does, or just as near and earlier.
spec fn is_nearer(first: RunId, second: RunId, run: Run) -> Bool {
  (to_first, to_second) = (first.started - run.id.started, second.started - run.id.started)
  to_first.abs() < to_second.abs() or (to_first.abs() == to_second.abs() and to_first < to_second)
}

// Whether this is the run's nearest reference, and is accepted and within the time limit.
spec fn Reference.is_usable(self, run: Run, references: [Reference], policy: Policy) -> Bool {
  @could_serve(run)
    and @verdict is :accepted(_)
    and (@id.started - run.id.started).abs() <= policy.max_age
    and every other in references {
      not (other.could_serve(run) and is_nearer(other.id, @id, run))
    }
}

// Which references count, on a measurement's other side.
type Among = all | accepted

// Whether this is a reference within the time limit, on the run's other side from `used`.
spec fn Reference.is_across(self, run: Run, used: RunId, among: Among, policy: Policy) -> Bool {
  (here, measured) = (@id.started, run.id.started)
  @could_serve(run)
    and (among == :all or @verdict is :accepted(_))
    and (here - measured).abs() <= policy.max_age
    and (used.started < measured < here or here < measured < used.started)
}

spec fn Reference.is_nearest_across(
  self,
  run: Run,
  used: RunId,
  among: Among,
  references: [Reference],
  policy: Policy,
) -> Bool {
  @is_across(run, used, among, policy) and every other in references {
    not (other.is_across(run, used, among, policy) and is_nearer(other.id, @id, run))
  }
}

// Whether the run's share of the movement from one reference to the other is over the limit at this
// energy. This scale puts it at channel `(energy - offset) / gain`, and both sides are multiplied
// by that gain and by the time between the references, so that nothing is rounded.
spec fn Reference.drifts_at(
  self,
  energy: Energy,
  other: Reference,
  run: Run,
  limit: Width,
) -> Bool {
  :accepted(from) = @verdict else return false
  :accepted(to) = other.verdict else return false
  elapsed = (@id.started - run.id.started).abs().ms()
  between = (@id.started - other.id.started).abs().ms()
  placed = to.offset.units * from.gain.units + to.gain.units * (energy.units - from.offset.units)
  (placed - energy.units * from.gain.units).abs() * elapsed
    > limit.units * from.gain.units * between
}

spec fn Reference.drifts_too_far(self, other: Reference, run: Run, policy: Policy) -> Bool {
  (any line in @lines { @drifts_at(line, other, run, policy.max_drift) })
    or any end in policy.window_ends { @drifts_at(end, other, run, policy.max_drift) }
}

// A drift that's within the limit at both ends of a window is within it all the way across.
pub proof fn ends_bound_the_drift(
  used: Reference,
  other: Reference,
  run: Run,
  limit: Width,
  low: Energy,
  inside: Energy,
  high: Energy,
) {
  require low <= inside <= high
  claim if used.drifts_at(inside, other, run, limit) {
    used.drifts_at(low, other, run, limit) or used.drifts_at(high, other, run, limit)
  }
}

// Whether the drift from this reference is within the limit, toward the nearest accepted one on the
// run's other side, if there is one.
spec fn Reference.is_steady(self, run: Run, references: [Reference], policy: Policy) -> Bool {
  (every other in references { not other.is_across(run, @id, :accepted, policy) })
    or any other in references {
      other.is_nearest_across(run, @id, :accepted, references, policy)
        and not @drifts_too_far(other, run, policy)
    }
}

// Whether this reference is rejected, and the run's share of a movement of `max_shift` from `used`
// to here would be over the limit.
spec fn Reference.may_hide_a_jump(self, run: Run, used: RunId, policy: Policy) -> Bool {
  elapsed = (used.started - run.id.started).abs().ms()
  between = (used.started - @id.started).abs().ms()
  @verdict is not :accepted(_)
    and policy.tolerances.max_shift.units * elapsed > policy.max_drift.units * between
}

// `first_copy` is the first of the other measurements that have this one's counts.
pub fn decide(run: Run, first_copy: RunId?, references: [Reference], policy: Policy) -> Decision {
  // A measurement is summed only on the scale of an accepted reference that belongs to it.
  claim if result is :summed(id, scale) {
    any reference in references {
      reference.id == id
        and reference.verdict == :accepted(scale)
        and reference.calibration == run.calibration
        and id.detector == run.id.detector
        and (id.started - run.id.started).abs() <= policy.max_age
    }
  }

  claim if result is :summed(_, _) { 0 < run.live_ms <= run.real_ms and first_copy is none }

  claim if result is :summed(id, scale) {
    any used in references {
      used.id == id and used.verdict == :accepted(scale) and used.is_steady(run, references, policy)
    }
  }

  // If the nearest reference on its other side is rejected, it's too far off for a jump to count.
  claim if result is :summed(id, _) {
    (every other in references { not other.is_across(run, id, :all, policy) })
      or any other in references {
        other.is_nearest_across(run, id, :all, references, policy)
          and not other.may_hide_a_jump(run, id, policy)
      }
  }

  // No nearer reference is passed over, even a rejected one.
  claim if result is :summed(id, _) | :set_aside(:distant_reference(id) | :rejected_reference(id)) {
    every other in references {
      not (other.could_serve(run) and is_nearer(other.id, id, run))
    }
  }

  // A measurement is set aside only for a reason that's true.
  claim if result is :set_aside(reason) {
    match reason {
      :disputed => false
      :bad_live_time => not (0 < run.live_ms <= run.real_ms)
      :no_reference => every reference in references { not reference.could_serve(run) }
      :distant_reference(id) => any reference in references {
        reference.id == id
          and reference.could_serve(run)
          and (id.started - run.id.started).abs() > policy.max_age
      }
      :rejected_reference(id) => any reference in references {
        reference.id == id and reference.could_serve(run) and reference.verdict is not :accepted(_)
      }
      :same_counts(id) => first_copy == id
      :scale_moved(earlier, later) => any used in references {
        used.is_usable(run, references, policy) and any other in references {
          other.is_nearest_across(run, used.id, :accepted, references, policy)
            and used.drifts_too_far(other, run, policy)
            and earlier.started < later.started
            and ((earlier, later) == (used.id, other.id) or (earlier, later) == (other.id, used.id))
        }
      }
      :rejected_across(id) => any used in references {
        used.is_usable(run, references, policy)
          and used.is_steady(run, references, policy)
          and any other in references {
            other.id == id
              and other.is_nearest_across(run, used.id, :all, references, policy)
              and other.may_hide_a_jump(run, used.id, policy)
          }
      }
    }
  }

  // The reasons about live time and the reference come first, and then the same counts.
  claim if result is :set_aside(:same_counts(_) | :scale_moved(_, _) | :rejected_across(_)) {
    0 < run.live_ms <= run.real_ms
      and any used in references { used.is_usable(run, references, policy) }
  }

  claim if result is :set_aside(:scale_moved(_, _) | :rejected_across(_)) { first_copy is none }

  if run.live_ms == 0 or run.live_ms > run.real_ms { return :set_aside(:bad_live_time) }

  nearest = nearest_reference(run, references) else return :set_aside(:no_reference)
  if nearest.time_from(run) > policy.max_age { return :set_aside(:distant_reference(nearest.id)) }

  :accepted(scale) = nearest.verdict else return :set_aside(:rejected_reference(nearest.id))
  if first_copy is some(id) { return :set_aside(:same_counts(id)) }

  next =
    nearest_across(run, nearest.id, :all, references, policy) else return :summed(nearest.id, scale)
  is_rejected = next.verdict is not :accepted(_)
  accepted = if is_rejected {
    nearest_across(run, nearest.id, :accepted, references, policy)
  } else {
    next
  }

  elapsed = nearest.time_from(run)
  if accepted is some(other) and other.verdict is :accepted(other_scale) {
    between = (nearest.id.started - other.id.started).abs()
    energies = nearest.lines + policy.window_ends
    is_over = acceptance.exceeds(policy.max_drift, energies, scale, other_scale, elapsed, between)
    prove is_over == nearest.drifts_too_far(other, run, policy)
    if is_over {
      return :set_aside(:scale_moved(min(nearest.id, other.id), max(nearest.id, other.id)))
    }
  }

  // A reference may have been rejected because its peaks moved by more than `max_shift`.
  if is_rejected {
    between = (nearest.id.started - next.id.started).abs()
    movement = i128(policy.tolerances.max_shift.units)
    if movement * elapsed.ms() > i128(policy.max_drift.units) * between.ms() {
      return :set_aside(:rejected_across(next.id))
    }
  }

  :summed(nearest.id, scale)
}

// Rejected references count too. One may mean that the scale has jumped, and then a good one from
// further away would give a wrong correction.
fn nearest_reference(run: Run, references: [Reference]) -> read Reference? {
  claim if result is some(found) { references.has(found) and found.could_serve(run) }
  claim every other in references {
    if other.could_serve(run) {
      result is some(found) and not is_nearer(other.id, found.id, run)
    }
  }

  var nearest: read Reference? = none
  for reference in references {
    if nearest is some(best) and best.rank(run) <= reference.rank(run) { continue }
    if reference.matches(run) { nearest = reference }
  }

  nearest
}

// The nearest reference within the time limit, on the run's other side from `used`.
fn nearest_across(
  run: Run,
  used: RunId,
  among: Among,
  references: [Reference],
  policy: Policy,
) -> read Reference? {
  claim match result {
    some(found) =>
      references.has(found) and found.is_nearest_across(run, used, among, references, policy)
    none => every other in references { not other.is_across(run, used, among, policy) }
  }

  measured = run.id.started
  if used.started == measured { return none }

  (from, to) = if used.started < measured {
    (measured, measured + policy.max_age)
  } else {
    (measured - policy.max_age, measured)
  }

  var nearest: read Reference? = none
  for reference in references {
    if not (from <= reference.id.started <= to) or reference.id.started == measured { continue }
    if nearest is some(best) and best.rank(run) <= reference.rank(run) { continue }
    if among == :accepted and reference.verdict is not :accepted(_) { continue }
    if reference.matches(run) { nearest = reference }
  }

  nearest
}

fn Reference.matches(self, run: Run) -> Bool {
  @id.detector == run.id.detector and @calibration == run.calibration
}

// Of two references that are equally near, the earlier comes first.
fn Reference.rank(self, run: Run) -> (Duration, Moment) { (@time_from(run), @id.started) }

fn Reference.time_from(self, run: Run) -> Duration { (@id.started - run.id.started).abs() }
