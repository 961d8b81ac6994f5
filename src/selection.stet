// Decides which measurements may be summed, and on which corrected scale.
import ./acceptance
import ./energy { Energy, Scale, Width }
import ./references { Policy, Reference, is_nearer, nearest_reference }
import ./runs { Run, RunId }

pub type Decision = summed(reference: RunId, scale: Scale) | set_aside(Reason)

pub type Reason =
  | disputed
  | bad_live_time
  | no_reference
  | distant_reference(RunId)
  | rejected_reference(RunId)
  | same_counts(RunId)
  | scale_moved(earlier: RunId, later: RunId)
  | rejected_across(RunId)

// Which references count, on a measurement's other side.
type Among = all | accepted

// Whether this is a reference within the time limit, on the run's other side from `used`.
spec fn is_across(other: Reference, run: Run, used: RunId, among: Among, policy: Policy) -> Bool {
  (here, measured) = (other.id.started, run.id.started)
  other.could_serve(run)
    and (among == :all or other.verdict is :accepted(_))
    and (here - measured).abs() <= policy.max_age
    and (used.started < measured < here or here < measured < used.started)
}

spec fn is_nearest_across(
  found: Reference,
  run: Run,
  used: RunId,
  among: Among,
  references: [Reference],
  policy: Policy,
) -> Bool {
  is_across(found, run, used, among, policy) and every other in references {
    not (is_across(other, run, used, among, policy) and is_nearer(other.id, found.id, run))
  }
}

// Whether the run's share of the movement from one reference to the other is over the limit at this
// energy. This scale puts it at channel `(energy - offset) / gain`, and both sides are multiplied
// by that gain and by the time between the references, so that nothing is rounded.
spec fn drifts_at(
  used: Reference,
  energy: Energy,
  other: Reference,
  run: Run,
  limit: Width,
) -> Bool {
  :accepted(from) = used.verdict else return false
  :accepted(to) = other.verdict else return false
  elapsed = (used.id.started - run.id.started).abs().ms()
  between = (used.id.started - other.id.started).abs().ms()
  placed = to.offset.units * from.gain.units + to.gain.units * (energy.units - from.offset.units)
  (placed - energy.units * from.gain.units).abs() * elapsed
    > limit.units * from.gain.units * between
}

spec fn drifts_too_far(used: Reference, other: Reference, run: Run, policy: Policy) -> Bool {
  (any line in used.lines { drifts_at(used, line, other, run, policy.max_drift) })
    or any end in policy.window_ends { drifts_at(used, end, other, run, policy.max_drift) }
}

// A drift that's within the limit at both ends of a window is within it all the way across.
pub proof fn ends_bound_the_drift(
  used: Reference,
  other: Reference,
  run: Run,
  limit: Width,
  low: Energy,
  inside: Energy,
  high: Energy,
) {
  require low <= inside <= high
  claim if drifts_at(used, inside, other, run, limit) {
    drifts_at(used, low, other, run, limit) or drifts_at(used, high, other, run, limit)
  }
}

// Whether the drift from this reference is within the limit, toward the nearest accepted one on the
// run's other side, if there is one.
spec fn is_steady(used: Reference, run: Run, references: [Reference], policy: Policy) -> Bool {
  (every other in references { not is_across(other, run, used.id, :accepted, policy) })
    or any other in references {
      is_nearest_across(other, run, used.id, :accepted, references, policy)
        and not drifts_too_far(used, other, run, policy)
    }
}

// Whether this reference is rejected, and the run's share of a movement of `max_shift` from `used`
// to here would be over the limit.
spec fn may_hide_a_jump(other: Reference, run: Run, used: RunId, policy: Policy) -> Bool {
  elapsed = (used.started - run.id.started).abs().ms()
  between = (used.started - other.id.started).abs().ms()
  other.verdict is not :accepted(_)
    and policy.tolerances.max_shift.units * elapsed > policy.max_drift.units * between
}

// `first_copy` is the first of the other measurements that have this one's counts.
pub fn decide(run: Run, first_copy: RunId?, references: [Reference], policy: Policy) -> Decision {
  // A measurement is summed only on the scale of an accepted reference that belongs to it.
  claim if result is :summed(id, scale) {
    any reference in references {
      reference.id == id
        and reference.verdict == :accepted(scale)
        and reference.calibration == run.calibration
        and id.detector == run.id.detector
        and (id.started - run.id.started).abs() <= policy.max_age
    }
  }

  claim if result is :summed(_, _) { 0 < run.live_ms <= run.real_ms and first_copy is none }

  claim if result is :summed(id, scale) {
    any used in references {
      used.id == id
        and used.verdict == :accepted(scale)
        and is_steady(used, run, references, policy)
    }
  }

  // If the nearest reference on its other side is rejected, it's too far off for a jump to count.
  claim if result is :summed(id, _) {
    (every other in references { not is_across(other, run, id, :all, policy) })
      or any other in references {
        is_nearest_across(other, run, id, :all, references, policy)
          and not may_hide_a_jump(other, run, id, policy)
      }
  }

  // No nearer reference is passed over, even a rejected one.
  claim if result is :summed(id, _) | :set_aside(:distant_reference(id) | :rejected_reference(id)) {
    every other in references {
      not (other.could_serve(run) and is_nearer(other.id, id, run))
    }
  }

  // A measurement is set aside only for a reason that's true.
  claim if result is :set_aside(reason) {
    match reason {
      :disputed => false
      :bad_live_time => not (0 < run.live_ms <= run.real_ms)
      :no_reference => every reference in references { not reference.could_serve(run) }
      :distant_reference(id) => any reference in references {
        reference.id == id
          and reference.could_serve(run)
          and (id.started - run.id.started).abs() > policy.max_age
      }
      :rejected_reference(id) => any reference in references {
        reference.id == id and reference.could_serve(run) and reference.verdict is not :accepted(_)
      }
      :same_counts(id) => first_copy == id
      :scale_moved(earlier, later) => any used in references {
        used.is_usable(run, references, policy) and any other in references {
          is_nearest_across(other, run, used.id, :accepted, references, policy)
            and drifts_too_far(used, other, run, policy)
            and earlier.started < later.started
            and ((earlier, later) == (used.id, other.id) or (earlier, later) == (other.id, used.id))
        }
      }
      :rejected_across(id) => any used in references {
        used.is_usable(run, references, policy)
          and is_steady(used, run, references, policy)
          and any other in references {
            other.id == id
              and is_nearest_across(other, run, used.id, :all, references, policy)
              and may_hide_a_jump(other, run, used.id, policy)
          }
      }
    }
  }

  // The reasons about live time and the reference come first, and then the same counts.
  claim if result is :set_aside(:same_counts(_) | :scale_moved(_, _) | :rejected_across(_)) {
    0 < run.live_ms <= run.real_ms
      and any used in references { used.is_usable(run, references, policy) }
  }

  claim if result is :set_aside(:scale_moved(_, _) | :rejected_across(_)) { first_copy is none }

  if run.live_ms == 0 or run.live_ms > run.real_ms { return :set_aside(:bad_live_time) }

  nearest = nearest_reference(run, references) else return :set_aside(:no_reference)
  if nearest.time_from(run) > policy.max_age { return :set_aside(:distant_reference(nearest.id)) }

  :accepted(scale) = nearest.verdict else return :set_aside(:rejected_reference(nearest.id))
  if first_copy is some(id) { return :set_aside(:same_counts(id)) }

  next =
    nearest_across(run, nearest.id, :all, references, policy) else return :summed(nearest.id, scale)
  is_rejected = next.verdict is not :accepted(_)
  accepted = if is_rejected {
    nearest_across(run, nearest.id, :accepted, references, policy)
  } else {
    next
  }

  elapsed = nearest.time_from(run)
  if accepted is some(other) and other.verdict is :accepted(other_scale) {
    between = (nearest.id.started - other.id.started).abs()
    energies = nearest.lines + policy.window_ends
    is_over = acceptance.exceeds(policy.max_drift, energies, scale, other_scale, elapsed, between)
    prove is_over == drifts_too_far(nearest, other, run, policy)
    if is_over {
      return :set_aside(:scale_moved(min(nearest.id, other.id), max(nearest.id, other.id)))
    }
  }

  // A reference may have been rejected because its peaks moved by more than `max_shift`.
  if is_rejected {
    between = (nearest.id.started - next.id.started).abs()
    movement = i128(policy.tolerances.max_shift.units)
    if movement * elapsed.ms() > i128(policy.max_drift.units) * between.ms() {
      return :set_aside(:rejected_across(next.id))
    }
  }

  :summed(nearest.id, scale)
}

// The nearest reference within the time limit, on the run's other side from `used`.
fn nearest_across(
  run: Run,
  used: RunId,
  among: Among,
  references: [Reference],
  policy: Policy,
) -> read Reference? {
  claim match result {
    some(found) =>
      references.has(found) and is_nearest_across(found, run, used, among, references, policy)
    none => every other in references { not is_across(other, run, used, among, policy) }
  }

  measured = run.id.started
  if used.started == measured { return none }

  (from, to) = if used.started < measured {
    (measured, measured + policy.max_age)
  } else {
    (measured - policy.max_age, measured)
  }

  var nearest: read Reference? = none
  for reference in references {
    if not (from <= reference.id.started <= to) or reference.id.started == measured { continue }
    if nearest is some(best) and best.rank(run) <= reference.rank(run) { continue }
    if among == :accepted and reference.verdict is not :accepted(_) { continue }
    if reference.matches(run) { nearest = reference }
  }

  nearest
}
