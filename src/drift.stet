// Whether the scale moved too far around a measurement.
//
// The movement is how far the scale went from the measurement's reference to one on its other side
// in time. The drift is the measurement's share of that, going by the time from its own reference.
import ./energy { Energy, Scale, Width }
import ./references { Policy, Reference, is_nearer }
import ./runs { Run, RunId }

// Which references count, on a measurement's other side.
pub type Among = all | accepted

// Whether this is a reference within the time limit, on the run's other side from `used`.
pub spec fn is_across(
  other: Reference,
  run: Run,
  used: RunId,
  among: Among,
  policy: Policy,
) -> Bool {
  (here, measured) = (other.id.started, run.id.started)
  other.could_serve(run)
    and (among == :all or other.verdict is :accepted(_))
    and (here - measured).abs() <= policy.max_age
    and (used.started < measured < here or here < measured < used.started)
}

pub spec fn is_nearest_across(
  found: Reference,
  run: Run,
  used: RunId,
  among: Among,
  references: [Reference],
  policy: Policy,
) -> Bool {
  is_across(found, run, used, among, policy) and every other in references {
    not (is_across(other, run, used, among, policy) and is_nearer(other.id, found.id, run))
  }
}

// Whether the run's share of the movement from one reference to the other is over the limit at this
// energy. This scale puts it at channel `(energy - offset) / gain`, and both sides are multiplied
// by that gain and by the time between the references, so that nothing is rounded.
spec fn drifts_at(
  used: Reference,
  energy: Energy,
  other: Reference,
  run: Run,
  limit: Width,
) -> Bool {
  :accepted(from) = used.verdict else return false
  :accepted(to) = other.verdict else return false
  elapsed = (used.id.started - run.id.started).abs().ms()
  between = (used.id.started - other.id.started).abs().ms()
  placed = to.offset.units * from.gain.units + to.gain.units * (energy.units - from.offset.units)
  (placed - energy.units * from.gain.units).abs() * elapsed
    > limit.units * from.gain.units * between
}

pub spec fn drifts_too_far(used: Reference, other: Reference, run: Run, policy: Policy) -> Bool {
  (any line in used.lines { drifts_at(used, line, other, run, policy.max_drift) })
    or any end in policy.window_ends { drifts_at(used, end, other, run, policy.max_drift) }
}

// A drift that's within the limit at both ends of a window is within it all the way across.
pub proof fn ends_bound_the_drift(
  used: Reference,
  other: Reference,
  run: Run,
  limit: Width,
  low: Energy,
  inside: Energy,
  high: Energy,
) {
  require low <= inside <= high
  claim if drifts_at(used, inside, other, run, limit) {
    drifts_at(used, low, other, run, limit) or drifts_at(used, high, other, run, limit)
  }
}

// Whether the drift from this reference is within the limit, toward the nearest accepted one on the
// run's other side, if there is one.
pub spec fn is_steady(used: Reference, run: Run, references: [Reference], policy: Policy) -> Bool {
  (every other in references { not is_across(other, run, used.id, :accepted, policy) })
    or any other in references {
      is_nearest_across(other, run, used.id, :accepted, references, policy)
        and not drifts_too_far(used, other, run, policy)
    }
}

// Whether this reference is rejected, and the run's share of a movement of `max_shift` from `used`
// to here would be over the limit.
pub spec fn may_hide_a_jump(other: Reference, run: Run, used: RunId, policy: Policy) -> Bool {
  elapsed = (used.started - run.id.started).abs().ms()
  between = (used.started - other.id.started).abs().ms()
  other.verdict is not :accepted(_)
    and policy.tolerances.max_shift.units * elapsed > policy.max_drift.units * between
}

// The references that a measurement's own is compared with. `accepted` is the nearest accepted one
// on its other side, and `rejected` is the nearest of all there, if that one was rejected.
pub data OtherSide { accepted: read Reference?, rejected: read Reference? }

pub fn other_side(run: Run, used: RunId, references: [Reference], policy: Policy) -> OtherSide {
  // Each search reads every reference, so the second is made only if it could find another.
  nearest = nearest_across(run, used, :all, references, policy)
  if nearest is some(found) and found.verdict is not :accepted(_) {
    accepted = nearest_across(run, used, :accepted, references, policy)
    OtherSide { accepted, rejected: nearest }
  } else {
    OtherSide { accepted: nearest, rejected: none }
  }
}

// The nearest reference within the time limit, on the run's other side from `used`.
fn nearest_across(
  run: Run,
  used: RunId,
  among: Among,
  references: [Reference],
  policy: Policy,
) -> read Reference? {
  claim match result {
    some(found) =>
      references.has(found) and is_nearest_across(found, run, used, among, references, policy)
    none => every other in references { not is_across(other, run, used, among, policy) }
  }

  measured = run.id.started
  if used.started == measured { return none }

  (from, to) = if used.started < measured {
    (measured, measured + policy.max_age)
  } else {
    (measured - policy.max_age, measured)
  }

  var nearest: read Reference? = none
  for reference in references {
    if not (from <= reference.id.started <= to) or reference.id.started == measured { continue }
    if nearest is some(best) and best.rank(run) <= reference.rank(run) { continue }
    if among == :accepted and reference.verdict is not :accepted(_) { continue }
    if reference.matches(run) { nearest = reference }
  }

  nearest
}

// Toward an accepted reference, the movement is taken at `used`'s known lines, and at the ends of
// the windows and bands.
pub fn exceeds_toward_accepted(
  run: Run,
  used: Reference,
  other: Reference,
  policy: Policy,
) -> Bool {
  proved require used.verdict is :accepted(_) and other.verdict is :accepted(_)
  claim result == drifts_too_far(used, other, run, policy)

  (:accepted(from), :accepted(to)) = (used.verdict, other.verdict) else never
  energies = used.lines + policy.window_ends
  exceeds(policy.max_drift, energies, from, to, used.time_from(run), time_between(used, other))
}

// A reference may have been rejected because its peaks moved by more than `max_shift`, so that's
// taken for the movement.
pub fn exceeds_toward_rejected(
  run: Run,
  used: Reference,
  other: Reference,
  policy: Policy,
) -> Bool {
  (movement, limit) = (policy.tolerances.max_shift.units, policy.max_drift.units)
  share_exceeds(limit, movement, used.time_from(run), time_between(used, other))
}

fn time_between(a: Reference, b: Reference) -> Duration { (a.id.started - b.id.started).abs() }

// Whether any of these energies has moved by more than `limit` after `elapsed`, on a scale that
// goes steadily from `from` to `to` in the time `between`.
//
// Two peaks are at least two channels apart, so a fitted gain is at most 500 keV. That keeps these
// products in an i128, for two references of one calibration and any times that a file can hold.
fn exceeds(
  limit: Width,
  energies: [Energy],
  from: Scale,
  to: Scale,
  elapsed: Duration,
  between: Duration,
) -> Bool {
  gain = i128(from.gain.units)
  energies.any(energy => {
    movement_times_gain = gain * (to.offset.units - from.offset.units)
      + (to.gain.units - gain) * (energy.units - from.offset.units)
    share_exceeds(gain * limit.units, movement_times_gain.abs(), elapsed, between)
  })
}

// Whether `movement * elapsed / between` is above the limit, with nothing rounded.
fn share_exceeds(limit: i128, movement: i128, elapsed: Duration, between: Duration) -> Bool {
  movement * elapsed.ms() > limit * between.ms()
}
