// Decides which measurements may be summed, and on which corrected scale.
import ./drift { drifts_too_far, is_across, is_nearest_across, is_steady, may_hide_a_jump }
import ./energy { Scale }
import ./references { Policy, Reference, is_nearer, nearest_reference }
import ./runs { Run, RunId }

pub type Decision = summed(reference: RunId, scale: Scale) | set_aside(Reason)

pub type Reason =
  | disputed
  | bad_live_time
  | no_reference
  | distant_reference(RunId)
  | rejected_reference(RunId)
  | same_counts(RunId)
  | scale_moved(earlier: RunId, later: RunId)
  | rejected_across(RunId)

// `first_copy` is the first of the other measurements that have this one's counts.
pub fn decide(run: Run, first_copy: RunId?, references: [Reference], policy: Policy) -> Decision {
  // A measurement is summed only on the scale of an accepted reference that belongs to it.
  claim if result is :summed(id, scale) {
    any reference in references {
      reference.id == id
        and reference.verdict == :accepted(scale)
        and reference.calibration == run.calibration
        and id.detector == run.id.detector
        and (id.started - run.id.started).abs() <= policy.max_age
    }
  }

  claim if result is :summed(_, _) { 0 < run.live_ms <= run.real_ms and first_copy is none }

  claim if result is :summed(id, scale) {
    any used in references {
      used.id == id
        and used.verdict == :accepted(scale)
        and is_steady(used, run, references, policy)
    }
  }

  // If the nearest reference on its other side is rejected, it's too far off for a jump to count.
  claim if result is :summed(id, _) {
    (every other in references { not is_across(other, run, id, :all, policy) })
      or any other in references {
        is_nearest_across(other, run, id, :all, references, policy)
          and not may_hide_a_jump(other, run, id, policy)
      }
  }

  // No nearer reference is passed over, even a rejected one.
  claim if result is :summed(id, _) | :set_aside(:distant_reference(id) | :rejected_reference(id)) {
    every other in references {
      not (other.could_serve(run) and is_nearer(other.id, id, run))
    }
  }

  // A measurement is set aside only for a reason that's true.
  claim if result is :set_aside(reason) {
    match reason {
      :disputed => false
      :bad_live_time => not (0 < run.live_ms <= run.real_ms)
      :no_reference => every reference in references { not reference.could_serve(run) }
      :distant_reference(id) => any reference in references {
        reference.id == id
          and reference.could_serve(run)
          and (id.started - run.id.started).abs() > policy.max_age
      }
      :rejected_reference(id) => any reference in references {
        reference.id == id and reference.could_serve(run) and reference.verdict is not :accepted(_)
      }
      :same_counts(id) => first_copy == id
      :scale_moved(earlier, later) => any used in references {
        used.is_usable(run, references, policy) and any other in references {
          is_nearest_across(other, run, used.id, :accepted, references, policy)
            and drifts_too_far(used, other, run, policy)
            and earlier.started < later.started
            and ((earlier, later) == (used.id, other.id) or (earlier, later) == (other.id, used.id))
        }
      }
      :rejected_across(id) => any used in references {
        used.is_usable(run, references, policy)
          and is_steady(used, run, references, policy)
          and any other in references {
            other.id == id
              and is_nearest_across(other, run, used.id, :all, references, policy)
              and may_hide_a_jump(other, run, used.id, policy)
          }
      }
    }
  }

  // The reasons about live time and the reference come first, and then the same counts.
  claim if result is :set_aside(:same_counts(_) | :scale_moved(_, _) | :rejected_across(_)) {
    0 < run.live_ms <= run.real_ms
      and any used in references { used.is_usable(run, references, policy) }
  }

  claim if result is :set_aside(:scale_moved(_, _) | :rejected_across(_)) { first_copy is none }

  if run.live_ms == 0 or run.live_ms > run.real_ms { return :set_aside(:bad_live_time) }

  nearest = nearest_reference(run, references) else return :set_aside(:no_reference)
  if nearest.time_from(run) > policy.max_age { return :set_aside(:distant_reference(nearest.id)) }

  :accepted(scale) = nearest.verdict else return :set_aside(:rejected_reference(nearest.id))
  if first_copy is some(id) { return :set_aside(:same_counts(id)) }

  across = drift.other_side(run, nearest.id, references, policy)
  if across.accepted is some(other) and drift.exceeds_toward_accepted(run, nearest, other, policy) {
    return :set_aside(:scale_moved(min(nearest.id, other.id), max(nearest.id, other.id)))
  }

  if across.rejected is some(other) and drift.exceeds_toward_rejected(run, nearest, other, policy) {
    return :set_aside(:rejected_across(other.id))
  }

  :summed(nearest.id, scale)
}
