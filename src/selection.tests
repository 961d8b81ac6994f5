import ./energy { Energy, Kev }
import ./fixtures {
  blank_reference_at, catalog_of, id_at, on_detector, reference_at, run_of, usual_policy,
}
import ./references { judge_references }
import ./runs { Calibration }

fn measurement() -> Run { run_of(:sample("A"), 600, [1]) }

fn decided(others: [Run], run: Run = measurement(), first_copy: RunId? = none) -> Decision {
  decide(run, first_copy, judge_references(catalog_of(others), usual_policy), usual_policy)
}

fn Decision.uses_reference_at(self, minute: Int) -> Bool {
  self is :summed(id, _) and id == id_at(minute)
}

test "the nearest reference gives the scale, whether it's before or after" {
  near = each(590, 610)
  decision = decided([reference_at(500), reference_at(near, offset: 0.1), reference_at(700)])
  expect decision.uses_reference_at(near)
  expect decision is :summed(_, scale) and scale.offset.round(3, :half_up) == 0.1
}

test "a tie goes to the earlier reference" {
  expect decided([reference_at(590), reference_at(610)]).uses_reference_at(590)
  expect decided([reference_at(610), reference_at(590)]).uses_reference_at(590)
}

test "a reference from another detector or calibration doesn't count" {
  other = each(on_detector("X2", reference_at(599)), Run {
    ..reference_at(599),
    calibration: Calibration { ..fixtures.calibration, resolution: 0.2 },
  })

  expect decided([other]) == :set_aside(:no_reference)
  expect decided([other, reference_at(500)]).uses_reference_at(500)
}

test "a reference may be as far away as the limit, and no further" {
  (at_limit, beyond) = each((120, 119), (1080, 1081), (1080, 4_000_000_000))
  expect decided([reference_at(at_limit)]).uses_reference_at(at_limit)
  expect decided([reference_at(beyond)]) == :set_aside(:distant_reference(id_at(beyond)))
}

test "a good reference doesn't stand in for a nearer one that was rejected" {
  expect decided([reference_at(500), blank_reference_at(590)])
    == :set_aside(:rejected_reference(id_at(590)))
  expect decided([blank_reference_at(590), reference_at(595)]).uses_reference_at(595)
}

test "a disputed reference isn't used" {
  expect decided([reference_at(590), reference_at(590, offset: 0.1)])
    == :set_aside(:rejected_reference(id_at(590)))
}

test "live time has to be above zero and at most the real time" {
  expect decided([reference_at(590)], Run { ..measurement(), live_ms: each(0, 50_001) })
    == :set_aside(:bad_live_time)
  expect decided([reference_at(590)], Run { ..measurement(), live_ms: each(1, 50_000) })
    .uses_reference_at(590)
}

test "a reference's live time isn't used" {
  expect decided([Run { ..reference_at(590), live_ms: each(0, 50_001) }]).uses_reference_at(590)
}

fn moved(earlier: Int, later: Int) -> Decision {
  :set_aside(:scale_moved(id_at(earlier), id_at(later)))
}

test "the scale is compared with the nearest accepted reference on the other side" {
  side = each(1, -1)
  (used, near, far) = (600 - 50 * side, 600 + 100 * side, 600 + 150 * side)
  expect decided([reference_at(used), reference_at(near, offset: 0.2), reference_at(far)])
    == moved(min(used, near), max(used, near))
  expect decided([reference_at(used), reference_at(near), reference_at(far, offset: 0.2)])
    .uses_reference_at(used)
  expect decided([reference_at(used), reference_at(used - side, offset: 0.2)])
    .uses_reference_at(used)
}

test "rejected, disputed and unrelated references don't hide an accepted one that moved" {
  between: List<Run> = each(
    [blank_reference_at(660)],
    [reference_at(660), reference_at(660, offset: 0.001)],
    [on_detector("X2", reference_at(660))],
    [
      Run {
        ..reference_at(660),
        calibration: Calibration { ..fixtures.calibration, resolution: 0.2 },
      },
    ],
  )

  expect decided(between + [reference_at(550), reference_at(700, offset: 0.2)]) == moved(550, 700)
}

test "the other side's reference has to be within the time limit of the measurement" {
  (used, at_limit, beyond) = each((400, 1080, 1081), (800, 120, 119))
  expect decided([reference_at(used), reference_at(at_limit, offset: 0.2)])
    == moved(min(used, at_limit), max(used, at_limit))
  expect decided([reference_at(used), reference_at(beyond, offset: 0.2)]).uses_reference_at(used)
}

// At minute 600, a movement of 0.25 keV from minute 588 to minute 688 is a drift of just 0.03 keV.
test "a rejected or disputed reference on the other side counts as a movement of --max-shift" {
  (side, is_disputed) = (each(1, -1), each(false, true))
  for (minute, is_over) in [(600 + 88 * side, false), (600 + 87 * side, true)] {
    var held: List<Run> = [reference_at(600 - 12 * side), reference_at(600 + 200 * side)]
    held.push(blank_reference_at(minute))
    if is_disputed { held.push(reference_at(minute)) }
    decision = decided(held)
    expect if is_over {
      decision == :set_aside(:rejected_across(id_at(minute)))
    } else {
      decision.uses_reference_at(600 - 12 * side)
    }
  }
}

test "a rejected reference counts only if it's the nearest on the other side that could serve" {
  others: List<Run> = each(
    [reference_at(700), blank_reference_at(701)],
    [blank_reference_at(499)],
    [blank_reference_at(1081)],
    [on_detector("X2", blank_reference_at(701))],
    [
      Run {
        ..blank_reference_at(701),
        calibration: Calibration { ..fixtures.calibration, resolution: 0.2 },
      },
    ],
  )

  expect decided(others + [reference_at(500)]).uses_reference_at(500)
  expect decided([reference_at(500), blank_reference_at(1080)])
    == :set_aside(:rejected_across(id_at(1080)))
}

// A gain that's 1% higher moves 7 keV by 0.07 keV, and 15 keV by 0.15.
test "the movement is taken at the lines of the reference that's used" {
  stretched = Scale { offset: 0, gain: 0.0202 }
  low_lines = run_of(:reference([2, 7]), 700, fixtures.counts_of_lines([2, 7], stretched))
  expect decided([reference_at(550), low_lines]) == moved(550, 700)
  expect decided([reference_at(550), low_lines], Run { ..measurement(), id: id_at(650) })
    .uses_reference_at(700)
}

test "the same counts come after the other reasons, but before a moved scale" {
  (references, live_ms, reason): (List<Run>, u32, Reason) = each(
    ([reference_at(590)], 0, :bad_live_time),
    ([], 1, :no_reference),
    ([reference_at(0)], 1, :distant_reference(id_at(0))),
    ([blank_reference_at(590)], 1, :rejected_reference(id_at(590))),
    ([reference_at(590), reference_at(610, offset: 0.2)], 1, :same_counts(id_at(5))),
    ([reference_at(590), blank_reference_at(610)], 1, :same_counts(id_at(5))),
  )

  expect decided(references, Run { ..measurement(), live_ms }, id_at(5)) == :set_aside(reason)
}

// How far a detector is from its calibration, in eV at 0 keV and in eV for each 20 keV.
type Ev = Int where -100 <= it <= 100
type Minutes = Int where 1 <= it <= 480
data Shift { offset: Ev, stretch: Ev }

fn Shift.scale(self) -> Scale {
  Scale { offset: Kev.units(@offset * 1_000_000), gain: Kev.units(20_000_000 + @stretch * 1000) }
}

fn Shift.reference_at(self, minute: Int) -> Run {
  run_of(:reference([5, 15]), minute, fixtures.counts_of_lines([5, 15], @scale()))
}

fn kev_at(scale: Scale, position: F64) -> F64 {
  (F64(scale.offset.units) + F64(scale.gain.units) * position) / 1e9
}

// The detector goes steadily from one scale to the other, so its true scale is known at all times.
// The margin of 1 eV is for finding the peaks.
test "a measurement is summed just when its scale is right to 0.03 keV" (
  first: Shift,
  last: Shift,
  since: Minutes,
  until: Minutes,
) {
  nearest = if since <= until { first } else { last }
  part = F64(since) / F64(since + until)
  var error = 0.0
  for position in [250.0, 750.0] {
    truth = (1.0 - part) * kev_at(first.scale(), position) + part * kev_at(last.scale(), position)
    error = max(error, (kev_at(nearest.scale(), position) - truth).abs())
  }

  decision = decided([first.reference_at(600 - since), last.reference_at(600 + until)])
  expect if decision is :summed(_, _) { error < 0.031 } else { error > 0.029 }
}

type WindowEv = Int where 0 <= it <= 60_000

// The detector goes steadily from one scale to the other, and the window may be far beyond the
// known lines. The margin of 2 eV is for finding the peaks.
test "a measurement is summed just when its scale is right across its window too" (
  shifts: [Shift; 2],
  times: [Minutes; 2],
  ends: [WindowEv; 2],
) {
  ([first, last], [since, until]) = (shifts, times)
  used = (if since <= until { first } else { last }).scale()
  part = F64(since) / F64(since + until)
  across_window = List.filled_by(11, n => F64(ends[0] * (10 - n) + ends[1] * n) / 10_000.0)
  var error = 0.0
  for kev in across_window + [5.0, 15.0] {
    position = (kev * 1e9 - F64(used.offset.units)) / F64(used.gain.units)
    truth = (1.0 - part) * kev_at(first.scale(), position) + part * kev_at(last.scale(), position)
    error = max(error, (kev - truth).abs())
  }

  policy = Policy { ..usual_policy, window_ends: ends.map(ev => Energy(Kev.units(ev * 1_000_000))) }
  gathered = catalog_of([first.reference_at(600 - since), last.reference_at(600 + until)])
  decision = decide(measurement(), none, judge_references(gathered, policy), policy)
  expect if decision is :summed(_, _) { error < 0.032 } else { error > 0.028 }
}

type Jump = Int where 0 <= it <= 250

// A jump of more than 250 eV has the reference beyond it rejected. Jumps are drawn in steps of 4
// eV, since at just 250 the error in finding a peak can make the movement more than --max-shift.
test "a larger jump is never summed where a smaller one is set aside" (
  jumps: [Jump; 2],
  times: [Minutes; 2],
  is_earlier: Bool,
  is_down: Bool,
) {
  side = if is_earlier { -1 } else { 1 }
  (near, far) = (min(times[0], times[1]), max(times[0], times[1]) + 1)
  are_summed = jumps.sorted().map(steps => {
    offset = Kev.units(steps * if is_down { -4_000_000 } else { 4_000_000 })
    decided([reference_at(600 - side * near), reference_at(600 + side * far, offset)])
      is :summed(_, _)
  })

  expect are_summed[0] or not are_summed[1]
}
