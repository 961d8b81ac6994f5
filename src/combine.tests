import ./energy { Kev, Scale, Width }
import ./fixtures {
  blank_reference_at, catalog_of, counts_of_lines, id_at, on_detector, reference_at, run_of,
}
import ./runs { Calibration, Run }
import ./spectrum { Binned }

const grid = Grid { scale: Scale { offset: 1, gain: 0.02 }, channels: 500 }

fn combined(held: [Run]) -> Combined { combine(catalog_of(held), fixtures.usual_policy, grid) }

test "peaks that drifted apart are brought back together" {
  var held = List<Run>()
  for (minute, offset) in [(0, Kev(-0.15)), (100, Kev(0.17))] {
    counts = counts_of_lines([6.41], Scale { offset, gain: 0.02 })
    held.extend([reference_at(minute, offset), run_of(:sample("A"), minute + 1, counts)])
  }

  channels = combined(held).sums["A"].binned.channels
  expect channels.find_max_by(count => count) == 270  // This channel is 6.40 to 6.42 keV.
  expect channels[270] > 10_000                       // Each peak alone is 5,000 high.
}

test "a disputed measurement is set aside under each of its sample names" {
  versions = [("A", 1), ("A", 2), ("B", 1)].map(((name, n)) => run_of(:sample(name), 1, [u32(n)]))
  found = combined(versions + [reference_at(0)])
  expect found.sums.is_empty()
  expect found.outcomes.map(outcome => outcome.sample) == ["A", "B"]
  expect found.outcomes.all(outcome => outcome.decision == :set_aside(:disputed))
}

test "a copy counts even if it's set aside for another reason" {
  (near, far) = (run_of(:sample("A"), 1, [1000]), run_of(:sample("A"), 600, [1000]))
  expect combined([reference_at(0), near, far]).outcomes.map(outcome => outcome.decision)
    == [:set_aside(:same_counts(far.id)), :set_aside(:distant_reference(id_at(0)))]
}

// With so few start times, generated runs are often copies of each other, or in conflict.
type Slot = Int where 0 <= it <= 11
type Kind = good_reference | bad_reference | first_sample | second_sample

const slot_minutes = 200

fn run_in(slot: Slot, kind: Kind) -> Run {
  minute = slot * slot_minutes
  counts = List.filled(700, u32(slot + 1))
  match kind {
    :good_reference => reference_at(minute, offset: 0.013)
    :bad_reference => blank_reference_at(minute)
    :first_sample => Run { ..run_of(:sample("A"), minute, counts), live_ms: u32(1 << slot) }
    :second_sample => run_of(:sample("B"), minute, counts)
  }
}

// The slots of sample A that should be summed. Two slots are within eight hours, and three aren't.
// A rejected reference on the other side gives a drift of at least a third of 0.25 keV.
fn model(records: [(Slot, Kind)]) -> List<Int> {
  kinds = List.filled_by(12, slot => records.filter(r => r.0 == slot).map(r => r.1))
  var summed = List<Int>()
  for slot, here in kinds {
    if here.is_empty() or here.any(kind => kind != :first_sample) { continue }

    var are_accepted = List<Bool>()
    for side in [-1, 1] {
      for step in [1, 2] {
        there = kinds.get(slot + side * step) else continue
        if not there.any(kind => kind is :good_reference | :bad_reference) { continue }
        are_accepted.push(there.all(kind => kind == :good_reference))
        break
      }
    }

    if are_accepted.has(true) and not are_accepted.has(false) { summed.push(slot) }
  }

  summed
}

test "a sum agrees with a plain model" (records: List<(Slot, Kind)>) {
  found = combined(records.map(((slot, kind)) => run_in(slot, kind)))
  slots = model(records)
  reported = found.outcomes.filter(o => o.sample == "A" and o.decision is :summed(_, _))
  expect reported.map(outcome => outcome.id) == slots.map(slot => id_at(slot * slot_minutes))
  expect found.sums.has("A") == not slots.is_empty()

  sum = found.sums.get("A") else return
  expect sum.binned.below + sum.binned.channels.sum() + sum.binned.above
    == slots.sum(slot => 700 * (slot + 1))
  expect sum.live_ms == slots.sum(slot => 1 << slot)
}

// All of a Sum but its proof-only spectra, which have no `==`.
data Stored { grid: Grid, members: Set<(RunId, Int, u32)>, binned: Binned, totals: (Int, Int) }

fn stored_part(sum: Sum) -> Stored {
  members = Set.of(sum.members.map((id, member) => (id, Int(member.counts), member.live_ms)))
  Stored { grid: sum.grid, members, binned: sum.binned, totals: (sum.total, sum.live_ms) }
}

fn Combined.stored(self) -> Map<Name, Stored> {
  Map.of(@samples(), sample => (sample, stored_part(@sums[sample])))
}

test "neither order nor repetition changes a sum" (records: List<(Slot, Kind)>) {
  held = records.map(((slot, kind)) => run_in(slot, kind))
  (forward, backward) = (combined(held), combined(held.reversed()))
  expect backward.references == forward.references and backward.outcomes == forward.outcomes
  expect backward.stored() == forward.stored()
  expect combined(held + held).stored() == forward.stored()
}

// One of four things that a detector really counted, and a label that it was exported under.
type Source = Int where 0 <= it <= 3
data Export { source: Source, slot: Slot, is_on_x2: Bool, is_of_b: Bool, is_recalibrated: Bool }

fn Export.labeled(self, take run: Run) -> Run {
  resolution: Width = if @is_recalibrated { 0.18 } else { 0.16 }
  calibration = Calibration { ..run.calibration, resolution }
  on_detector(if @is_on_x2 { "X2" } else { "X1" }, Run { ..run, calibration })
}

// Each source's counts are in a channel of their own, so the sums show how often it went in.
test "whatever its labels, a measurement enters the sums at most once" (exports: List<Export>) {
  var held = List<Run>()
  for export in exports {
    counts = List.filled_by(504, n => u32(if n == 100 * (export.source + 1) { 1000 } else { 0 }))
    sample: Name = if export.is_of_b { "B" } else { "A" }
    held.push(export.labeled(run_of(:sample(sample), 2 + export.slot, counts)))
    held.push(export.labeled(reference_at(if export.is_recalibrated { 1 } else { 0 })))
  }

  all_sums = combined(held).sums.values()
  for source in 0..4 {
    channel = 100 * (source + 1) - 50
    expect all_sums.sum(sum => sum.binned.channels[channel - 1..channel + 2].sum()) <= 1000
  }
}
