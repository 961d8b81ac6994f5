// Makes runs and files for the other tests.
import crc
import random
import ./acceptance { Tolerances }
import ./catalog { Catalog }
import ./energy { Kev, Scale }
import ./rates { Window }
import ./references { Policy }
import ./runs { Calibration, Name, Run, RunId, Subject }

pub const nominal = Scale { offset: 0, gain: 0.02 }
pub const calibration = Calibration { scale: nominal, resolution: 0.16 }

pub fn id_at(minute: Int) -> RunId {
  RunId { detector: "X1", started: Moment.from_seconds(60 * minute) }
}

pub fn run_of(take subject: Subject, minute: Int, counts: [u32]) -> Run {
  Run { id: id_at(minute), subject, calibration, real_ms: 50_000, live_ms: 40_000, counts }
}

pub fn on_detector(detector: Name, take run: Run) -> Run {
  Run { ..run, id: RunId { ..run.id, detector } }
}

// Puts a header and a checksum around records.
pub fn sealed(records: [u8]) -> List<u8> {
  var file = concat(["ORES", [1, 0], records])
  file.put_le32(crc.crc32(0, file))
  file
}

pub fn file_of(held: [Run]) -> List<u8> {
  sealed(held.flat_map(run => calibration_record(run) + run_record(run)))
}

pub fn calibration_record(run: Run) -> List<u8> {
  Calibration { scale, resolution } = run.calibration
  concat([
    "C",
    name_bytes(run.id.detector),
    energy_bytes(scale.offset),
    energy_bytes(scale.gain),
    energy_bytes(resolution),
  ])
}

pub fn run_record(run: Run) -> List<u8> {
  var record = match run.subject {
    :reference(lines) => concat(["R", [u8(lines.size)], lines.flat_map(line => energy_bytes(line))])
    :sample(name) => concat(["M", name_bytes(name)])
  }

  record.put_le64(u64.wrap(run.id.started.ms()))
  for number in [run.real_ms, run.live_ms, u32(run.counts.size)] { record.put_le32(number) }
  for count in run.counts { record.put_le32(count) }
  record
}

fn name_bytes(name: Str) -> List<u8> { concat([[u8(name.size)], name]) }
fn energy_bytes(value: Kev) -> List<u8> { copy u64.wrap(value.units).le_bytes()[..] }

// 1,024 channels of a falling background, with a peak 8 channels wide for each position and height.
pub fn counts_with_heights(peaks: [(F64, F64)]) -> List<u32> {
  List.filled_by(1024, channel => {
    middle = F64(channel) + 0.5
    signal = peaks.sum(((at, height)) => height * (-((middle - at) / 3.4).powi(2) / 2.0).exp())
    u32((300.0 - middle / 5.0 + signal).round().to_int() else panic("it's finite"))
  })
}

pub fn counts_with_peaks(positions: [F64], height: F64 = 5000.0) -> List<u32> {
  counts_with_heights(positions.map(position => (position, height)))
}

pub fn with_noise(means: [u32], edit rng: random.Rng) -> List<u32> {
  means.map(mean => {
    u32((F64(mean) + rng.normal() * F64(mean).sqrt()).round().to_int() else panic("it's finite"))
  })
}

// What a detector whose true scale is `scale` counts from a source with these lines.
pub fn counts_of_lines(lines: [Kev], scale: Scale = nominal) -> List<u32> {
  counts_with_peaks(lines.map(line => F64(line.units - scale.offset.units) / F64(scale.gain.units)))
}

pub fn catalog_of(held: [Run]) -> Catalog {
  var gathered = Catalog()
  for run in held { gathered.add(run) }
  gathered
}

pub const usual_policy = Policy {
  tolerances: Tolerances { max_shift: 0.25, max_residual: 0.02 },
  max_age: 8h,
  max_drift: 0.03,
  window_ends: [],
}

// A reference from a detector whose channel 0 really begins at `offset`.
pub fn reference_at(minute: Int, offset: Kev = 0) -> Run {
  run_of(:reference([5, 15]), minute, counts_of_lines([5, 15], Scale { ..nominal, offset }))
}

pub fn blank_reference_at(minute: Int) -> Run {
  run_of(:reference([5, 15]), minute, counts_of_lines([]))
}

// Reads windows or bands, with spaces between them.
pub fn windows_of(text: Str) -> List<Window> {
  text.words().map(word => Window.read(word) else panic("it's a window"))
}
