import codec
import ./fixtures { calibration_record, file_of, run_of, run_record, sealed }

fn measurement() -> Run { run_of(:sample("A"), 1, [7, 4_294_967_295]) }

test "a file that was put together by hand is read" {
  hex = "4f5245530100"
    + "43025831001f0afaffffffff002d3101000000000068890900000000"
    + "4d014160ea00000000000050c30000409c00000200000007000000ffffffff"
    + "c0c7ff23"
  expect decode(codec.from_hex(hex) else panic("it's hex")) == [
    Run {
      ..measurement(),
      calibration: Calibration { scale: Scale { offset: -0.1, gain: 0.02 }, resolution: 0.16 },
    },
  ]
}

test "a file may hold no runs" { expect decode(sealed([])).is_empty() }

test "each run gets the calibration before it" (first: Calibration, second: Calibration) {
  reference = Run { ..run_of(:reference([5.9, 17.4]), 0, [1, 2, 3]), calibration: first }
  sharing = Run { ..measurement(), calibration: first }
  later = Run { ..measurement(), calibration: second }
  file = sealed(concat([
    calibration_record(reference),
    run_record(reference),
    run_record(sharing),
    calibration_record(later),
    run_record(later),
  ]))

  expect decode(file) == [reference, sharing, later]
}

test "every flipped bit and every truncation is refused" {
  file = file_of([run_of(:reference([5.9]), 0, [1]), measurement()])
  for at in 0..file.size {
    expect decode(file[..at]) fails _
    for bit in 0..8 {
      var damaged = copy file
      damaged[at] ^= u8(1 << bit)
      expect decode(damaged) fails _
    }
  }
}

test "a bad frame is named" {
  expect decode("sample,counts") fails :not_ore_file
  expect decode(concat(["ORES", [2, 0, 0, 0, 0, 0]])) fails :unknown_version
  expect decode(concat(["ORES", [1, 0, 0, 0, 0, 0]])) fails :bad_checksum
  expect decode(concat(["ORES", [1, 0]])) fails :cut_short
  expect decode(sealed("Z")) fails :unknown_record
  expect decode(sealed(run_record(measurement()))) fails :no_calibration
}

// Decodes a run after changing one byte of its records, under a checksum that's right.
fn decode_changed(run: Run, at: Int, byte: u8) -> List<Run> {
  var records = calibration_record(run) + run_record(run)
  records[at] = byte
  decode(sealed(records))
}

test "a field that's out of range is named" {
  expect decode_changed(measurement(), 2, each(' ', 0x1b, 0xff)) fails :bad_name
  expect decode_changed(measurement(), 29, 0) fails :bad_name
  expect decode_changed(measurement(), each(11, 19, 27), each(1, 0xff)) fails :bad_calibration
  expect decode_changed(measurement(), 38, each(1, 0xff)) fails :bad_start
  expect decode_changed(measurement(), 47, 0) fails :bad_channels
  expect decode_changed(measurement(), 49, 1) fails :bad_channels
  expect decode_changed(measurement(), 47, 3) fails :cut_short
  expect decode_changed(run_of(:reference([5.9]), 0, [1]), 37, 0xff) fails :bad_line
}

test "a record with any byte changed is refused or read exactly" {
  original = calibration_record(measurement()) + run_record(measurement())
  for at in 0..original.size {
    for byte in 0..256 {
      var records = copy original
      records[at] = u8(byte)
      found = decode(sealed(records)) catch _ { continue }
      expect file_of(found) == sealed(records)
    }
  }
}

test "a run with every field at its limit is read exactly" {
  longest = Name.of("é".repeat(127) + "x") else panic("it's printable")
  run = Run {
    id: RunId { detector: longest, started: Moment.from_ms(253_402_300_799_999) },
    subject: each(Subject.sample(longest), :reference(List.filled(255, Energy(1000)))),
    calibration: Calibration { scale: Scale { offset: -1000, gain: 1000 }, resolution: 1000 },
    real_ms: u32.max_value(),
    live_ms: u32.max_value(),
    counts: List.filled_by(65_536, channel => u32(channel)),
  }

  expect decode(file_of([run])) == [run]
}

test "a start just outside the years 1970 to 9999 is refused" {
  id = RunId { detector: "X1", started: Moment.from_ms(each(-1, 253_402_300_800_000)) }
  expect decode(file_of([Run { ..measurement(), id }])) fails :bad_start
}
