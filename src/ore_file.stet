// Reads the binary format that FORMAT.md describes.
import crc
import cursor { Cursor }
import ./energy { ChannelCount, Energy, Kev, Offset, Scale, Width }
import ./runs { Calibration, Name, Run, RunId, Subject }

pub const signature = "ORES"
const version = 1
const checksum_size = 4
const last_ms_of_9999 = 253_402_300_799_999

pub table Damage  | message: Str {
  not_ore_file    | "it isn't an .ore file"
  unknown_version | "it's in a version of the format that this program doesn't know"
  bad_checksum    | "its checksum is wrong, so it's damaged or incomplete"
  cut_short       | "it ends too soon"
  unknown_record  | "it has a record of an unknown kind"
  no_calibration  | "it has a run before its first calibration"
  bad_name        | "it has a name that's empty, unprintable or padded with spaces"
  bad_calibration | "it has a calibration that's out of range"
  bad_line        | "it has a known line outside 0 to 1000 keV"
  bad_start       | "it has a run that starts outside the years 1970 to 9999"
  bad_channels    | "it has a run with no channels or more than 65,536"
}

// What a calibration record says of the runs that follow it.
data Setup { detector: Name, calibration: Calibration }

pub fn decode(file: [u8]) -> List<Run> {
  // A file gives runs only if its signature, its version and its checksum are right.
  claim if succeeds {
    file.size >= 10
      and file.starts_with("ORES")
      and little_endian(file[4..6]) == 1
      and little_endian(file[file.size - 4..]) == crc.crc32(0, file[..file.size - 4])
  }

  read_records(checked_records(file)) catch cursor.Error(_) { fail Damage.cut_short }
}

// Checks the header and the checksum, and returns the bytes between them.
fn checked_records(file: [u8]) -> [u8] {
  var input = cursor.new(file.strip_prefix(signature) else fail Damage.not_ore_file)
  if input.le16() != version { fail Damage.unknown_version }
  if input.remaining() < checksum_size { fail Damage.cut_short }

  records = input.bytes(input.remaining() - checksum_size)
  if input.le32() != crc.crc32(0, file[..file.size - checksum_size]) { fail Damage.bad_checksum }
  records
}

fn read_records(records: [u8]) -> List<Run> {
  var input = cursor.new(records), found = List<Run>()
  var setup: Setup? = none
  while not input.is_at_end() {
    subject: Subject = match input.u8() {
      'C' => {
        setup = read_setup(edit input)
        continue
      }
      'R' => :reference(read_lines(edit input))
      'M' => :sample(read_name(edit input))
      else => fail Damage.unknown_record
    }

    found.push(read_run(edit input, setup else fail Damage.no_calibration, subject))
  }

  found
}

fn read_setup(edit input: Cursor) -> Setup {
  detector = read_name(edit input)
  offset = Offset.of(read_energy(edit input)) else fail Damage.bad_calibration
  gain = Width.of(read_energy(edit input)) else fail Damage.bad_calibration
  resolution = Width.of(read_energy(edit input)) else fail Damage.bad_calibration
  Setup { detector, calibration: Calibration { scale: Scale { offset, gain }, resolution } }
}

fn read_lines(edit input: Cursor) -> List<Energy> {
  var lines = List<Energy>()
  for _ in 0..input.u8() {
    lines.push(Energy.of(read_energy(edit input)) else fail Damage.bad_line)
  }

  lines
}

fn read_run(edit input: Cursor, setup: Setup, take subject: Subject) -> Run {
  started_ms = input.le64()
  if started_ms > last_ms_of_9999 { fail Damage.bad_start }

  id = RunId { detector: setup.detector, started: Moment.from_ms(Int(started_ms)) }
  real_ms = input.le32()
  live_ms = input.le32()
  channels = ChannelCount.of(input.le32()) else fail Damage.bad_channels
  counts = List.filled_by(channels, _ => input.le32())
  Run { id, subject, calibration: setup.calibration, real_ms, live_ms, counts }
}

fn read_name(edit input: Cursor) -> Name {
  size = input.u8()
  text = input.bytes(size).utf8() else fail Damage.bad_name
  Name.of(text) else fail Damage.bad_name
}

fn read_energy(edit input: Cursor) -> Kev { Kev.units(Int.wrap(input.le64())) }
