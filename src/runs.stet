// What the laboratory's files hold. A run is one period of counting, of a reference or a sample.
import time
import ./energy { Energy, Scale, Width, max_channels }

pub type Name = Text where is_name(it)

fn is_name(text: Str) -> Bool {
  not text.is_empty() and text == text.trim() and not text.chars.any(c => c.is_unsafe_to_print())
}

// A detector counts one thing at a time, so this identifies a run whatever file it's copied to.
pub data RunId { detector: Name, started: Moment }

pub RunId is Ordered

pub RunId is Shown {
  fn text(self) -> Text { "{@detector}@{time.format(@started).replace(".000Z", "Z")}" }
}

pub RunId is FromText {
  misfit = "must be DETECTOR@TIME, as the report prints it"

  fn read(text: Str) -> RunId? {
    (detector, started) = text.cut_last('@')
    RunId { detector: try Name.of(detector), started: try time.parse(try started) }
  }
}

// The detector's settings. `scale` is what it would have if it didn't drift, and `resolution` is
// the full width of a peak at half its height.
pub data Calibration { scale: Scale, resolution: Width }

pub type Subject = reference(lines: List<Energy>) | sample(name: Name)
pub type RawCounts = List<u32> where 1 <= it.size <= max_channels

pub data Run {
  id: RunId,
  subject: Subject,
  calibration: Calibration,
  real_ms: u32,
  live_ms: u32,
  counts: RawCounts,
}

expect "{RunId { detector: "X1", started: Moment.from_ms(60_000) }}" == "X1@1970-01-01T00:01:00Z"
expect "{RunId { detector: "X1", started: Moment.from_ms(5) }}" == "X1@1970-01-01T00:00:00.005Z"
