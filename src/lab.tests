// Makes runs as the laboratory's own cases have them. Each is from the detector XRF1, whose
// channels are about 0.1 keV wide, and starts some minutes after 06:00.
import ./energy { Scale }
import ./runs { Calibration, Name, Run, RunId, Subject }

pub fn lab_run(take subject: Subject, minute: Int, counts: [u32]) -> Run {
  scale = Scale { offset: 0, gain: 0.100663296 }
  Run {
    id: RunId { detector: "XRF1", started: Moment.from_seconds(1_612_159_200 + 60 * minute) },
    subject,
    calibration: Calibration { scale, resolution: 0.201326592 },
    real_ms: 30_000,
    live_ms: 10_000,
    counts,
  }
}

pub fn measurement(sample: Name, minute: Int, counts: [u32], live_ms: u32 = 10_000) -> Run {
  Run { ..lab_run(:sample(sample), minute, counts), live_ms }
}

// Its peaks are 43 channels apart, and the lower one is in channel `first` and the next. If that's
// 20, the corrected channels are just 0.1 keV wide from 0, and iron's line is in 63 and 64.
pub fn lab_reference(minute: Int, first: Int) -> Run {
  peaks = List.filled_by(45, n => u32(if n % 43 < 2 { 10_000 } else { 0 }))
  lab_run(:reference([2.1, 6.4]), minute, counts_from(first, peaks))
}

// 72 channels, which are empty but for these counts from channel `first` on.
pub fn counts_from(first: Int, counts: [u32]) -> List<u32> {
  List.filled_by(72, channel => counts.get(channel - first) else 0)
}

// 72 channels of a level background. Each line has a channel, and the counts that it adds there.
pub fn on_background(level: u32, lines: [(Int, u32)]) -> List<u32> {
  var counts = List.filled(72, level)
  for (channel, extra) in lines { counts[channel] += extra }
  counts
}

// 256 channels, which are empty but for these pairs. Each has its first channel and its two counts.
pub fn wide_with_pairs(pairs: [(Int, u32, u32)]) -> List<u32> {
  var counts = List.filled(256, u32(0))
  for (first, lower, upper) in pairs {
    counts[first] = lower
    counts[first + 1] = upper
  }

  counts
}
