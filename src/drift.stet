// Works out a detector's true energy scale from a reference, or says why it can't be trusted.
import ./energy { Energy, Kev, Offset, Scale, Width, kev_text }
import ./peaks
import ./runs { Calibration, RawCounts }

// Two lines always fit a straight line, so this is what catches a bad pair that's close together.
const max_gain_change_percent = 5

// How far a peak may be from its known line: `max_shift` on the calibration's scale, and
// `max_residual` on the corrected one.
pub data Tolerances { max_shift: Width, max_residual: Width }

pub type Rejection =
  | too_few_lines
  | no_peak(line: Energy)
  | ambiguous(line: Energy)
  | implausible_scale
  | poor_fit(line: Energy)

pub fn Rejection.message(self) -> Text {
  match self {
    :too_few_lines => "fewer than two known lines"
    :no_peak(line) => "no clear peak near {kev_text(line)} keV"
    :ambiguous(line) => "peaks and lines don't pair off near {kev_text(line)} keV"
    :implausible_scale => "the fitted scale is too far from the calibration"
    :poor_fit(line) => "the fitted scale misses the line at {kev_text(line)} keV"
  }
}

// A known line, and the position of its peak in channels.
data Anchor { line: Energy, position: F64 }

// Whether this scale puts a position in channels within `limit` of a line.
spec fn is_near(scale: Scale, position: F64, line: Energy, limit: Width) -> Bool {
  energy = F64(scale.offset.units) + F64(scale.gain.units) * position
  (energy - F64(line.units)).abs() <= F64(limit.units)
}

// The peak that's within `limit` of a line, if there's exactly one.
spec fn only_peak(positions: [F64], scale: Scale, line: Energy, limit: Width) -> F64? {
  [peak] = positions.filter(position => is_near(scale, position, line, limit)) else return none
  peak
}

// What's asked of a reference whose peaks were found at `positions`, and of its fitted scale.
pub spec fn passes_checks(
  positions: [F64],
  lines: [Energy],
  nominal: Scale,
  fitted: Scale,
  tolerances: Tolerances,
) -> Bool {
  lines.size >= 2
    and 95 * nominal.gain.units <= 100 * fitted.gain.units <= 105 * nominal.gain.units
    and every n, line in lines {
      only_peak(positions, nominal, line, tolerances.max_shift) is some(peak)
        and is_near(fitted, peak, line, tolerances.max_residual)
        and every earlier in lines[..n] {
          only_peak(positions, nominal, earlier, tolerances.max_shift) != peak
        }
    }
}

pub fn corrected_scale(
  counts: RawCounts,
  lines: [Energy],
  calibration: Calibration,
  tolerances: Tolerances,
) -> Scale {
  claim if succeeds {
    passes_checks(peaks_of(counts, calibration), lines, calibration.scale, result, tolerances)
  }

  if lines.size < 2 { fail Rejection.too_few_lines }

  anchors =
    find_anchors(peaks_of(counts, calibration), lines, calibration.scale, tolerances.max_shift)
  scale = fit(anchors) else fail Rejection.implausible_scale
  if not is_plausible(scale.gain, calibration.scale.gain) { fail Rejection.implausible_scale }

  if not anchors.all(anchor => anchor.is_within(tolerances.max_residual, scale)) {
    worst = anchors.max_by(anchor => anchor.miss(scale)) else panic("each line has an anchor")
    fail Rejection.poor_fit(worst.line)
  }

  scale
}

pub fn peaks_of(counts: RawCounts, calibration: Calibration) -> List<F64> {
  // Peaks are looked for at the calibration's resolution, rounded up to whole channels.
  claim before peaks.find(_, width) {
    gain = calibration.scale.gain.units
    (width - 1) * gain < calibration.resolution.units <= width * gain
  }

  peaks.find(counts, calibration.resolution.units.ceil_div(calibration.scale.gain.units))
}

fn find_anchors(positions: [F64], lines: [Energy], scale: Scale, max_shift: Width) -> List<Anchor> {
  claim if succeeds { result.size == lines.size }
  claim if succeeds {
    every n, anchor in result {
      anchor.line == lines[n]
        and identical(only_peak(positions, scale, lines[n], max_shift), some(anchor.position))
        and every earlier in result[..n] { earlier.position != anchor.position }
    }
  }

  var anchors = List<Anchor>()
  for line in lines {
    nearby = positions.filter(position => Anchor { line, position }.is_within(max_shift, scale))
    position = nearby.first() else fail Rejection.no_peak(line)
    if nearby.size > 1 or anchors.any(anchor => anchor.position == position) {
      fail Rejection.ambiguous(line)
    }

    anchors.push(Anchor { line, position })
  }

  anchors
}

// How far this scale puts the peak from its line, in Kev's units.
fn Anchor.miss(self, scale: Scale) -> F64 {
  (F64(scale.offset.units) + F64(scale.gain.units) * @position - F64(@line.units)).abs()
}

fn Anchor.is_within(self, tolerance: Width, scale: Scale) -> Bool {
  @miss(scale) <= F64(tolerance.units)
}

// The least-squares line through the anchors, or none if that's outside a Scale's ranges.
fn fit(anchors: [Anchor]) -> Scale? {
  mean_position = anchors.sum(anchor => anchor.position) / F64(anchors.size)
  mean_energy = anchors.sum(anchor => F64(anchor.line.units)) / F64(anchors.size)
  variance = anchors.sum(anchor => (anchor.position - mean_position).powi(2))
  covariance = anchors.sum(anchor => {
    (anchor.position - mean_position) * (F64(anchor.line.units) - mean_energy)
  })

  slope = covariance / variance
  gain = try slope.round().to_int()
  offset = try (mean_energy - slope * mean_position).round().to_int()
  Scale { offset: try Offset.of(Kev.units(offset)), gain: try Width.of(Kev.units(gain)) }
}

fn is_plausible(fitted: Width, nominal: Width) -> Bool {
  (fitted.units - nominal.units).abs() * 100 <= nominal.units * max_gain_change_percent
}
