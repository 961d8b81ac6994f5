// Works out a detector's true energy scale from a reference, or says why it can't be trusted.
import ./energy { Energy, Kev, Offset, Scale, Width, kev_text }
import ./peaks { Peak }
import ./runs { Calibration, RawCounts }

// Two lines always fit a straight line, so these are what catch a bad pair. The second is one
// standard deviation, and is 25 eV in every 10 keV.
const max_gain_change_percent = 5
const max_gain_uncertainty_percent = 0.25

// How far a peak may be from its known line: `max_shift` on the calibration's scale, and
// `max_residual` on the corrected one.
pub data Tolerances { max_shift: Width, max_residual: Width }

pub type Rejection =
  | too_few_lines
  | no_peak(line: Energy)
  | ambiguous(line: Energy)
  | implausible_scale
  | poor_fit(line: Energy)
  | uncertain_gain
  | k_beta

pub fn Rejection.message(self) -> Text {
  match self {
    :too_few_lines => "fewer than two known lines"
    :no_peak(line) => "no clear peak near {kev_text(line)} keV"
    :ambiguous(line) => "peaks and lines don't pair off near {kev_text(line)} keV"
    :implausible_scale => "the fitted scale is too far from the calibration"
    :poor_fit(line) => "the fitted scale misses the line at {kev_text(line)} keV"
    :uncertain_gain => "its peaks are too faint or too close together to give the gain"
    :k_beta => "its peaks may be K-beta lines"
  }
}

// A known line and its peak.
data Anchor { line: Energy, peak: Peak }

// Whether this scale puts a position in channels within `limit` of a line.
spec fn is_near(scale: Scale, position: F64, line: Energy, limit: Width) -> Bool {
  energy = F64(scale.offset.units) + F64(scale.gain.units) * position
  (energy - F64(line.units)).abs() <= F64(limit.units)
}

// The peak that's within `limit` of a line, if there's exactly one.
spec fn only_peak(found: [Peak], scale: Scale, line: Energy, limit: Width) -> Peak? {
  [peak] = found.filter(peak => is_near(scale, peak.position, line, limit)) else return none
  peak
}

// Whether this scale puts a peak from 5% to 15% below the line, that's more than twice as high as
// the line's own.
spec fn is_overshadowed(line: Energy, own: Peak, found: [Peak], scale: Scale) -> Bool {
  any peak in found {
    energy = F64(scale.offset.units) + F64(scale.gain.units) * peak.position
    85.0 * F64(line.units) <= 100.0 * energy <= 95.0 * F64(line.units)
      and peak.height > 2.0 * own.height
  }
}

// What's asked of a reference in which these peaks were found, and of its fitted scale.
pub spec fn passes_checks(
  found: [Peak],
  lines: [Energy],
  nominal: Scale,
  fitted: Scale,
  tolerances: Tolerances,
) -> Bool {
  lines.size >= 2
    and 95 * nominal.gain.units <= 100 * fitted.gain.units <= 105 * nominal.gain.units
    and (any line in lines {
      only_peak(found, nominal, line, tolerances.max_shift) is some(peak)
        and not is_overshadowed(line, peak, found, fitted)
    })
    and every n, line in lines {
      only_peak(found, nominal, line, tolerances.max_shift) is some(peak)
        and is_near(fitted, peak.position, line, tolerances.max_residual)
        and every earlier in lines[..n] {
          only_peak(found, nominal, earlier, tolerances.max_shift)?.position != peak.position
        }
    }
}

pub fn corrected_scale(
  counts: RawCounts,
  lines: [Energy],
  calibration: Calibration,
  tolerances: Tolerances,
) -> Scale {
  claim if succeeds {
    passes_checks(peaks_of(counts, calibration), lines, calibration.scale, result, tolerances)
  }

  if lines.size < 2 { fail Rejection.too_few_lines }

  found = peaks_of(counts, calibration)
  anchors = find_anchors(found, lines, calibration.scale, tolerances.max_shift)
  scale = fit(anchors) else fail Rejection.implausible_scale
  if not is_plausible(scale.gain, calibration.scale.gain) { fail Rejection.implausible_scale }

  if not anchors.all(anchor => anchor.is_within(tolerances.max_residual, scale)) {
    worst = anchors.max_by(anchor => anchor.miss(scale)) else panic("each line has an anchor")
    fail Rejection.poor_fit(worst.line)
  }

  if gain_uncertainty_percent(anchors) > max_gain_uncertainty_percent {
    fail Rejection.uncertain_gain
  }

  if anchors.all(anchor => anchor.may_be_k_beta(found, scale)) { fail Rejection.k_beta }

  scale
}

pub fn peaks_of(counts: RawCounts, calibration: Calibration) -> List<Peak> {
  // Peaks are looked for at the calibration's resolution, rounded up to whole channels.
  claim before peaks.find(_, width) {
    gain = calibration.scale.gain.units
    (width - 1) * gain < calibration.resolution.units <= width * gain
  }

  peaks.find(counts, calibration.resolution.units.ceil_div(calibration.scale.gain.units))
}

fn find_anchors(found: [Peak], lines: [Energy], scale: Scale, max_shift: Width) -> List<Anchor> {
  claim if succeeds { result.size == lines.size }
  claim if succeeds {
    every n, anchor in result {
      anchor.line == lines[n]
        and identical(only_peak(found, scale, lines[n], max_shift), some(anchor.peak))
        and every earlier in result[..n] { earlier.peak.position != anchor.peak.position }
    }
  }

  var anchors = List<Anchor>()
  for line in lines {
    nearby = found.filter(peak => Anchor { line, peak }.is_within(max_shift, scale))
    peak = nearby.first() else fail Rejection.no_peak(line)
    if nearby.size > 1 or anchors.any(anchor => anchor.peak.position == peak.position) {
      fail Rejection.ambiguous(line)
    }

    anchors.push(Anchor { line, peak })
  }

  anchors
}

// Where this scale puts the peak, in Kev's units.
fn energy_of(peak: Peak, scale: Scale) -> F64 {
  F64(scale.offset.units) + F64(scale.gain.units) * peak.position
}

fn Anchor.miss(self, scale: Scale) -> F64 { (energy_of(@peak, scale) - F64(@line.units)).abs() }

fn Anchor.is_within(self, tolerance: Width, scale: Scale) -> Bool {
  @miss(scale) <= F64(tolerance.units)
}

// An element's K-alpha line lies about a tenth below its K-beta line, and is several times as
// strong.
fn Anchor.may_be_k_beta(self, found: [Peak], scale: Scale) -> Bool {
  line = F64(@line.units)
  found.any(peak => {
    85.0 * line <= 100.0 * energy_of(peak, scale) <= 95.0 * line
      and peak.height > 2.0 * @peak.height
  })
}

// The least-squares line through the anchors, or none if that's outside a Scale's ranges.
fn fit(anchors: [Anchor]) -> Scale? {
  mean_position = mean_position_of(anchors)
  mean_energy = anchors.sum(anchor => F64(anchor.line.units)) / F64(anchors.size)
  variance = anchors.sum(anchor => (anchor.peak.position - mean_position).powi(2))
  covariance = anchors.sum(anchor => {
    (anchor.peak.position - mean_position) * (F64(anchor.line.units) - mean_energy)
  })

  slope = covariance / variance
  gain = try slope.round().to_int()
  offset = try (mean_energy - slope * mean_position).round().to_int()
  Scale { offset: try Offset.of(Kev.units(offset)), gain: try Width.of(Kev.units(gain)) }
}

fn mean_position_of(anchors: [Anchor]) -> F64 {
  anchors.sum(anchor => anchor.peak.position) / F64(anchors.size)
}

// What the peaks' own uncertainties come to in `fit`'s gain. The closer they lie, the more it is.
fn gain_uncertainty_percent(anchors: [Anchor]) -> F64 {
  mean_position = mean_position_of(anchors)
  variance = anchors.sum(anchor => (anchor.peak.position - mean_position).powi(2))
  weighted = anchors.sum(anchor => {
    ((anchor.peak.position - mean_position) * anchor.peak.uncertainty).powi(2)
  })

  100.0 * weighted.sqrt() / variance
}

fn is_plausible(fitted: Width, nominal: Width) -> Bool {
  (fitted.units - nominal.units).abs() * 100 <= nominal.units * max_gain_change_percent
}
