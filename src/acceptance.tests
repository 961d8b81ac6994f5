import random
import ./fixtures { counts_of_lines, counts_with_heights, with_noise }

const usual = Tolerances { max_shift: 0.25, max_residual: 0.02 }

fn judged(counts: [u32], lines: [Energy], tolerances: Tolerances = usual) -> Scale {
  corrected_scale(copy counts, lines, fixtures.calibration, tolerances)
}

type Drift = Int where -80 <= it <= 80

test "a drifted scale is recovered to 1 eV in every channel" (offset: Drift, gain: Drift) {
  truth = Scale { offset: Kev.units(offset * 1_000_000), gain: Kev.units(20_000_000 + gain * 2000) }
  scale = judged(counts_of_lines([3.7, 8.05, 17.48], truth), [17.48, 3.7, 8.05])
  for channel in [0, 1024] {
    expect (scale.edge(channel) - truth.edge(channel)).abs() <= 0.001
  }
}

// Two or three lines, close or far apart and faint or strong, and perhaps an unlisted peak beside
// the first. Returns the counts and the lines.
fn drawn_reference(seed: Int, truth: Scale) -> (List<u32>, List<Energy>) {
  var rng = random.new(u32(seed))
  var lines: List<Energy> = [Kev.units((2000 + rng.below(4000)) * 1_000_000)]
  for n in 0..1 + rng.below(2) {
    gap_ev = 300 + rng.below(100 << rng.below(7))
    lines.push(lines[n] + Kev.units(gap_ev * 1_000_000))
  }

  var positions = lines.map(line => F64(line.units - truth.offset.units) / F64(truth.gain.units))
  if rng.below(2) == 0 { positions.push(positions[0] - 20.0 - 15.0 * rng.float()) }

  heights = positions.map(position => (position, F64(100 << rng.below(10))))
  (with_noise(counts_with_heights(heights), edit rng), lines)
}

test "whatever its lines are, an accepted reference gives the true gain to 1%" {
  truth = Scale { offset: 0.03, gain: 0.0201 }
  var errors = List<F64>()
  for seed in 0..5000 {
    (counts, lines) = drawn_reference(seed, truth)
    scale = judged(counts, lines) catch _ { continue }
    errors.push((F64(scale.gain.units) / F64(truth.gain.units) - 1.0).abs())
  }

  expect errors.count(error => error > 0.01) == 0
  expect errors.count(error => error > 0.005) < errors.size / 100
  expect errors.size > 1500
}

// Manganese, iron, copper, and titanium with copper. The second line of each is the weaker one.
const standards: List<List<Energy>> = [
  [5.895, 6.49],
  [6.404, 7.058],
  [8.048, 8.905],
  [4.511, 4.932, 8.048],
]

test "the usual standards are accepted, though their lines are close" {
  lines = standards[each(0..standards.size)]
  counts = counts_with_heights(lines.map(line => {
    (F64(line.units) / 2e7, if line == lines[1] { 1300.0 } else { 10_000.0 })
  }))

  expect (judged(counts, lines).gain - 0.02).abs() < 0.00004
}

// The K-alpha and K-beta lines of titanium, manganese, iron, copper, zirconium and molybdenum.
const elements: List<(Energy, Energy)> = [
  (4.511, 4.932),
  (5.895, 6.49),
  (6.404, 7.058),
  (8.048, 8.905),
  (15.775, 17.668),
  (17.479, 19.608),
]

// Each standard is two or three of those elements, and just their K-alpha lines are known.
test "however far the gain is off, a real standard gives the true one or is rejected" {
  chosen: List<Int> = each([2, 3], [0, 3], [2, 5], [3, 4], [2, 3, 5], [1, 3, 4], [0, 3, 5])
  held = chosen.map(n => elements[n])
  for half_percents in -40..=40 {
    gain = 20_000_000 + 100_000 * half_percents
    counts = counts_with_heights(held.flat_map(((alpha, beta)) => {
      [(F64(alpha.units) / F64(gain), 10_000.0), (F64(beta.units) / F64(gain), 1400.0)]
    }))

    scale = judged(counts, held.map(lines => lines.0)) catch _ {
      expect half_percents.abs() > 2
      continue
    }

    expect (scale.gain.units - gain).abs() < gain / 200
  }
}

test "peaks that aren't known lines are ignored" {
  expect judged(counts_of_lines([5, 5.6, 9, 15]), [5, 15]).gain.round(5, :half_up) == 0.02
}

test "one line can't give both an offset and a gain" {
  expect judged(counts_of_lines([5, 15]), [5]) fails :too_few_lines
  expect judged(counts_of_lines([5, 15]), []) fails :too_few_lines
}

test "every line needs a peak within the shift" {
  expect judged(counts_of_lines([5, 15]), [5, 10, 15]) fails :no_peak(10)
  expect judged(counts_of_lines([4.74, 14.74]), [5, 15]) fails :no_peak(5)
  expect judged(counts_of_lines([4.76, 14.76]), [5, 15]).offset.round(3, :half_up) == 0.24
}

test "a line with two peaks, or a peak with two lines, is rejected" {
  expect judged(counts_of_lines([4.8, 5.2, 15]), [5, 15]) fails :ambiguous(5)
  expect judged(counts_of_lines([5, 15]), [5, 5.1]) fails :ambiguous(5.1)
  expect judged(counts_of_lines([5, 15]), [5, 5]) fails :ambiguous(5)
}

test "the gain may change by at most 5%" {
  expect judged(counts_of_lines([4.9, 6.1]), [5, 6]) fails :implausible_scale
  expect is_plausible(0.021, 0.02) and is_plausible(0.019, 0.02)
  expect not is_plausible(0.021000001, 0.02) and not is_plausible(0.018999999, 0.02)
}

test "peaks have to lie on a straight line" {
  bent = counts_of_lines([5, 10.06, 15])
  expect judged(bent, [5, 10, 15]) fails :poor_fit(10)
  lenient = Tolerances { ..usual, max_residual: 0.05 }
  expect judged(bent, [5, 10, 15], lenient).offset.round(2, :half_up) == -0.02
}

// Empty channels, but for flat peaks that are `width` channels wide and begin at these channels.
fn flat_peaks(starts: [Int], width: Int, height: u32) -> RawCounts {
  List.filled_by(4096, channel => {
    if starts.any(start => start <= channel < start + width) { height } else { 0 }
  })
}

test "broad, faint peaks are found if the calibration's resolution is as broad" {
  scale = Scale { offset: 0, gain: 0.005 }
  counts = flat_peaks([967, 2967], 66, height: 1)
  expect corrected_scale(counts, [5, 15], Calibration { scale, resolution: 0.33 }, usual) == scale
  expect corrected_scale(
    counts,
    [5, 15],
    Calibration { scale, resolution: 0.32 },
    usual,
  ) fails :no_peak(5)
}

test "narrow peaks that lie close together are told apart at a fine resolution" {
  scale = Scale { offset: 0, gain: 0.1 }
  counts = flat_peaks([50, 54, 400], 1, height: 100)
  calibration = Calibration { scale, resolution: each(Kev(0.1), 0.001) }
  expect corrected_scale(counts, [5.05, 5.45, 40.05], calibration, usual) == scale
}

// Each known line has a peak of 1,000 counts in one channel, with another below it. The fitted
// scale is 0.2 keV above the calibration's, and puts the middle of channel n at (n + 3) / 10 keV.
fn judged_with_lower_peaks(tenths: [Int; 2], heights: [u32; 2], background: u32 = 0) -> Scale {
  var counts = List.filled(500, background)
  for n, line in [200, 400] {
    counts[line - 3] += 1000
    counts[tenths[n] - 3] += heights[n]
  }

  calibration = Calibration { scale: Scale { offset: 0.05, gain: 0.1 }, resolution: 0.1 }
  corrected_scale(counts, [20, 40], calibration, usual)
}

test "a K-alpha peak is from 5% to 15% below its line, on the fitted scale" {
  expect judged_with_lower_peaks([each(170, 190), each(340, 380)], [7000, 7000]) fails :k_beta
  expect judged_with_lower_peaks([each(169, 191, 220), 360], [7000, 7000]).offset == 0.25
  expect judged_with_lower_peaks([180, each(339, 381, 440)], [7000, 7000]).offset == 0.25
}

test "a K-alpha peak stands more than twice as high above its sides, whatever the background" {
  background = each(u32(0), 2000)
  expect judged_with_lower_peaks([180, 360], [2001, 2001], background) fails :k_beta
  expect judged_with_lower_peaks([180, 360], each([2000, 2001], [2001, 2000]), background).offset
    == 0.25
}

test "K-beta lines are the last reason to reject a reference" {
  alphas = [225.0, 450.0, 675.0].map(position => (position, 9000.0))
  counts = counts_with_heights(alphas + [250.0, 500.0, 759.0].map(position => (position, 1300.0)))
  expect judged(counts, [5, 10, 15]) fails :poor_fit(10)
  expect judged(counts, [5, 10]) fails :k_beta
  faint = counts_with_heights([(300.0, 9000.0), (330.0, 150.0), (350.0, 150.0)])
  expect judged(faint, [6.6, 7]) fails :uncertain_gain
}

// The peaks are off by 10 eV in turns that cancel, so only a fit of all of them finds the true
// scale.
test "every line has the same weight in the fit" {
  counts = counts_of_lines([2.01, 3.99, 5.99, 8.01, 9.99, 12.01, 14.01, 15.99])
  scale = judged(counts, [2, 4, 6, 8, 10, 12, 14, 16])
  for channel in [0, 1024] {
    expect (scale.edge(channel) - fixtures.nominal.edge(channel)).abs() <= 0.0002
  }
}
