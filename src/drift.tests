import ./fixtures { counts_of_lines }

const usual = Tolerances { max_shift: 0.25, max_residual: 0.02 }

fn judged(counts: [u32], lines: [Energy], tolerances: Tolerances = usual) -> Scale {
  corrected_scale(copy counts, lines, fixtures.calibration, tolerances)
}

type Drift = Int where -80 <= it <= 80

test "a drifted scale is recovered to 1 eV in every channel" (offset: Drift, gain: Drift) {
  truth = Scale { offset: Kev.units(offset * 1_000_000), gain: Kev.units(20_000_000 + gain * 2000) }
  scale = judged(counts_of_lines([3.7, 8.05, 17.48], truth), [17.48, 3.7, 8.05])
  for channel in [0, 1024] {
    expect (scale.edge(channel) - truth.edge(channel)).abs() <= 0.001
  }
}

test "peaks that aren't known lines are ignored" {
  expect judged(counts_of_lines([5, 5.6, 9, 15]), [5, 15]).gain.round(5, :half_up) == 0.02
}

test "one line can't give both an offset and a gain" {
  expect judged(counts_of_lines([5, 15]), [5]) fails :too_few_lines
  expect judged(counts_of_lines([5, 15]), []) fails :too_few_lines
}

test "every line needs a peak within the shift" {
  expect judged(counts_of_lines([5, 15]), [5, 10, 15]) fails :no_peak(10)
  expect judged(counts_of_lines([4.74, 14.74]), [5, 15]) fails :no_peak(5)
  expect judged(counts_of_lines([4.76, 14.76]), [5, 15]).offset.round(3, :half_up) == 0.24
}

test "a line with two peaks, or a peak with two lines, is rejected" {
  expect judged(counts_of_lines([4.8, 5.2, 15]), [5, 15]) fails :ambiguous(5)
  expect judged(counts_of_lines([5, 15]), [5, 5.1]) fails :ambiguous(5.1)
  expect judged(counts_of_lines([5, 15]), [5, 5]) fails :ambiguous(5)
}

test "the gain may change by at most 5%" {
  expect judged(counts_of_lines([4.9, 6.1]), [5, 6]) fails :implausible_scale
  expect is_plausible(0.021, 0.02) and is_plausible(0.019, 0.02)
  expect not is_plausible(0.021000001, 0.02) and not is_plausible(0.018999999, 0.02)
}

test "peaks have to lie on a straight line" {
  bent = counts_of_lines([5, 10.06, 15])
  expect judged(bent, [5, 10, 15]) fails :poor_fit(10)
  lenient = Tolerances { ..usual, max_residual: 0.05 }
  expect judged(bent, [5, 10, 15], lenient).offset.round(2, :half_up) == -0.02
}

// Empty channels, but for flat peaks that are `width` channels wide and begin at these channels.
fn flat_peaks(starts: [Int], width: Int, height: u32) -> RawCounts {
  List.filled_by(4096, channel => {
    if starts.any(start => start <= channel < start + width) { height } else { 0 }
  })
}

test "broad, faint peaks are found if the calibration's resolution is as broad" {
  scale = Scale { offset: 0, gain: 0.005 }
  counts = flat_peaks([967, 2967], 66, height: 1)
  expect corrected_scale(counts, [5, 15], Calibration { scale, resolution: 0.33 }, usual) == scale
  expect corrected_scale(
    counts,
    [5, 15],
    Calibration { scale, resolution: 0.32 },
    usual,
  ) fails :no_peak(5)
}

test "narrow peaks that lie close together are told apart at a fine resolution" {
  scale = Scale { offset: 0, gain: 0.1 }
  counts = flat_peaks([50, 54], 1, height: 100)
  calibration = Calibration { scale, resolution: each(Kev(0.1), 0.001) }
  expect corrected_scale(counts, [5.05, 5.45], calibration, usual) == scale
}

// The peaks are off by 10 eV in turns that cancel, so only a fit of all of them finds the true
// scale.
test "every line has the same weight in the fit" {
  counts = counts_of_lines([2.01, 3.99, 5.99, 8.01, 9.99, 12.01, 14.01, 15.99])
  scale = judged(counts, [2, 4, 6, 8, 10, 12, 14, 16])
  for channel in [0, 1024] {
    expect (scale.edge(channel) - fixtures.nominal.edge(channel)).abs() <= 0.0002
  }
}
