import random
import ./fixtures { counts_with_heights, counts_with_peaks, with_noise }

fn positions_in(counts: RawCounts, width: Int) -> List<F64> {
  find(counts, width).map(peak => peak.position)
}

test "a peak on a slope is placed within a twentieth of a channel" {
  position = 300.0 + F64(each(0..10)) / 10.0
  found = positions_in(counts_with_peaks([position]), each(7, 8, 12))
  expect found.size == 1
  expect (found[0] - position).abs() < 0.05
}

test "counting noise neither adds peaks nor moves them far" (seed: u32) {
  var rng = random.new(seed)
  found = positions_in(with_noise(counts_with_peaks([200.3, 800.7]), edit rng), 8)
  expect found.size == 2
  expect (found[0] - 200.3).abs() < 0.2 and (found[1] - 800.7).abs() < 0.2
}

test "a peak has to rise more than eight standard deviations" {
  expect positions_in([0, 0, 64, 0, 0], 1).is_empty()
  expect positions_in([0, 0, 65, 0, 0], 1) == [2.5]
  expect positions_in(counts_with_peaks([300.0], height: 40.0), 8).is_empty()
}

test "a step in the background isn't a peak" {
  expect positions_in(List.filled(100, u32(10)) + List.filled(100, u32(90_000)), 8).is_empty()
}

test "at a width of one channel, a peak that's split evenly between two isn't found" {
  expect positions_in([0, 0, 0, 9000, 9000, 0, 0, 0], 1).is_empty()
}

test "a peak that's cut off by either end is left out" {
  expect positions_in(counts_with_peaks([each(2.0, 13.0, 1011.0, 1023.0)]), 8).is_empty()
}

test "an empty, flat or very short spectrum has no peaks" {
  expect positions_in(List.filled(each(1, 24, 100), each(u32(0), u32.max_value())), 8).is_empty()
}

test "peaks are in order and inside the spectrum" (counts: RawCounts, width: u8) {
  found = positions_in(counts, Int(width) + 1)
  expect found.all(position => 0.0 < position < F64(counts.size))
  for index in 1..found.size { expect found[index - 1] < found[index] }
}

// These 65 counts are just enough for a peak, but only to a strip that takes them all in.
test "a peak is looked for at the width that's given" {
  width = each(3, 9, 65, 1001, 9001)
  var counts = List.filled(7 * width, u32(0))
  counts[3 * width] = 1
  counts[3 * width + width / 2] = 63
  counts[4 * width - 1] = 1
  expect positions_in(counts, width) == [3.5 * F64(width)]
  expect positions_in(counts, width - 1).is_empty()
}

test "a lone peak's uncertainty is how far counting noise moves it" {
  means = counts_with_peaks([300.3], height: each(200.0, 1000.0, 5000.0))
  var rng = random.new(1), squares = 0.0
  for _ in 0..400 {
    peak = find(with_noise(means, edit rng), 8)[0]
    squares += ((peak.position - 300.3) / peak.uncertainty).powi(2)
  }

  expect 0.75 < (squares / 400.0).sqrt() < 1.25
}

test "a strong peak's uncertainty allows for how coarse its channels are" {
  joined = each(1, 2, 4, 8)
  var squares = 0.0
  for step in 0..80 {
    position = 300.05 + F64(step) / 10.0
    fine = counts_with_peaks([position], height: 1e6)
    peak = find(fine.chunks(joined).map(part => u32(part.sum())), 8 / joined)[0]
    squares += ((peak.position - position / F64(joined)) / peak.uncertainty).powi(2)
  }

  expect 0.2 < (squares / 80.0).sqrt() < 1.5
}

test "a crowded peak's uncertainty is about how far its neighbor pushes it" {
  (gap, ratio) = (F64(each(19..=25)) * each(-1.0, 1.0), each(1.0, 3.0, 8.0))
  found = find(counts_with_heights([(300.0, 1e7), (300.0 + gap, 1e7 * ratio)]), 8)
  peak = found[if gap > 0.0 { 0 } else { 1 }]
  expect 0.4 < (peak.position - 300.0).abs() / peak.uncertainty < 1.5
}
