import random
import ./fixtures { counts_with_peaks, with_noise }

test "a peak on a slope is placed within a twentieth of a channel" {
  position = 300.0 + F64(each(0..10)) / 10.0
  found = find(counts_with_peaks([position]), each(7, 8, 12))
  expect found.size == 1
  expect (found[0] - position).abs() < 0.05
}

test "counting noise neither adds peaks nor moves them far" (seed: u32) {
  var rng = random.new(seed)
  found = find(with_noise(counts_with_peaks([200.3, 800.7]), edit rng), 8)
  expect found.size == 2
  expect (found[0] - 200.3).abs() < 0.2 and (found[1] - 800.7).abs() < 0.2
}

test "a peak has to rise more than eight standard deviations" {
  expect find([0, 0, 64, 0, 0], 1).is_empty()
  expect find([0, 0, 65, 0, 0], 1) == [2.5]
  expect find(counts_with_peaks([300.0], height: 40.0), 8).is_empty()
}

test "a step in the background isn't a peak" {
  expect find(List.filled(100, u32(10)) + List.filled(100, u32(90_000)), 8).is_empty()
}

test "a peak that's cut off by either end is left out" {
  expect find(counts_with_peaks([each(2.0, 13.0, 1011.0, 1023.0)]), 8).is_empty()
}

test "an empty, flat or very short spectrum has no peaks" {
  expect find(List.filled(each(1, 24, 100), each(u32(0), u32.max_value())), 8).is_empty()
}

test "peaks are in order and inside the spectrum" (counts: RawCounts, width: u8) {
  found = find(counts, Int(width) + 1)
  expect found.all(position => 0.0 < position < F64(counts.size))
  for index in 1..found.size { expect found[index - 1] < found[index] }
}

// These 65 counts are just enough for a peak, but only to a window that takes them all in.
test "a peak is looked for at the width that's given" {
  width = each(3, 9, 65, 1001, 9001)
  var counts = List.filled(7 * width, u32(0))
  counts[3 * width] = 1
  counts[3 * width + width / 2] = 63
  counts[4 * width - 1] = 1
  expect find(counts, width) == [3.5 * F64(width)]
  expect find(counts, width - 1).is_empty()
}
