fn Estimate.figures(self, live_ms: LiveMs) -> List<Text> {
  [@per_second_text(live_ms), @uncertainty_text(live_ms), @limit_text(live_ms)]
}

test "a weight counts once in an amount, and squared in its variance" {
  net = counted(302).minus(counted(242).times(4, 3))
  expect net.figures(10_000) == ["-2.0667", "2.7060", "8.6939"]
  expect counted(9).plus(counted(64).times(1, 2)).figures(1000)[..2] == ["41.0000", "5.0000"]
}

// With 20 counts taken off, the limit is 24. With 77 taken off a window of 35, it's 42.
test "a net has to be past its limit, by however little" {
  (hair, whole) = (i128(1), i128(1_000_000_000_000_000_000) * 1_000_000_000_000_000_000)
  expect counted(9).verdict() == :not_detected and counted(10).verdict() == :detected
  expect counted(44).minus(counted(20)).verdict() == :not_detected
  expect counted(44).minus(counted(20).times(whole - hair, whole)).verdict() == :detected
  expect counted(35).minus(counted(77)).verdict() == :not_detected
  expect counted(35).minus(counted(77).times(whole + hair, whole)).verdict() == :too_much_taken_off
}

test "the limit is 9 counts if the variance is less than the net" {
  net = counted(5).minus(counted(0).minus(counted(100)).times(1, 10))
  expect net.figures(1000) == ["15.0000", "2.4495", "9.0000"] and net.verdict() == :detected
}

test "a half goes toward the higher number, and zero has no sign" {
  for (numerator, text) in [(5, "0.0001"), (4, "0.0000"), (-5, "0.0000"), (-6, "-0.0001")] {
    expect counted(1).times(numerator, 100_000).per_second_text(1000) == text
  }

  expect counted(1).times(-15, 100_000).per_second_text(1000) == "-0.0001"
  expect counted(1).figures(20_000_000) == ["0.0001", "0.0001", "0.0005"]
  expect counted(1).figures(20_000_001) == ["0.0000", "0.0000", "0.0004"]
}

test "every digit is right, however large the counts and the weight" {
  expect counted(0).minus(counted(Int.max_value()).times(999_999_999_999, 1)).figures(1) == [
    "-9223372036845552434963145224193000.0000",
    "3037000499973012691786776.3533",
    "9111001499923593576114791.9957",
  ]
}

test "a verdict agrees with the limit in floats" (window: u8, band: u8, tenths: u8) {
  weight = F64(tenths) / 10.0
  net = F64(window) - weight * F64(band)
  limit = 4.5 + 3.0 * (F64(band) * (weight * weight + weight) + 2.25).sqrt()
  if (net.abs() - limit).abs() < 1e-9 { return }  // Floats can't decide a tie.

  verdict = counted(window).minus(counted(band).times(tenths, 10)).verdict()
  expect (verdict == :detected) == (net > limit)
  expect (verdict == :too_much_taken_off) == (net < -limit)
}
