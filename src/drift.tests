// The drift's arithmetic. Which references are compared is tested through `decide`, in
// selection.tests.

test "a drift may equal its limit, and no more, whichever way the scale moves" {
  from = Scale { offset: 0.1, gain: 0.02 }

  // Each of these moves 15.1 keV by 0.3 keV, and 5.1 keV by no more than that.
  to = each(
    Scale { offset: 0.4, gain: 0.02 },
    Scale { offset: -0.2, gain: 0.02 },
    Scale { offset: 0.1, gain: 0.0204 },
    Scale { offset: 0.25, gain: 0.0194 },
  )

  expect not exceeds(0.03, [15.1, 5.1], from, to, 8m, 80m)
  expect exceeds(0.029999999, [15.1, 5.1], from, to, 8m, 80m)
  expect exceeds(0.03, [5.1, 15.1], from, to, 8m + 1ms, 80m)
}

test "a drift is exact for the widest channels and the longest times" {
  (from, to) = (Scale { offset: -1000, gain: 500 }, Scale { offset: 1000, gain: 500 })
  half = Duration.from_ms(126_701_150_399_999)
  expect not exceeds(1000, [0, 1000], from, to, half, half * 2)
  expect exceeds(1000, [0, 1000], from, Scale { ..to, gain: 553 }, half, half * 2)
}
