const unit_scale = Scale { offset: 0, gain: 1 }

fn rebinned(counts: [Count], scale: Scale, channels: Int) -> Binned {
  Spectrum(scale, counts).rebin(Grid { scale: unit_scale, channels })
}

test "the same scale changes nothing" {
  expect rebinned([3, 0, 7], unit_scale, 3) == Binned { below: 0, channels: [3, 0, 7], above: 0 }
}

test "a shifted channel is shared by overlap" {
  expect rebinned([100, 40], Scale { offset: 0.25, gain: 1 }, 3).channels == [75, 55, 10]
}

test "a count that's split evenly goes to the lower channel" {
  expect rebinned([1], Scale { offset: 0.5, gain: 1 }, 2).channels == [1, 0]
}

test "counts outside the grid are kept" {
  expect rebinned([40], Scale { offset: -1, gain: 4 }, 1)
    == Binned { below: 10, channels: [10], above: 20 }
  expect rebinned([5, 6], Scale { offset: -9, gain: 1 }, 1)
    == Binned { below: 11, channels: [0], above: 0 }
  expect rebinned([5, 6], Scale { offset: 9, gain: 1 }, 1)
    == Binned { below: 0, channels: [0], above: 11 }
}

test "any two scales keep the total" (counts: List<u32>, from: Scale, to: Scale, last: u8) {
  wide: List<Count> = counts.map(count => Count(count))
  binned = Spectrum(from, wide).rebin(Grid { scale: to, channels: Int(last) + 1 })
  expect binned.below + binned.channels.sum() + binned.above == wide.sum()
}

type Tenths = Int where 1 <= it <= 40

test "each channel is within one count of its overlaps" (
  counts: List<u16>,
  shift: Tenths,
  gain: Tenths,
) {
  offset = shift - 20
  scale = Scale { offset: Kev.units(offset * 100_000_000), gain: Kev.units(gain * 100_000_000) }
  for target, got in rebinned(counts.map(count => Count(count)), scale, 12).channels {
    var exact_times_gain = 0
    for source, count in counts {
      low = max(offset + source * gain, target * 10)
      high = min(offset + (source + 1) * gain, (target + 1) * 10)
      exact_times_gain += Int(count) * max(high - low, 0)
    }

    expect (got * gain - exact_times_gain).abs() < gain
  }
}
