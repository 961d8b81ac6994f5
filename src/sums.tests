import ./energy { Kev }
import ./fixtures { run_of }

const grid = Grid { scale: Scale { offset: 0, gain: 1 }, channels: 2 }

test "measurements are added on their own scales, with their live times" {
  var sum = Sum(grid)
  sum.add(run_of(:sample("A"), 1, [1, 2, 4]), Scale { offset: -1, gain: 1 })
  sum.add(Run { ..run_of(:sample("A"), 2, [10, 20, 40]), live_ms: 5 }, grid.scale)
  expect sum.binned == Binned { below: 1, channels: [12, 24], above: 40 }
  expect (sum.total, sum.live_ms, sum.members.size) == (77, 40_005, 2)
}

test "a tally takes nothing from a measurement that misses any of its spans" {
  (lower, upper) = (Span { low: 0, high: 1 }, Span { low: 1.5, high: 3 })
  var sum = Sum(grid, tallied: [[lower, upper], [lower], [lower, upper, lower]])
  sum.add(Run { ..run_of(:sample("A"), 1, [1, 2, 4]), live_ms: 1 }, grid.scale)
  for (minute, offset) in [(2, Kev(0.000000001)), (3, Kev(-0.000000001))] {
    sum.add(run_of(:sample("A"), minute, [10, 20, 40]), Scale { offset, gain: 1 })
  }

  both = Tally { used: 1, live_ms: 1, counts: Map.of_pairs([(lower, 1), (upper, 5)]) }
  expect sum.tallies[[lower, upper]] == both and sum.tallies[[lower, upper, lower]] == both
  expect sum.tallies[[lower]]
    == Tally { used: 2, live_ms: 40_001, counts: Map.of_pairs([(lower, 11)]) }
}

test "a sum outgrows the 32 bits of a file's counts and times" {
  var sum = Sum(grid)
  for minute in 0..3 {
    run = Run { ..run_of(:sample("A"), minute, [u32.max_value()]), live_ms: u32.max_value() }
    sum.add(run, grid.scale)
  }

  expect sum.binned.channels == [12_884_901_885, 0]
  expect sum.live_ms == 12_884_901_885
}

test "a total that an Int can't hold is refused" {
  total = Int.max_value() - 1
  member = Member {
    counts: total,
    in_windows: Map(),
    live_ms: 0,
    span: Span { low: 0, high: 1 },
    spectrum: proof_only(Spectrum(grid.scale, [total])),
  }

  var sum = Sum {
    grid,
    members: Map.of_pairs([(fixtures.id_at(0), member)]),
    binned: Binned { below: 0, channels: [total, 0], above: 0 },
    in_windows: Map(),
    tallies: Map(),
    total,
  }

  sum.add(run_of(:sample("A"), 1, [1]), grid.scale)
  expect sum.add(run_of(:sample("A"), 2, [1]), grid.scale) fails TooManyCounts {}
  expect sum.binned.channels == [Int.max_value(), 0]
}
