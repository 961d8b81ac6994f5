import ../combine { Combined }
import ../energy { Grid, Kev, Scale }
import ../fixtures { run_of }
import ../rates { rate_in }
import ../runs { Run }
import ./report { rate_table, report }
import ./small_sums { grid, iron }
import ./warnings { warnings }

// A measurement's channels are 1 keV wide, and these say where they begin and how many there are.
type FirstKev = Int where -6 <= it <= 3
type Channels = Int where 1 <= it <= 40
type Extents = List<(FirstKev, Channels)> where 1 <= it.size <= 3
type HalfKev = Int where 0 <= it <= 24

fn half_kevs(halves: Int) -> Kev { Kev.units(halves * 500_000_000) }

// The sample truly gives 2 counts a second in each half keV, whatever the detector takes in.
test "a rate is the true one, or else it's marked" (extents: Extents, a: HalfKev, b: HalfKev) {
  if a == b { return }

  step = each(1, 2, 8)
  window = Window { name: "W", low: half_kevs(min(a, b)), high: half_kevs(max(a, b)) }
  scale = Scale { offset: 0, gain: half_kevs(step) }
  var sum = Sum(Grid { scale, channels: 24 / step }, [window.span()])
  for minute, (first, channels) in extents {
    run = run_of(:sample("A"), minute, List.filled(channels, u32(160)))
    sum.add(run, Scale { offset: half_kevs(2 * first), gain: 1 })
  }

  combined = Combined { references: [], outcomes: [], sums: Map.of_pairs([("A", sum)]) }
  row = rate_table(combined, [window]).lines()[1]
  expect row.contains(" {2 * (a - b).abs()}.0000 ") != row.contains("may be too low")
  expect warnings(combined, [window]).size == row.count("may be too low")
}

type Others = List<(u32, u32)> where it.size <= 4

// One run is good, and has 900 counts a second. The others may have any counts and live time.
test "whatever is wrong with a repeat, a rate is near the true one or marked" (others: Others) {
  var sum = Sum(grid, [iron.span()])
  sum.add(run_of(:sample("A"), 0, [36_000, 0]), grid.scale)
  for n, (counts, live_ms) in others {
    if live_ms == 0 { continue }  // It would have been set aside.
    sum.add(Run { ..run_of(:sample("A"), n + 1, [counts, 0]), live_ms }, grid.scale)
  }

  combined = Combined { references: [], outcomes: [], sums: Map.of_pairs([("A", sum)]) }
  rate = rate_in(iron, sum)
  marks = report(combined, [iron]).count("repeats disagree")
  expect marks == 1 or 810 <= rate.counts * 1000 / rate.live_ms <= 1005
  expect warnings(combined, [iron]).count(line => line.contains("repeats disagree")) == marks
}
