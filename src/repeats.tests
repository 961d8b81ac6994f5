import ./energy { Grid, Scale }
import ./fixtures { id_at, on_detector, run_of }
import ./runs { Run }

const grid = Grid { scale: Scale { offset: 0, gain: 1 }, channels: 2 }
const upper = Window { name: "W", low: 1, high: 2 }

fn run_with(minute: Int, counts: u32, live_ms: u32 = 1000) -> Run {
  Run { ..run_of(:sample("A"), minute, [7, counts]), live_ms }
}

fn judged(held: [Run]) -> Disagreement? {
  var sum = Sum(grid, [upper.span()])
  for run in held { sum.add(run, grid.scale) }
  disagreement(upper, sum)
}

fn between(lowest: Int, highest: Int) -> Disagreement {
  Disagreement { lowest: id_at(lowest), highest: id_at(highest) }
}

test "counts may differ from their exact share by a tenth of it plus 100, and no more" {
  // The first run's share is 1,000, and then 999.67 and 1,000.33.
  expect judged([run_with(1, 1200), run_with(2, 1800, live_ms: 2000)]) is none
  expect judged([run_with(1, 800), run_with(2, 2200, live_ms: 2000)]) is none
  expect judged([run_with(1, 1200), run_with(2, 1799, live_ms: 2000)]) == between(2, 1)
  expect judged([run_with(1, 800), run_with(2, 2201, live_ms: 2000)]) == between(1, 2)
}

test "the lowest and highest go by rate, and not by counts" {
  expect judged([run_with(1, 9000, live_ms: 9000), run_with(2, 2000), run_with(3, 50, live_ms: 1)])
    == between(1, 3)
}

test "a tie goes to the first by detector and then time, in any order" {
  on_x2 = [run_with(1, 0), run_with(2, 9000)].map(run => on_detector("X2", run))
  held =
    on_x2 + [run_with(3, 0), run_with(4, 18_000, live_ms: 2000), run_with(5, 0), run_with(6, 9000)]
  expect judged(held) == between(3, 4) and judged(held.reversed()) == between(3, 4)
}

test "a measurement that misses the window has no share, and isn't named" {
  short = run_of(:sample("A"), 0, [7])
  expect judged([short]) is none and judged([short, run_with(1, 9000)]) is none
  expect judged([short, run_with(1, 9000), run_with(2, 1000)]) == between(2, 1)
}

test "rates are compared exactly, at the largest counts and times" {
  most = u32.max_value()
  held = [
    run_with(1, most, live_ms: most - 1),
    run_with(2, most - 1, live_ms: most - 2),
    run_with(3, 1, live_ms: most - 1),
    run_with(4, 1, live_ms: most),
  ]

  expect judged(held) == between(4, 2)
}

type Seconds = Int where 1 <= it <= 60_000

test "repeats with one rate agree, however long each is" (rate: u16, times: List<Seconds>) {
  held = List.filled_by(times.size, n => run_with(n, u32(rate * times[n]), u32(1000 * times[n])))
  expect judged(held) is none
}
