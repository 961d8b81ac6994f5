import ./energy { Scale }
import ./fixtures { run_of }
import ./runs { Run }

const grid = Grid { scale: Scale { offset: 1, gain: 1 }, channels: 3 }

fn between(low: Energy, high: Energy) -> Window { Window { name: "W", low, high } }

test "a window is read from its text" {
  expect Window.read("Fe Kα=6.2:6.60") == Window { name: "Fe Kα", low: 6.2, high: 6.6 }
  expect "{between(6.2, 7)}" == "W=6.2:7"
  expect Window.read(each("", "Fe", "=1:2", "Fe=1", "Fe=2:2", "Fe=3:2", "Fe=-1:2", "Fe=1:1001"))
    is none
}

test "a window has to lie inside the grid" {
  expect between(1, 4).is_inside(grid)
  expect not between(0.999, 4).is_inside(grid) and not between(1, 4.001).is_inside(grid)
}

test "a rate is all the counts over all the live time, and not a mean of rates" {
  var sum = Sum(grid, [between(2, 3).span()])
  sum.add(Run { ..run_of(:sample("A"), 1, [9, 100, 9]), live_ms: 1000 }, grid.scale)
  sum.add(Run { ..run_of(:sample("A"), 2, [9, 300, 9]), live_ms: 9000 }, grid.scale)
  rate = rate_in(between(2, 3), sum)
  expect rate.counts == 400
  expect rate.per_second_text() == "40.0000" and rate.uncertainty_text() == "2.0000"
}

test "windows that meet inside a channel share its counts" {
  var sum = Sum(grid, [between(1, 2.5).span(), between(2.5, 4).span()])
  sum.add(run_of(:sample("A"), 1, [10, 101, 20]), grid.scale)
  expect rate_in(between(1, 2.5), sum).counts == 61
  expect rate_in(between(2.5, 4), sum).counts == 70
}

test "each measurement's counts in a window are rounded by themselves, with a half going up" {
  (lower, upper) = (between(2, 2.5), between(2.5, 3))
  var sum = Sum(grid, [lower.span(), upper.span(), lower.span()])
  for minute in 0..4 { sum.add(run_of(:sample("A"), minute, [0, 1, 0]), grid.scale) }
  expect (rate_in(lower, sum).counts, rate_in(upper, sum).counts) == (4, 0)
}

test "a rate is rounded once, however large or small it is" {
  expect Rate { counts: 0, live_ms: 1 }.per_second_text() == "0.0000"
  expect Rate { counts: 2, live_ms: 300_000 }.per_second_text() == "0.0067"
  expect Rate { counts: Int.max_value(), live_ms: 1 }.per_second_text()
    == "9223372036854775807000.0000"
}

type Tenth = Int where 0 <= it <= 30

test "a window agrees with counting tenths of channels" (tenths: [u32; 3], a: Tenth, b: Tenth) {
  if a == b { return }

  (first, end) = (min(a, b), max(a, b))
  window = between(Kev.units((10 + first) * 100_000_000), Kev.units((10 + end) * 100_000_000))
  var sum = Sum(grid, [window.span()])
  for minute in 0..10 { sum.add(run_of(:sample("A"), minute, tenths), grid.scale) }
  var below: List<Int> = [0]
  for tenth in 0..30 { below.push(below[tenth] + tenths[tenth / 10]) }
  expect rate_in(window, sum).counts == 10 * ((below[end] + 5) / 10 - (below[first] + 5) / 10)
}
