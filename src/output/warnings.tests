import ../fixtures { run_of }
import ../runs { Run }
import ./small_sums { iron, with_reference }

test "the warnings name each measurement that's set aside, and each rate that may be too low" {
  twice = run_of(:sample("A"), 1, [1, 7, 9, 4])
  combined = with_reference([
    twice,
    twice,
    Run { ..run_of(:sample("A"), 2, [1]), live_ms: 0 },
    run_of(:sample("B"), 3, [1, 7]),
    run_of(:sample("B"), 4, [1, 7, 9, 4]),
    run_of(:sample("C"), 600, [1]),
  ])

  expect warnings(combined, [iron]) == [
    "A: X1@1970-01-01T00:02:00Z was set aside: its live time is zero or above its real time",
    "C: X1@1970-01-01T10:00:00Z was set aside: nearest reference X1@1970-01-01T00:00:00Z is too far off in time",
    "B: the rate in Fe=0.12:0.16 may be too low: not covered by 1 of 2 measurements",
  ]

  expect warnings(with_reference([twice, twice]), [iron]).is_empty()
}
