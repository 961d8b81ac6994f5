// The figures that more than one output gives. Each is written here alone, so that they agree.
import ../net_rates { Correction, NetCounts }
import ../rates { Window, rate_in }
import ../sums { Sum }

type Seconds = Decimal(3)

internal fn seconds_text(ms: Int) -> Text { Seconds.units(ms).text() }

internal fn rate_cells(window: Window, sum: Sum) -> List<Text> {
  rate = rate_in(window, sum)
  ["{rate.counts}", rate.per_second_text(), rate.uncertainty_text()]
}

internal fn net_cells(correction: Correction, sum: Sum, no_figure: Text) -> List<Text> {
  tally = sum.tallies[correction.spans()]
  used = cells(["{tally.used}", seconds_text(tally.live_ms)])
  if tally.used == 0 { return used + List.filled(5, no_figure) + ["not covered"] }

  NetCounts { background, overlap, net } = correction.net_counts(tally)
  used + [
    background.per_second_text(tally.live_ms),
    overlap.per_second_text(tally.live_ms),
    net.per_second_text(tally.live_ms),
    net.uncertainty_text(tally.live_ms),
    net.limit_text(tally.live_ms),
    net.verdict().description,
  ]
}

internal fn cells(take row: List<Text>) -> List<Text> { row }
