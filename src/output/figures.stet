// The figures that more than one output gives. Each is written here alone, so that they agree.
import ../estimates { LiveMs }
import ../net_rates { Correction, NetCounts }
import ../rates { Window, rate_in }
import ../sums { Sum }

type Seconds = Decimal(3)

internal fn seconds_text(ms: Int) -> Text { Seconds.units(ms).text() }

internal fn rate_cells(window: Window, sum: Sum) -> List<Text> {
  rate = rate_in(window, sum)
  ["{rate.counts}", rate.per_second_text(), rate.uncertainty_text()]
}

// A net rate's figures, in order, with each one's heading in the report and column in the CSV.
internal table NetFigure | heading: Text | column: Text {
  background             | "Background"  | "background"
  overlap                | "Overlap"     | "overlap"
  net                    | "Net"         | "net"
  uncertainty            | "+/-"         | "net_sd"
  limit                  | "Limit"       | "limit"
}

fn NetFigure.text(self, counts: NetCounts, live_ms: LiveMs) -> Text {
  match self {
    :background => counts.background.per_second_text(live_ms)
    :overlap => counts.overlap.per_second_text(live_ms)
    :net => counts.net.per_second_text(live_ms)
    :uncertainty => counts.net.uncertainty_text(live_ms)
    :limit => counts.net.limit_text(live_ms)
  }
}

// How many measurements were used, their live time, each NetFigure, and the verdict.
internal fn net_cells(correction: Correction, sum: Sum, no_figure: Text) -> List<Text> {
  tally = sum.tallies[correction.spans()]
  used: List<Text> = ["{tally.used}", seconds_text(tally.live_ms)]
  if tally.used == 0 {
    return used + NetFigure.all.map(_ => no_figure) + ["not covered"]
  }

  counts = correction.net_counts(tally)
  figures = NetFigure.all.map(figure => figure.text(counts, tally.live_ms))
  used + figures + [counts.net.verdict().description]
}
