// The summed spectra, as the CSV that --out saves.
import csv
import ../combine { Combined }
import ../energy { kev_text }
import ./figures { seconds_text }

pub fn write_spectra<E>(combined: Combined, add: fn([u8]) fails E) {
  var writer = csv.Writer.for_people(',', line_ending: :lf)
  writer.write_row(["sample", "live_seconds", "channel", "from_kev", "to_kev", "counts"])
  add(writer.take_text())

  for sample in combined.samples() {
    sum = combined.sums[sample]
    live = seconds_text(sum.live_ms)
    edges = List.filled_by(sum.grid.channels + 1, n => kev_text(sum.grid.scale.edge(n)))
    writer.write_row([sample, live, "below", "", edges[0], "{sum.binned.below}"])
    for n, count in sum.binned.channels {
      writer.write_row([sample, live, "{n}", edges[n], edges[n + 1], "{count}"])
    }

    writer.write_row([sample, live, "above", edges[sum.grid.channels], "", "{sum.binned.above}"])
    add(writer.take_text())
  }
}
