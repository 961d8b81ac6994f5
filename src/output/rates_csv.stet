// The table that --csv prints.
import csv
import ../combine { Combined }
import ../energy { kev_text }
import ../net_rates { Correction }
import ../rates { Window }
import ../sums { Sum }
import ./figures { cells, net_cells, rate_cells, seconds_text }

const rates_header = "sample,window,from_kev,to_kev,summed,live_seconds,counts,rate,rate_sd,"
  + "net_used,net_live_seconds,background,overlap,net,net_sd,limit,verdict\n"

// The report's rates and net rates, as one table for a database.
pub fn rates_csv(combined: Combined, windows: [Window], corrections: [Correction]) -> Text {
  by_window = Map.of(corrections, correction => (correction.target.window, correction))
  var text = rates_header
  for sample in combined.samples() {
    for window in windows {
      figures = figure_cells(window, by_window.get(window), combined.sums[sample])
      text.add("{names_csv(sample, window.name)},{figures.join(",")}\n")
    }
  }

  text
}

// Only the names go through the writer. It would quote a whole row for one negative number or odd
// name, and a database may take "" for a text where it expects a number or nothing.
fn names_csv(sample: Str, window: Str) -> Text {
  var writer = csv.Writer.for_people(',', line_ending: :lf)
  writer.write_row([sample, window])
  writer.take_text().trim_suffix("\n")
}

fn figure_cells(window: Window, correction: read Correction?, sum: Sum) -> List<Text> {
  claim result.size == 15

  ends = cells([kev_text(window.low), kev_text(window.high)])
  gross = ends + ["{sum.members.size}", seconds_text(sum.live_ms)] + rate_cells(window, sum)
  match correction {
    some(own) => gross + net_cells(own, sum, no_figure: "")
    none => gross + List.filled(8, "")
  }
}
