// The table that --csv prints.
import csv
import ../combine { Combined }
import ../energy { kev_text }
import ../net_rates { Correction }
import ../rates { Window }
import ../sums { Sum }
import ./figures { NetFigure, net_cells, rate_cells, seconds_text }

// A row has its names, its rate and its net rate, in that order.
const name_columns: List<Text> = ["sample", "window"]

const rate_columns: List<Text> = [
  "from_kev", "to_kev", "summed", "live_seconds", "counts", "rate", "rate_sd",
]

const net_columns: List<Text> =
  ["net_used", "net_live_seconds"] + NetFigure.all.map(figure => figure.column) + ["verdict"]

const columns = name_columns + rate_columns + net_columns

claim columns.size == 17

// The report's rates and net rates, as one table for a database.
pub fn rates_csv(combined: Combined, windows: [Window], corrections: [Correction]) -> Text {
  by_window = Map.of(corrections, correction => (correction.target.window, correction))
  var text = "{columns.join(",")}\n"
  for sample in combined.samples() {
    sum = combined.sums[sample]
    for window in windows {
      figures = figure_cells(window, by_window.get(window), sum)
      text.add("{names_csv(sample, window.name)},{figures.join(",")}\n")
    }
  }

  text
}

// Only the names go through the writer. It would quote a whole row for one negative number or odd
// name, and a database may take "" for a text where it expects a number or nothing.
fn names_csv(sample: Str, window: Str) -> Text {
  var writer = csv.Writer.for_people(',', line_ending: :lf)
  writer.write_row([sample, window])
  writer.take_text().trim_suffix("\n")
}

fn figure_cells(window: Window, correction: read Correction?, sum: Sum) -> List<Text> {
  claim name_columns.size + result.size == columns.size

  ends: List<Text> = [kev_text(window.low), kev_text(window.high)]
  gross = ends + ["{sum.members.size}", seconds_text(sum.live_ms)] + rate_cells(window, sum)
  match correction {
    some(own) => gross + net_cells(own, sum, no_figure: "")
    none => gross + net_columns.map(_ => "")
  }
}
