// The summed spectra and the rates as CSV, and the report that the chemist reads.
import csv
import unicode { Align }
import ./combine { Combined, Outcome }
import ./energy { Kev, kev_text }
import ./net_rates { Correction, NetCounts }
import ./rates { Window, count_falling_short, rate_in }
import ./references { Reference }
import ./repeats
import ./runs { RunId }
import ./selection { Reason }
import ./sums { Sum }

pub fn write_spectra<E>(combined: Combined, add: fn([u8]) fails E) {
  var writer = csv.Writer.for_people(',', line_ending: :lf)
  writer.write_row(["sample", "live_seconds", "channel", "from_kev", "to_kev", "counts"])
  add(writer.take_text())

  for sample in combined.samples() {
    sum = combined.sums[sample]
    live = seconds_text(sum.live_ms)
    edges = List.filled_by(sum.grid.channels + 1, n => kev_text(sum.grid.scale.edge(n)))
    writer.write_row([sample, live, "below", "", edges[0], "{sum.binned.below}"])
    for n, count in sum.binned.channels {
      writer.write_row([sample, live, "{n}", edges[n], edges[n + 1], "{count}"])
    }

    writer.write_row([sample, live, "above", edges[sum.grid.channels], "", "{sum.binned.above}"])
    add(writer.take_text())
  }
}

pub fn report(
  combined: Combined,
  windows: [Window],
  excluded: [RunId] = [],
  corrections: [Correction] = [],
) -> Text {
  var tables: List<Text> = [reference_table(combined), outcome_table(combined), sum_table(combined)]
  if not excluded.is_empty() {
    tables.insert(0, laid_out(["Excluded"], excluded.map(id => cells(["{id}"]))))
  }

  if not windows.is_empty() { tables.push(rate_table(combined, windows)) }
  if not corrections.is_empty() { tables.push(net_table(combined, corrections)) }
  tables.join("\n")
}

fn reference_table(combined: Combined) -> Text {
  var rows =
    combined.references.map(reference => cells(["{reference.id}", verdict_text(reference)]))
  rows.dedup()  // A disputed reference is in the list once for each of its versions.
  laid_out(["Reference", "Verdict"], rows)
}

fn verdict_text(reference: Reference) -> Text {
  claim result.starts_with(if reference.verdict is :accepted(_) { "accepted" } else { "rejected" })

  match reference.verdict {
    :accepted(scale) => {
      "accepted: offset {ev_text(scale.offset, 1)} eV, gain {ev_text(scale.gain, 4)} eV"
    }
    :rejected(rejection) => "rejected: {rejection.message()}"
    :disputed => "rejected: its copies differ"
  }
}

fn outcome_table(combined: Combined) -> Text {
  rows = combined.outcomes.map(outcome => {
    cells([outcome.sample, "{outcome.id}", decision_text(outcome)])
  })

  laid_out(["Sample", "Measurement", "Outcome"], rows)
}

fn decision_text(outcome: Outcome) -> Text {
  claim result.starts_with(if outcome.decision is :summed(_, _) { "summed" } else { "set aside" })

  match outcome.decision {
    :summed(id, _) if outcome.copies > 1 => "summed using {id} (once, of {outcome.copies} copies)"
    :summed(id, _) => "summed using {id}"
    :set_aside(reason) => "set aside: {reason_text(reason)}"
  }
}

fn reason_text(reason: Reason) -> Text {
  match reason {
    :disputed => "its copies differ"
    :bad_live_time => "its live time is zero or above its real time"
    :no_reference => "no reference has its detector and calibration"
    :distant_reference(id) => "nearest reference {id} is too far off in time"
    :rejected_reference(id) => "nearest reference {id} was rejected"
    :same_counts(id) => "it has the same counts as {id}"
    :scale_moved(earlier, later) => "the scale moved between {earlier} and {later}"
    :rejected_across(id) => "reference {id} on its other side was rejected"
  }
}

fn sum_table(combined: Combined) -> Text {
  rows = combined.samples().map(sample => {
    sum = combined.sums[sample]
    cells([
      sample,
      "{sum.members.size}",
      seconds_text(sum.live_ms),
      "{sum.binned.below}",
      "{sum.binned.channels.sum()}",
      "{sum.binned.above}",
      "{sum.total}",
    ])
  })

  laid_out(["Sample", "Summed", "Live s", "Below", "Inside", "Above", "Total"], rows, numbers: 6)
}

fn rate_table(combined: Combined, windows: [Window]) -> Text {
  rows = combined.samples().flat_map(sample => windows.map(window => {
    sum = combined.sums[sample]
    cells([sample, window.name, "{kev_text(window.low)}-{kev_text(window.high)}"])
      + rate_cells(window, sum)
      + warning_cells(window, sum)
  }))

  laid_out(["Sample", "Window", "keV", "Counts", "Per live s", "+/-"], rows, numbers: 3)
}

fn rate_cells(window: Window, sum: Sum) -> List<Text> {
  rate = rate_in(window, sum)
  ["{rate.counts}", rate.per_second_text(), rate.uncertainty_text()]
}

fn warning_cells(window: Window, sum: Sum) -> List<Text> {
  claim if coverage_mark(window, sum) is some(mark) { result is [cell] and cell.starts_with(mark) }
  claim if repeats_mark(window, sum) is some(mark) { result is [cell] and cell.ends_with(mark) }
  claim result.is_empty()
    == (coverage_mark(window, sum) is none and repeats_mark(window, sum) is none)

  match (coverage_mark(window, sum), repeats_mark(window, sum)) {
    (none, none) => []
    (some(mark), none) | (none, some(mark)) => [mark]
    (some(first), some(second)) => ["{first}; {second}"]
  }
}

fn coverage_mark(window: Window, sum: Sum) -> Text? {
  short = count_falling_short(window, sum)
  if short == 0 { return none }

  summed = sum.members.size.with_noun("measurement", "measurements")
  "may be too low: not covered by {short} of {summed}"
}

fn repeats_mark(window: Window, sum: Sum) -> Text? {
  claim (result is not none) == repeats.disagree(window, sum)

  found = try repeats.disagreement(window, sum)
  "repeats disagree: lowest {found.lowest}, highest {found.highest}"
}

fn net_table(combined: Combined, corrections: [Correction]) -> Text {
  rows = combined.samples().flat_map(sample => corrections.map(correction => {
    cells([sample, correction.target.window.name])
      + net_cells(correction, combined.sums[sample], no_figure: "-")
  }))

  figures = cells(["Background", "Overlap", "Net", "+/-", "Limit"])
  laid_out(cells(["Sample", "Window", "Used", "Live s"]) + figures, rows, numbers: 7)
}

fn net_cells(correction: Correction, sum: Sum, no_figure: Text) -> List<Text> {
  tally = sum.tallies[correction.spans()]
  used = cells(["{tally.used}", seconds_text(tally.live_ms)])
  if tally.used == 0 { return used + List.filled(5, no_figure) + ["not covered"] }

  NetCounts { background, overlap, net } = correction.net_counts(tally)
  used + [
    background.per_second_text(tally.live_ms),
    overlap.per_second_text(tally.live_ms),
    net.per_second_text(tally.live_ms),
    net.uncertainty_text(tally.live_ms),
    net.limit_text(tally.live_ms),
    net.verdict().description,
  ]
}

const rates_header = "sample,window,from_kev,to_kev,summed,live_seconds,counts,rate,rate_sd,"
  + "net_used,net_live_seconds,background,overlap,net,net_sd,limit,verdict\n"

// The report's rates and net rates, as one table for a database.
pub fn rates_csv(combined: Combined, windows: [Window], corrections: [Correction]) -> Text {
  by_window = Map.of(corrections, correction => (correction.target.window, correction))
  var text = rates_header
  for sample in combined.samples() {
    for window in windows {
      figures = figure_cells(window, by_window.get(window), combined.sums[sample])
      text.add("{names_csv(sample, window.name)},{figures.join(",")}\n")
    }
  }

  text
}

// Only the names go through the writer. It would quote a whole row for one negative number or odd
// name, and a database may take "" for a text where it expects a number or nothing.
fn names_csv(sample: Str, window: Str) -> Text {
  var writer = csv.Writer.for_people(',', line_ending: :lf)
  writer.write_row([sample, window])
  writer.take_text().trim_suffix("\n")
}

fn figure_cells(window: Window, correction: read Correction?, sum: Sum) -> List<Text> {
  claim result.size == 15

  ends = cells([kev_text(window.low), kev_text(window.high)])
  gross = ends + ["{sum.members.size}", seconds_text(sum.live_ms)] + rate_cells(window, sum)
  match correction {
    some(own) => gross + net_cells(own, sum, no_figure: "")
    none => gross + List.filled(8, "")
  }
}

// What the report says of a measurement that's set aside or a rate that's marked, for which the CSV
// of rates has no cells.
pub fn warnings(combined: Combined, windows: [Window]) -> List<Text> {
  claim every outcome in combined.outcomes {
    if outcome.decision is :set_aside(_) { result.has(outcome_warning(outcome)) }
  }

  claim every sample, sum in combined.sums {
    every window in windows {
      every line in rate_warnings(sample, window, sum) { result.has(line) }
    }
  }

  var lines =
    combined.outcomes.filter(outcome => outcome.decision is :set_aside(_)).map(outcome_warning)
  samples = combined.samples()
  for n, sample in samples {
    invariant every done in samples[..n] {
      every window in windows {
        every line in rate_warnings(done, window, combined.sums[done]) { lines.has(line) }
      }
    }

    lines += windows.flat_map(window => rate_warnings(sample, window, combined.sums[sample]))
  }

  lines
}

fn rate_warnings(sample: Str, window: Window, sum: Sum) -> List<Text> {
  // A rate has one warning if its window wasn't covered for all of its live time, and one if its
  // repeats disagree.
  claim {
    is_covered = every _, member in sum.members { member.reaches(window.low, window.high) }
    result.size
      == (if is_covered { 0 } else { 1 }) + if repeats.disagree(window, sum) { 1 } else { 0 }
  }

  var lines = List<Text>()
  if coverage_mark(window, sum) is some(mark) {
    lines.push("{sample}: the rate in {window} {mark}")
  }

  if repeats_mark(window, sum) is some(mark) { lines.push("{sample}: in {window}, {mark}") }
  lines
}

fn outcome_warning(outcome: Outcome) -> Text {
  "{outcome.sample}: {outcome.id} was {decision_text(outcome)}"
}

fn cells(take row: List<Text>) -> List<Text> { row }

// The last `numbers` columns are aligned to the right.
fn laid_out(take header: List<Text>, take rows: List<List<Text>>, numbers: Int = 0) -> Text {
  alignments = List.filled(header.size - numbers, Align.left) + List.filled(numbers, Align.right)
  rows.insert(0, header)
  unicode.format_table(rows, alignments)
}

type Seconds = Decimal(3)

fn seconds_text(ms: Int) -> Text { Seconds.units(ms).text() }
fn ev_text(value: Kev, places: Int) -> Text { (F64(value.units) / 1e6).to_fixed(places) }
