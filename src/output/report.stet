// The report that the chemist reads.
import unicode { Align }
import ../combine { Combined, Outcome }
import ../energy { Kev, kev_text }
import ../net_rates { Correction }
import ../rates { Window }
import ../references { Reference }
import ../runs { RunId }
import ../selection { Reason }
import ../sums { Sum }
import ./figures { NetFigure, net_cells, rate_cells, seconds_text }
import ./marks { marks_on }

pub fn report(
  combined: Combined,
  windows: [Window],
  excluded: [RunId] = [],
  corrections: [Correction] = [],
) -> Text {
  var tables: List<Text> = [reference_table(combined), outcome_table(combined), sum_table(combined)]
  if not excluded.is_empty() {
    tables.insert(0, laid_out(excluded.map(id => ["{id}"]), ["Excluded"]))
  }

  if not windows.is_empty() { tables.push(rate_table(combined, windows)) }
  if not corrections.is_empty() { tables.push(net_table(combined, corrections)) }
  tables.join("\n")
}

fn reference_table(combined: Combined) -> Text {
  var rows: List<List<Text>> =
    combined.references.map(reference => ["{reference.id}", verdict_text(reference)])
  rows.dedup()  // A disputed reference is in the list once for each of its versions.
  laid_out(rows, ["Reference", "Verdict"])
}

fn verdict_text(reference: Reference) -> Text {
  claim result.starts_with(if reference.verdict is :accepted(_) { "accepted" } else { "rejected" })

  match reference.verdict {
    :accepted(scale) => {
      "accepted: offset {ev_text(scale.offset, 1)} eV, gain {ev_text(scale.gain, 4)} eV"
    }
    :rejected(rejection) => "rejected: {rejection.message()}"
    :disputed => "rejected: its copies differ"
  }
}

fn outcome_table(combined: Combined) -> Text {
  rows: List<List<Text>> =
    combined.outcomes.map(outcome => [outcome.sample, "{outcome.id}", decision_text(outcome)])
  laid_out(rows, ["Sample", "Measurement", "Outcome"])
}

internal fn decision_text(outcome: Outcome) -> Text {
  claim result.starts_with(if outcome.decision is :summed(_, _) { "summed" } else { "set aside" })

  match outcome.decision {
    :summed(id, _) if outcome.copies > 1 => "summed using {id} (once, of {outcome.copies} copies)"
    :summed(id, _) => "summed using {id}"
    :set_aside(reason) => "set aside: {reason_text(reason)}"
  }
}

fn reason_text(reason: Reason) -> Text {
  match reason {
    :disputed => "its copies differ"
    :bad_live_time => "its live time is zero or above its real time"
    :no_reference => "no reference has its detector and calibration"
    :distant_reference(id) => "nearest reference {id} is too far off in time"
    :rejected_reference(id) => "nearest reference {id} was rejected"
    :same_counts(id) => "it has the same counts as {id}"
    :scale_moved(earlier, later) => "the scale moved between {earlier} and {later}"
    :rejected_across(id) => "reference {id} on its other side was rejected"
  }
}

fn sum_table(combined: Combined) -> Text {
  rows: List<List<Text>> = combined.samples().map(sample => {
    sum = combined.sums[sample]
    [
      sample,
      "{sum.members.size}",
      seconds_text(sum.live_ms),
      "{sum.binned.below}",
      "{sum.binned.channels.sum()}",
      "{sum.binned.above}",
      "{sum.total}",
    ]
  })

  laid_out(rows, ["Sample"], numbers: ["Summed", "Live s", "Below", "Inside", "Above", "Total"])
}

internal fn rate_table(combined: Combined, windows: [Window]) -> Text {
  rows = combined.samples().flat_map(sample => {
    sum = combined.sums[sample]
    windows.map(window => {
      words: List<Text> = [sample, window.name, "{kev_text(window.low)}-{kev_text(window.high)}"]
      words + rate_cells(window, sum) + mark_cells(window, sum)
    })
  })

  laid_out(rows, ["Sample", "Window", "keV"], numbers: ["Counts", "Per live s", "+/-"])
}

// A rate's marks share one cell, and a rate that has none has no such cell.
fn mark_cells(window: Window, sum: Sum) -> List<Text> {
  claim result.is_empty() == marks_on(window, sum).is_empty()
  claim if marks_on(window, sum).first() is some(mark) {
    result is [cell] and cell.starts_with(mark.text())
  }

  claim if marks_on(window, sum).last() is some(mark) {
    result is [cell] and cell.ends_with(mark.text())
  }

  match marks_on(window, sum) {
    [] => []
    [mark] => [mark.text()]
    marks => [marks.map(mark => mark.text()).join("; ")]
  }
}

fn net_table(combined: Combined, corrections: [Correction]) -> Text {
  rows = combined.samples().flat_map(sample => {
    sum = combined.sums[sample]
    corrections.map(correction => {
      words: List<Text> = [sample, correction.target.window.name]
      words + net_cells(correction, sum, no_figure: "-")
    })
  })

  numbers: List<Text> = ["Used", "Live s"] + NetFigure.all.map(figure => figure.heading)
  laid_out(rows, ["Sample", "Window"], numbers)
}

// The header is `words` and then `numbers`, whose columns are aligned to the right.
fn laid_out(take rows: List<List<Text>>, words: [Text], numbers: [Text] = []) -> Text {
  alignments = words.map(_ => Align.left) + numbers.map(_ => Align.right)
  rows.insert(0, words + numbers)
  unicode.format_table(rows, alignments)
}

fn ev_text(value: Kev, places: Int) -> Text { (F64(value.units) / 1e6).to_fixed(places) }
