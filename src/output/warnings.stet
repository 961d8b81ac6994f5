// The lines that go to standard error with --csv.
import ../combine { Combined, Outcome }
import ../rates { Window }
import ../sums { Sum }
import ./marks { marks_on }
import ./report { decision_text }

// What the report says of a measurement that's set aside or a rate that's marked, for which the CSV
// of rates has no cells.
pub fn warnings(combined: Combined, windows: [Window]) -> List<Text> {
  claim every outcome in combined.outcomes {
    if outcome.decision is :set_aside(_) { result.has(outcome_warning(outcome)) }
  }

  claim every sample, sum in combined.sums {
    every window in windows {
      every line in rate_warnings(sample, window, sum) { result.has(line) }
    }
  }

  var lines =
    combined.outcomes.filter(outcome => outcome.decision is :set_aside(_)).map(outcome_warning)
  samples = combined.samples()
  for n, sample in samples {
    invariant every done in samples[..n] {
      every window in windows {
        every line in rate_warnings(done, window, combined.sums[done]) { lines.has(line) }
      }
    }

    sum = combined.sums[sample]
    lines += windows.flat_map(window => rate_warnings(sample, window, sum))
  }

  lines
}

fn rate_warnings(sample: Str, window: Window, sum: Sum) -> List<Text> {
  claim result.size == marks_on(window, sum).size

  marks_on(window, sum).map(mark => match mark {
    :may_be_too_low(_, _) => "{sample}: the rate in {window} {mark.text()}"
    :repeats_disagree(_) => "{sample}: in {window}, {mark.text()}"
  })
}

fn outcome_warning(outcome: Outcome) -> Text {
  "{outcome.sample}: {outcome.id} was {decision_text(outcome)}"
}
